// The tables.
import server/db
import server/db_rules
import server/idempotency_sql

pub type Migrations {}

// At startup the server runs any of these that it hasn't run before. To change a table, add a step
// at the end, and never edit one that has run.
pub Migrations is db.Schema {
  steps = [
    db.app_id("c3fce3ff2315434a"),
    idempotency_sql.create_table,
    db.step(
      "create_person",
      """
        create table person (
          id text collate "C" primary key,
          name text not null,
          title text not null,
          salary numeric(13, 2) not null check (salary >= 0),
          manager text collate "C" references person check (manager <> id),
          team text,
          has_left boolean not null default false,
          is_personnel boolean not null default false,
          token_hash bytea unique);
        create index person_by_manager on person (manager, id);
        create unique index one_top on person ((true)) where manager is null
        """,
    ),
    db.step(
      "create_vacancy",
      """
        create table vacancy (
          id bigserial primary key,
          title text not null,
          manager text collate "C" not null references person,
          salary numeric(13, 2) not null check (salary >= 0));
        create index vacancy_by_manager on vacancy (manager)
        """,
    ),
    db.step(
      "create_draft",
      """
        create table draft (
          id bigserial primary key,
          author text collate "C" not null references person,
          title text not null,
          changes jsonb not null,
          status text not null default 'editing',
          round bigint not null default 0,
          approvers text[] not null default array[]::text[],
          approved_by text[] not null default array[]::text[]);
        create index draft_by_author on draft (author, id);
        create index draft_by_status on draft (status, id)
        """,
    ),
    db.step(
      "add_rejection",
      """
        alter table draft add rejected_by text, add rejection_reason text
        """,
    ),
    db.step(
      "add_application",
      """
        alter table draft add applied_by text, add applied_at timestamptz
        """,
    ),

    // Review can't keep these itself, since a route could write to a draft without it.
    db_rules.on_update("applied_draft_is_final", "draft", "old.status <> 'applied'"),
    db_rules.on_delete("applied_draft_is_kept", "draft", "old.status <> 'applied'"),
    db_rules.on_update(
      "edit_voids_approvals",
      "draft",
      "new.changes = old.changes or (new.status = 'editing' and cardinality(new.approved_by) = 0)",
    ),

    // An older build would apply a raise without its further approval, so it mustn't start.
    db.step(
      "add_raises",
      "alter table draft add raises bigint[] not null default array[]::bigint[]",
    ).block_rollback(),

    // An index of the people whom submitted drafts put in vacancies. The trigger only watches the
    // status, since edit_voids_approvals keeps a submitted draft's changes as they are. A GIN index
    // on those wouldn't do, since it can miss a race between a submission and a change of salary.
    db.step(
      "create_candidate",
      """
        create table candidate (
          person text collate "C" not null,
          draft bigint not null references draft on delete cascade,
          primary key (person, draft));
        create index candidate_by_draft on candidate (draft);

        create function candidates_in(changes jsonb) returns setof text language sql immutable as $$
          select distinct change ->> 'person' from jsonb_array_elements(changes) change
          where change ->> 'type' = 'fill_vacancy'
        $$;

        create function index_candidates() returns trigger language plpgsql as $$
        begin
          if new.status in ('pending', 'approved') then
            insert into candidate select candidates_in(new.changes), new.id;
          else
            delete from candidate where draft = new.id;
          end if;
          return null;
        end $$;

        create trigger index_candidates after update of status on draft for each row
          when ((old.status in ('pending', 'approved')) <> (new.status in ('pending', 'approved')))
          execute function index_candidates();

        insert into candidate
          select candidates_in(changes), id from draft where status in ('pending', 'approved')
        """,
    ),

    // The drafts whose approvers were found by older rules. The server empties this as it starts.
    db.step(
      "create_recheck",
      """
        create table recheck (draft bigint primary key references draft on delete cascade);
        insert into recheck select distinct draft from candidate
        """,
    ),

    // An older build would let an overtaken draft keep its approvals, so it mustn't start.
    db.step(
      "add_overtaken",
      "alter table draft add overtaken text[] not null default array[]::text[]",
    ).block_rollback(),

    // An older build wouldn't end an arrangement when someone leaves, so it mustn't start.
    db.step(
      "create_arrangement",
      """
        create table arrangement (
          manager text collate "C" primary key references person,
          deputy text collate "C" not null references person check (deputy <> manager));
        create index arrangement_by_deputy on arrangement (deputy, manager)
        """,
    ).block_rollback(),

    // An older build would show a deputy's approval as the manager's own, so it mustn't start.
    db.step(
      "add_by_deputy",
      "alter table draft add by_deputy jsonb not null default jsonb_build_object()",
    ).block_rollback(),

    // An older build would let one person give both approvals of a raise, so it mustn't start.
    db.step(
      "add_pairs",
      """
        alter table draft add pairs jsonb not null default jsonb_build_object();
        insert into recheck select distinct draft from candidate on conflict do nothing
        """,
    ).block_rollback(),

    // An older build would apply a cut without its further approval, so it mustn't start.
    db.step(
      "add_cuts",
      """
        alter table draft add cuts bigint[] not null default array[]::bigint[];
        insert into recheck select distinct draft from candidate on conflict do nothing
        """,
    ).block_rollback(),

    // An older build would let a deputy approve the top's own move, so it mustn't start.
    db.step(
      "add_moved_top",
      """
        alter table draft add moved_top text;
        insert into recheck select id from draft where status in ('pending', 'approved')
          on conflict do nothing
        """,
    ).block_rollback(),
  ]
}
