// These tests run the real server beside an empty database, on a simulated network and clock.
import sql
import server/db { Schema }
import server/scenarios { start }
import server/test_db
import ./clients {
  admin, admin_token, apply, apply_all, approve, approve_for, by_deputy, fill_vacancy,
  is_not_an_approver, make_top, overtaken, progress, set_salary, signed_in, transfer,
}

with scenarios

pub fn with_server(scene: fn()) {
  test_db.run(main, database.Migrations.steps, settings: environment, scene)
}

const environment: List<Str> = ["ADMIN_TOKEN={admin_token}"]

// ## Upgrading from the first build with deputies

// What the build before the rule on raises left: its migrations, and four drafts that ask only bo.
const steps_before_raises = 10
const rows_before_raises: Sql = """
  insert into person (id, name, title, salary, manager)
  select id, 'Someone', 'Engineer', 80000, manager
  from (values ('ada', null), ('bo', 'ada'), ('di', 'bo'), ('ed', 'bo')) hired (id, manager);
  insert into vacancy (title, manager, salary) values ('Lead', 'di', 100000), ('Peer', 'di', 80000);
  insert into draft (author, title, changes, status, round, approvers, approved_by)
  select 'bo', 'A plan',
    jsonb_build_array(jsonb_build_object('type', 'fill_vacancy', 'vacancy', vacancy, 'person', 'ed')),
    status, 1, array['bo'], case status when 'approved' then array['bo'] else array[]::text[] end
  from (values (1, 'approved'), (1, 'pending'), (1, 'rejected'), (2, 'approved')) saved (vacancy, status)
  """

test "a raise that was submitted before the rule goes back as the server starts, and only once" {
  old_steps = database.Migrations.steps[..steps_before_raises]
  test_db.run(main, old_steps, settings: environment, inserts: [rows_before_raises], () => {
    for id in [1, 2] { expect progress("/drafts/{id}") == `pending 2 ["ada","bo"]` }
    expect progress("/drafts/3") == "rejected 1 []" and progress("/drafts/4") == "approved 1 []"

    expect approve(signed_in("ada"), "/drafts/1", round: 2).status() == 200
    start([])
    expect progress("/drafts/1") == `pending 2 ["bo"]`

    set_salary("ed", 75_000)
    expect progress("/drafts/4") == `pending 2 ["ada","bo"]`
  })
}

const steps_with_first_deputies = 16

// The people of `set_up_fay_under_di`, with four vacancies. bo is ada's deputy.
const company_with_first_deputies: Sql = """
  insert into person (id, name, title, salary, manager)
  select id, 'Someone', 'Engineer', salary, manager
  from (values ('ada', 200000, null), ('bo', 150000, 'ada'), ('cy', 150000, 'ada'),
    ('di', 90000, 'bo'), ('ed', 80000, 'bo'), ('fay', 70000, 'di'), ('gus', 60000, 'cy')
  ) hired (id, salary, manager);
  insert into vacancy (title, manager, salary)
  values ('A', 'di', 100000), ('B', 'cy', 75000), ('C', 'di', 80000), ('D', 'ed', 0);
  insert into arrangement values ('ada', 'bo')
  """

// One of bo's drafts in round 1, as that build saved it. Unless it's pending, it has every
// approval.
fn old_draft(
  changes: [Text],
  approvers: [Text],
  deputies: Str = `{}`,
  raises: [Int] = [],
  status: Str = "approved",
) -> Sql {
  listed = "[{changes.join(",")}]"
  approved_by = Set.of(approvers[..approvers.size - Int(status == "pending")])
  """
    insert into draft (author, title, changes, status, round, approvers, raises, approved_by, by_deputy)
    values ('bo', 'A plan', {listed}::jsonb, {status}, 1, {approvers}::text[], {raises}::int8[],
      {approved_by}::text[], {deputies}::jsonb)
    """
}

fn with_upgraded(drafts: [Sql], scene: fn()) {
  candidates: Sql =
    "insert into candidate select candidates_in(changes), id from draft where status <> 'applied'"
  old_steps = database.Migrations.steps[..steps_with_first_deputies]
  test_db.run(
    main,
    old_steps,
    settings: environment,
    inserts: [company_with_first_deputies] + drafts + [candidates],
    scene,
  )
}

fn old_raise(deputies: Str, status: Str = "approved") -> Sql {
  old_draft([fill_vacancy(1, "ed")], ["bo", "ada"], deputies, raises: [0], status: status)
}

test "a raise goes back as the server starts just if its approvals would now be refused" {
  refused = [`{"ada":"bo"}`, `{"ada":"cy","bo":"cy"}`].map(deputies => old_raise(deputies))
  drafts = refused + [
    old_raise(`{"bo":"ada"}`, "pending"),
    old_raise(`{"ada":"cy"}`),
    old_raise(`{}`, "pending"),
    old_raise(`{"ada":"bo"}`, "applied"),
  ]
  with_upgraded(drafts, () => {
    for _ in 0..2 {
      for id in 1..=3 { expect progress("/drafts/{id}") == `pending 2 ["ada","bo"]` }
      expect progress("/drafts/4") == "approved 1 []" and by_deputy("/drafts/4") == `{"ada":"cy"}`
      expect progress("/drafts/5") == `pending 1 ["ada"]`
      expect progress("/drafts/6") == "applied 1 []" and by_deputy("/drafts/6") == `{"ada":"bo"}`
      start([])
    }

    expect is_not_an_approver(approve_for(signed_in("bo"), "/drafts/5", "ada"))
    expect apply(admin(), "/drafts/4").status() == 200
  })
}

test "a cut goes back as the server starts just if it needs a further approval" {
  drafts = [
    old_draft([fill_vacancy(4, "di")], ["bo"]),
    old_draft([fill_vacancy(4, "di"), transfer("fay", "cy")], ["bo", "ada"]),
    old_draft([fill_vacancy(2, "di")], ["ada"], `{"ada":"bo"}`),
    old_draft([fill_vacancy(4, "di")], ["bo"], status: "applied"),
  ]
  with_upgraded(drafts, () => {
    for _ in 0..2 {
      for id in 1..=2 { expect progress("/drafts/{id}") == `pending 2 ["ada","bo"]` }
      expect progress("/drafts/3") == "approved 1 []" and progress("/drafts/4") == "applied 1 []"
      for id in 1..=3 { expect overtaken("/drafts/{id}") is none }
      start([])
    }

    expect apply(admin(), "/drafts/3").status() == 200
  })
}

test "of the drafts that a deputy approved alone, just those that went too far go back" {
  deposing: List<Text> = [make_top("cy"), transfer("ada", "gus")]
  drafts = [
    old_raise(`{"ada":"bo"}`),
    old_draft([fill_vacancy(4, "di")], ["bo"]),
    old_draft(deposing, ["ada", "ada"], `{"ada":"bo"}`),
    old_draft([transfer("fay", "cy")], ["ada"], `{"ada":"bo"}`),
    old_draft(deposing, ["ada", "ada"]),
    old_draft(deposing, ["ada", "ada"], `{"ada":"bo"}`, status: "applied"),
  ]
  with_upgraded(drafts, () => {
    for _ in 0..2 {
      for id in 1..=3 {
        reply = admin().get("/drafts/{id}")
        expect reply.text_at("status") == "pending" and reply.int_at("round") == 2
        expect reply.json_at("approved_by") == "[]" and not reply.contains("by_deputy")
      }

      for id in 4..=5 { expect progress("/drafts/{id}") == "approved 1 []" }
      for id in [4, 6] { expect by_deputy("/drafts/{id}") == `{"ada":"bo"}` }
      start([])
    }

    expect apply_all(admin(), ["/drafts/4", "/drafts/5"]).status() == 200
  })
}
