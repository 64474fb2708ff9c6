// The routes for writing and reading drafts.
import error
import json { Json }
import sql { Row }
import server/db { Page, Tx }
import server/http { Created }
import server/owned
import server/row
import server/row_ids { Id }
import server/verbs { Verbs }
import ./access { Bearer, Drafts, Planner }
import ./bodies
import ./changes { Change, count_changes }
import ./draft { Saved }
import ./records { Name }
import ./refusals { Refusal }
import ./review { Status }
import ./view { View }

pub fn add_reads(edit router: http.Router<Bearer>) {
  router.query("GET /drafts", list_drafts)
  router.query("GET /drafts/:id", show_draft)
}

pub fn add_writes(edit router: http.Router<Bearer>) {
  router.change("DELETE /drafts/:id", delete_draft)
  router.with(http.Options { max_body: bodies.max_draft }, group => {
    group.change_then("POST /drafts", add_draft, show_added)
    group.change_then("PUT /drafts/:id", replace_draft, view.show)
  })
}

const max_changes = 10_000
const max_open_drafts = 100  // for each author

data Summary is Json, Row { id: Int, author: Text, title: Text, status: Status, round: Int }
data Filter is http.Query { status: Status? = none }

fn list_drafts(
  caller: Planner,
  edit tx: Tx,
  filter: Filter,
  paging: owned.Wanted<100>,
) -> Page<Summary> {
  var rows = access.drafts(caller)
  if filter.status is some(status) { rows = rows.where("status = {status}") }
  tx.page<Summary>(rows, "id", paging.page())
}

fn show_draft(caller: Planner, edit tx: Tx, id: Id<Drafts>) -> View {
  View.of(draft.find(caller, edit tx, id))
}

data Content is Json { title: Name, changes: List<Change> }

fn Content.check_size(self) {
  error.check(
    count_changes(@changes) <= max_changes,
    "a draft can have at most {max_changes} changes, counting each member of a new team",
  )
}

fn add_draft(caller: Planner, edit tx: Tx, content: Content) -> Saved {
  caller.check_is_manager()
  content.check_size()
  rows = access.drafts(caller)
  open =
    tx.one<Int>("select count(*) from {rows} where author = {caller.id} and status <> 'applied'")
  if row.required(open) >= max_open_drafts {
    fail error.conflict("you have {max_open_drafts} open drafts already", code: "too_many_drafts")
  }

  added = tx.execute_one<Id<Drafts>>("""
    insert into {rows} (author, title, changes)
    values ({caller.id}, {content.title}, {json.AsText(content.changes)}) returning id
    """)
  draft.saved(row.required(added))
}

fn show_added(caller: Planner, edit tx: Tx, id: Id<Drafts>) -> Created<View>? {
  Created(try view.show(caller, edit tx, id))
}

fn replace_draft(caller: Planner, edit tx: Tx, id: Id<Drafts>, content: Content) -> Saved {
  draft.update(caller, edit tx, id, (_, current) => {
    caller.check_is_author(current.author)
    content.check_size()
    current.review.reopen()
    current.title = content.title
    current.changes = json.AsText(content.changes)
  })
}

fn delete_draft(caller: Planner, edit tx: Tx, id: Id<Drafts>) {
  found = draft.find(caller, edit tx, id)
  caller.check_may_delete(found.author)
  if found.review.status == :applied { fail Refusal.already_applied.error() }
  tx.delete(access.drafts(caller), found)
}
