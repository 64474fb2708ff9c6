// A draft, as it's saved and as it's shown.
import error
import json { Json }
import sql { Row }
import server/db { Tx }
import server/row_ids { Id }
import ./access { Drafts, Planner }
import ./changes { Change }
import ./review { Refusal, Review, Status }

pub data Draft is Row {
  id: Id<Drafts>,
  author: Text,
  title: Text,
  changes: json.AsText<List<Change>>,
  review: Review,
}

// Fails with 404 if the caller may not see it.
pub fn find(caller: Planner, edit tx: Tx, id: Id<Drafts>) -> Draft {
  error.found(tx.find<Draft>(access.drafts(caller), id))
}

// Saves what `change` does to a draft, and returns the result.
pub fn update(
  caller: Planner,
  edit tx: Tx,
  id: Id<Drafts>,
  change: fn(edit Tx, edit Draft) fails Refusal | error.Error,
) -> View {
  before = find(caller, edit tx, id)
  var after = copy before
  change(edit tx, edit after) catch Refusal(refusal) { fail error_for(refusal) }
  tx.save(access.drafts(caller), before, after)
  after.view()
}

pub fn error_for(refusal: Refusal) -> error.Error {
  status: u16 = if refusal == :not_an_approver { 403 } else { 409 }
  error.new(status, "{refusal.message}", code: "{refusal}")
}

pub data View is Json {
  id: Id<Drafts>,
  author: Text,
  title: Text,
  status: Status,
  round: Int,
  approved_by: List<Text>,
  waiting_for: List<Text>,
  changes: List<Change>,
}

pub View is row_ids.Searchable { skip changes }

pub fn Draft.view(self) -> View {
  awaited = Set.of(@review.approvers).difference(@review.approved_by)
  View {
    id: @id,
    author: @author,
    title: @title,
    status: @review.status,
    round: @review.round,
    approved_by: @review.approved_by.keys().sorted(),
    waiting_for: if @review.status == :pending { awaited.keys().sorted() } else { [] },
    changes: @changes.value,
  }
}
