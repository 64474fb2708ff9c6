// A draft, as it's shown.
import json { Json }
import server/db { Tx }
import server/row_ids { Id }
import ./access { Drafts, Planner }
import ./changes { Change }
import ./draft { Draft }
import ./review { Status }

pub data View is Json {
  id: Id<Drafts>,
  author: Text,
  title: Text,
  status: Status,
  round: Int,
  approved_by: List<Text>,
  by_deputy: Map<Text, Text>?,
  waiting_for: List<Text>,
  overtaken: List<Text>?,
  rejected_by: Text?,
  rejection_reason: Text?,
  applied_by: Text?,
  applied_at: Moment?,
  changes: List<Change>,
}

pub View is row_ids.Searchable { skip changes }

pub fn View.of(found: Draft) -> View {
  review = found.review
  awaited = Set.of(review.required.approvers).difference(review.approved_by)
  is_overtaken = review.is_submitted() and not review.overtaken.is_empty()
  by_deputy = review.by_deputy.value
  View {
    id: found.id,
    author: found.author,
    title: found.title,
    status: review.status,
    round: review.round,
    approved_by: review.approved_by.keys().sorted(),
    by_deputy: if by_deputy.is_empty() { none } else { by_deputy },
    waiting_for: if review.status == :pending { awaited.keys().sorted() } else { [] },
    overtaken: if is_overtaken { review.overtaken.keys().sorted() } else { none },
    rejected_by: found.rejected_by,
    rejection_reason: found.rejection_reason,
    applied_by: found.applied_by,
    applied_at: found.applied_at,
    changes: found.changes.value,
  }
}

// Returns none if the draft has gone, or the caller may no longer see it.
pub fn show(caller: Planner, edit tx: Tx, id: Id<Drafts>) -> View? {
  View.of(try tx.find<Draft>(access.drafts(caller), id))
}
