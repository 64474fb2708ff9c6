// A draft, as it's saved.
import error
import json
import sql { Row }
import server/db { Tx }
import server/http
import server/row_ids { Id }
import ./access { Drafts, Personnel, Planner }
import ./approvers
import ./changes { Change, count_changes }
import ./chart { Company }
import ./refusals { Refusal }
import ./review { Required, Review }

pub data Draft is Row {
  id: Id<Drafts>,
  author: Text,
  title: Text,
  changes: json.AsText<List<Change>>,
  review: Review,
  rejected_by: Text?,  // A rejection is kept until the draft is submitted again.
  rejection_reason: Text?,
  applied_by: Text?,
  applied_at: Moment?,
}

// Fails with 404 if the caller may not see it.
pub fn find(caller: Planner, edit tx: Tx, id: Id<Drafts>) -> Draft {
  error.found(tx.find<Draft>(access.drafts(caller), id))
}

pub fn find_for_staff(staff: Personnel, edit tx: Tx, id: Id<Drafts>) -> Draft {
  error.found(tx.find<Draft>(access.drafts_for_staff(staff), id))
}

pub fn save_for_staff(staff: Personnel, edit tx: Tx, before: Draft, after: Draft) {
  tx.save(access.drafts_for_staff(staff), before, after)
}

pub spec fn was_read(stored: Draft) -> Bool {
  any find_for_staff returned found { identical(found, stored) }
}

pub spec fn is_saved_as_applied(found: Draft) -> Bool {
  any save_for_staff(_, _, before, after) returned _ {
    identical(before, found) and after.id == found.id and after.review.status == :applied
  }
}

pub spec fn was_last_save_applied() -> Bool {
  last save_for_staff(_, _, _, after) returned _ and after.review.status == :applied
}

// All that's kept of a write for its retries, since a draft can be large and its writes are cheap
// to repeat. `view.show` makes the reply from it.
pub type Saved = http.Noted<db.NoNote, Id<Drafts>>

pub fn saved(id: Id<Drafts>) -> Saved { http.Noted { note: (), reply: id } }

// Saves what `change` does to a draft.
pub fn update(
  caller: Planner,
  edit tx: Tx,
  id: Id<Drafts>,
  change: fn(edit Tx, edit Draft) fails Refusal | error.Error,
) -> Saved {
  before = find(caller, edit tx, id)
  var after = copy before
  change(edit tx, edit after) catch Refusal(refusal) { fail refusal.error() }
  tx.save(access.drafts(caller), before, after)
  saved(id)
}

// How many changes the caller's own submitted drafts hold.
pub fn count_waiting(caller: Planner, edit tx: Tx) -> Int {
  var total = 0
  for id in tx.all<Id<Drafts>>("""
    select id from {access.drafts(caller)}
    where author = {caller.id} and status in ('pending', 'approved')
    """) {
    total += count_changes(find(caller, edit tx, id).changes.value)
  }

  total
}

// Who would have to approve it today. Returns none if it names something that doesn't exist.
pub fn Draft.approvers_in(self, today: Company) -> Required? {
  // The approvals that it has are enough, if they're for the same requirements.
  claim if result == @review.required and @review.status == :approved { @is_approved_in(today) }

  approvers.summary(today, @changes.value)
}

pub spec fn Draft.moves(self, id: Str) -> Bool {
  any change in @changes.value { change.moves(id) }
}

pub fn Draft.movers_among(self, people: Set<Text>) -> Set<Text> {
  claim every id: Text { result.has(id) == (people.has(id) and @moves(id)) }

  var found = Set<Text>()
  if people.is_empty() { return found }
  for index, change in @changes.value {
    invariant every id: Text {
      found.has(id) == (people.has(id) and any done in @changes.value[..index] { done.moves(id) })
    }

    spec earlier = found
    movers = change.movers()
    for at, person in movers {
      invariant every id: Text {
        found.has(id)
          == (earlier.has(id) or (people.has(id) and any done in movers[..at] { done == id }))
      }

      if people.has(person) { found.add(person) }
    }
  }

  found
}

// Whether everyone who would have to approve it today has done so, and it hasn't been applied.
pub spec fn Draft.is_approved_in(self, today: Company) -> Bool {
  opaque
  @review.status == :approved
    and approvers.required(today, @changes.value) is some(requirements)
    and (every needed in requirements { @review.approved_by.has(needed.approver) })
    and @limits_deputies(today, @review.required)
}

// Whether `required` has all that a review needs to keep deputies within the rules.
spec fn Draft.limits_deputies(self, today: Company, required: Required) -> Bool {
  approvers.has_pairs(today, @changes.value, required.pay.pairs.value)
    and every top in today.chart.people {
      if top.manager is none and @moves(top.id) { required.moved_top == top.id }
    }
}

// Whether someone other than `approver` has to approve each move, raise and cut of `mover`.
pub spec fn Draft.leaves_to_others(self, today: Company, approver: Str, mover: Str) -> Bool {
  approvers.required(today, @changes.value) is some(requirements) and every needed in requirements {
    if needed.person == mover { needed.approver != approver }
  }
}
