// The routes that collect a draft's approvals.
import json { Json }
import server/db { Tx }
import server/http
import server/row_ids { Id }
import server/verbs { Verbs }
import ./access { Bearer, Drafts, Planner }
import ./approvers
import ./bars { Bar }
import ./changes { count_changes }
import ./company
import ./draft { Draft, Saved }
import ./plan { Plan }
import ./refusals { Refusal }
import ./view

pub fn add_writes(edit router: http.Router<Bearer>) {
  router.change_then("POST /drafts/:id/submit", submit, view.show)
  router.change_then("POST /drafts/:id/withdraw", withdraw, view.show)
  router.change_then("POST /drafts/:id/approve", approve, view.show)
  router.change_then("POST /drafts/:id/reject", reject, view.show)
}

fn submit(caller: Planner, edit tx: Tx, id: Id<Drafts>) -> Saved {
  draft.update(caller, edit tx, id, (same, current) => {
    caller.check_is_author(current.author)
    current.review.check_can_submit()
    today = company.load(edit same)
    _ = Plan.of(today, current.changes.value) catch _ { fail Refusal.clash }
    required = current.approvers_in(today) else panic("a plan names only what exists")
    waiting = draft.count_waiting(caller, edit same) + count_changes(current.changes.value)
    current.review.submit(required, waiting)
    current.rejected_by = none
    current.rejection_reason = none
  })
}

fn withdraw(caller: Planner, edit tx: Tx, id: Id<Drafts>) -> Saved {
  draft.update(caller, edit tx, id, (_, current) => {
    caller.check_is_author(current.author)
    current.review.reopen()
  })
}

data Approval { round: Int, approver: Text? }
Approval is Json { approver as "for" }

fn approve(caller: Planner, edit tx: Tx, id: Id<Drafts>, approval: Approval) -> Saved {
  approver = approval.approver else caller.id
  draft.update(caller, edit tx, id, (same, current) => {
    give_approval(caller, edit same, edit current, approver, approval.round) catch Bar(bar) {
      fail bar.error()
    }
  })
}

fn give_approval(caller: Planner, edit tx: Tx, edit current: Draft, approver: Str, round: Int) {
  current.review.check_asks(approver, round)
  var own_approvers = List<Text>()
  if approver != caller.id {
    if not caller.is_deputy_of(edit tx, approver) { fail Bar.not_their_deputy }
    own_approvers = approvers_of_mover(edit tx, current, caller.id)
  }

  current.review.approve(approver, round, given_by: caller.id, own_approvers)
}

// Who has to approve this person's move, and any raise or cut that comes with it.
fn approvers_of_mover(edit tx: Tx, current: Draft, person: Str) -> List<Text> {
  // Most drafts don't move the deputy, and for those the company isn't read.
  if current.movers_among(Set.of([copy person])).is_empty() { return [] }
  requirements = approvers.required(company.load(edit tx), current.changes.value)
    else panic("a submitted draft names only what exists")
  requirements.filter(needed => needed.person == person).map(needed => needed.approver)
}

type Reason = Text
  where not it.is_blank() and it.char_count() <= 2000, "must be 1 to 2000 characters"

data Rejection is Json { round: Int, reason: Reason }

fn reject(caller: Planner, edit tx: Tx, id: Id<Drafts>, rejection: Rejection) -> Saved {
  draft.update(caller, edit tx, id, (_, current) => {
    caller.check_may_reject(current.review.required.approvers)
    current.review.reject(rejection.round)
    current.rejected_by = caller.id
    current.rejection_reason = rejection.reason
  })
}
