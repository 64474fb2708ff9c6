// The routes by which personnel staff apply an approved draft, or a set, in one transaction.
import json { Json }
import server/db { Tx }
import server/http { Attempt }
import server/row_ids { Id }
import server/verbs { Verbs }
import ./access { Bearer, Drafts, Personnel }
import ./company
import ./draft { Draft }
import ./joint { DraftIds, DraftSet }
import ./refusals { Refusal }
import ./sending_back
import ./view { View }

pub fn add_writes(edit router: http.Router<Bearer>) {
  router.change("POST /drafts/:id/apply", apply_draft)
  router.change("POST /joint/apply", apply_set)
}

data Order is Json { round: Int }

fn apply_draft(staff: Personnel, edit tx: Tx, id: Id<Drafts>, order: Order) -> Attempt<View> {
  alone = joint.find_for_staff(staff, edit tx, DraftIds([id.value]))
  alone.drafts[0].review.check_open(order.round) catch refusal { fail refusal.error() }

  access.hold_other_writes(staff, edit tx)  // from before the company is read
  applied = apply(staff, edit tx, alone, rounds: [order.round])
    else return :refused(Refusal.approvers_changed.error())
  :passed(View.of(applied[0]))
}

data Listed { id: Int, round: Int }
data JointOrder is Json { drafts: List<Listed> }
data Applied is Json { applied: List<Id<Drafts>> }

fn apply_set(staff: Personnel, edit tx: Tx, order: JointOrder) -> Attempt<Applied> {
  ids = DraftIds(order.drafts.map(listed => listed.id))
  round_of = Map.of(order.drafts, listed => (listed.id, listed.round))

  access.hold_other_writes(staff, edit tx)  // Just reading a large set can take seconds.
  set = joint.find_for_staff(staff, edit tx, ids)
  set.check(member => member.review.check_approved(round_of[member.id.value]))
  applied = apply(staff, edit tx, set, rounds: set.drafts.map(member => round_of[member.id.value]))
    else return :refused(Refusal.approvers_changed.error())
  :passed(Applied { applied: applied.map(member => member.id) })
}

// `rounds` has the round that the caller gave for each draft. Returns the drafts as they're saved.
// If the approvers of any have changed, it only sends those back, and returns none.
fn apply(staff: Personnel, edit tx: Tx, set: DraftSet, rounds: [Int]) -> List<Draft>? {
  today = company.load(edit tx)
  planned = set.plan(today)
  required =
    set.drafts.map(member => member.approvers_in(today) else panic("a plan names only what exists"))
  if sending_back.before_applying(staff, edit tx, set.drafts, required) { return none }

  now = Clock.now()
  var applied = List<Draft>()
  for at, before in set.drafts {
    invariant every done in set.drafts[..at] { done.is_approved_in(today) }
    invariant every done in set.drafts[..at] { draft.is_saved_as_applied(done) }
    invariant at == 0 or draft.was_last_save_applied()

    var after = copy before
    after.review.apply(rounds[at], required[at]) catch refusal { fail refusal.error() }
    after.applied_by = staff.id
    after.applied_at = now
    draft.save_for_staff(staff, edit tx, before, after)
    applied.push(after)
  }

  prove set.is_approved_in(today)  // for the claims in main.stet
  sending_back.around_company_change(
    staff,
    edit tx,
    same => company.reorganize(staff, edit same, today, planned),
    reassigned: planned.reassigned(today),
  )
  applied
}
