// The route by which personnel staff apply an approved draft, in one transaction.
import json { Json }
import server/db { Tx }
import server/http { Attempt }
import server/row_ids { Id }
import server/verbs { Verbs }
import ./access { Bearer, Drafts, Personnel }
import ./company
import ./draft { Draft, View }

pub fn add_routes(edit router: http.Router<Bearer>) {
  router.change("POST /drafts/:id/apply", apply)
}

data Order is Json { round: Int }

fn apply(staff: Personnel, edit tx: Tx, id: Id<Drafts>, order: Order) -> Attempt<View> {
  before = draft.find_for_staff(staff, edit tx, id)
  before.review.check_open(order.round) catch refusal { fail draft.error_for(refusal) }

  access.hold_other_writes(staff, edit tx)  // from before the company is read
  today = company.load(edit tx)
  planned = before.plan(today)
  required = before.approvers_in(today) else panic("a plan names only what exists")
  var after = copy before

  // The service sends drafts back as it changes the company, so this is for a change that was made
  // directly in the database.
  if required != before.review.required {
    after.review.follow(required)
    draft.save_for_staff(staff, edit tx, before, after)
    return :refused(draft.error_for(:approvers_changed))
  }

  after.review.apply(order.round, required) catch refusal { fail draft.error_for(refusal) }
  after.applied_by = staff.id
  after.applied_at = Clock.now()
  draft.save_for_staff(staff, edit tx, before, after)
  draft.change_company(
    staff,
    edit tx,
    same => company.reorganize(staff, edit same, today, planned),
    reassigned: planned.reassigned(today),
  )
  :passed(after.view())
}
