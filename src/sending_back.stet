// Sends submitted drafts back for approval when something changes under them. There's a function
// for each occasion, and `follow` says what each cause does to a draft.
import error
import server/db { Tx }
import server/row
import ./access { Personnel }
import ./chart { Company }
import ./company
import ./draft { Draft }
import ./pay
import ./records { PersonId }
import ./review { Required }

// ## The occasions

// Runs a write that moves or removes a person or a vacancy, and then rechecks every submitted
// draft. A claim in main.stet allows such a write nowhere else. If it applies drafts, `reassigned`
// is the people whose manager, title or salary it changes.
pub fn around_company_change(
  staff: Personnel,
  edit tx: Tx,
  write: fn(edit Tx) fails error.Error,
  reassigned: Set<Text> = Set(),
) {
  claim if succeeds {
    after run_write returned _ { recheck(cause: Cause.company_changed(reassigned)) returned _ }
  }

  // This can take seconds, and would otherwise lose to any draft that's submitted meanwhile.
  access.hold_other_writes(staff, edit tx)
  run_write(edit tx, write)
  rows = access.drafts_for_staff(staff)
  submitted =
    tx.all<Int>("select id from {rows} where status in ('pending', 'approved') order by id")
  recheck(staff, edit tx, submitted, :company_changed(reassigned))
}

// Claims can't ask about the calls of a parameter, so they ask about this.
fn run_write(edit tx: Tx, write: fn(edit Tx) fails error.Error) { write(edit tx) }

// Runs a write that changes one person's salary, and then rechecks the drafts that put them in a
// vacancy. A pay review makes thousands of these, so most neither read the company nor hold other
// writes.
pub fn around_salary_change(
  staff: Personnel,
  edit tx: Tx,
  person: PersonId,
  is_increase: Bool,
  write: fn(edit Tx),
) {
  affected = tx.all<Int>(
    "select draft from {access.candidates(staff)} where person = {person} order by draft"
  )
  if affected.is_empty() { return write(edit tx) }

  access.hold_other_writes(staff, edit tx)
  write(edit tx)
  cause: Cause = if is_increase { :salary_increased(person) } else { :salary_lowered }
  recheck(staff, edit tx, affected, cause)
}

// Rechecks the drafts that a migration has listed, because the rules on approvals have changed.
pub fn after_upgrade(staff: Personnel, edit tx: Tx) {
  listed = tx.execute_all<Int>("delete from {access.rechecks(staff)} returning draft")
  if listed.is_empty() { return }

  access.hold_other_writes(staff, edit tx)
  recheck(staff, edit tx, listed, :upgrade)
}

// Sends back each draft that wasn't asked for what it requires now, and returns whether there were
// any. The occasions above leave none, so this is for a change made directly in the database.
pub fn before_applying(
  staff: Personnel,
  edit tx: Tx,
  drafts: [Draft],
  required: [Required],
) -> Bool {
  var has_sent_back = false
  for at, before in drafts {
    if required[at] == before.review.required { continue }
    var after = copy before
    after.review.follow(required[at])
    draft.save_for_staff(staff, edit tx, before, after)
    has_sent_back = true
  }

  has_sent_back
}

// ## Rechecking

pub type Cause =
  | company_changed(reassigned: Set<Text>)
  | salary_increased(PersonId)
  | salary_lowered
  | upgrade

// Saves what `cause` does to each of these drafts. It reads the company again, so it also stops a
// transaction that would leave anyone without one chain to the top.
fn recheck(staff: Personnel, edit tx: Tx, ids: [Int], cause: Cause) {
  claim before follow(_, _, given) { identical(given, cause) }

  today = company.load(edit tx)
  rows = access.drafts_for_staff(staff)

  // Drafts can be large, so only one is in memory at a time.
  for id in ids {
    before = row.required(tx.find<Draft>(rows, id))
    var after = copy before
    follow(edit after, today, cause)
    tx.save(rows, before, after)
  }
}

// Whatever the cause, a draft goes back if it needs other approvals today. Two causes can also
// overtake it.
fn follow(edit current: Draft, today: Company, cause: Cause) {
  // An overtaken draft keeps none of its approvals, so it can't be applied on them.
  claim every id: Text {
    if (old current).review.is_submitted()
        and cause is :company_changed(reassigned)
        and reassigned.has(id)
        and (old current).moves(id) {
      has_no_approvals(current)
    }
  }

  claim if (old current).review.is_submitted()
      and cause is :salary_increased(id)
      and lowers_pay(old current, today, id) {
    has_no_approvals(current)
  }

  required = current.approvers_in(today)
  match cause {
    :company_changed(reassigned) =>
      current.review.follow(required, overtaken: current.movers_among(reassigned))
    :salary_increased(id) if cuts_pay_of(current, today, id) =>
      current.review.follow(required, overtaken: Set.of([copy id]))
    :salary_increased(_) | :salary_lowered => current.review.follow(required)
    :upgrade => current.review.carry_over(required)
  }
}

fn cuts_pay_of(current: Draft, today: Company, id: PersonId) -> Bool {
  current.changes.value.any(change => {
    change is :fill_vacancy(fill) and fill.person == id and pay.direction_of(today, fill) == :cut
  })
}

// ## The words that those claims use

spec fn has_no_approvals(current: Draft) -> Bool {
  current.review.status is :pending | :outdated and current.review.approved_by.is_empty()
}

spec fn lowers_pay(current: Draft, today: Company, id: PersonId) -> Bool {
  place = today.chart.place_of(id) else return false
  any change in current.changes.value {
    change is :fill_vacancy(fill)
      and fill.person == id
      and today.vacancies.get(fill.vacancy) is some(opening)
      and opening.salary < today.chart.people[place].salary
  }
}
