// A draft, as it's saved.
import error
import json
import sql { Row }
import server/db { Tx }
import server/http
import server/row
import server/row_ids { Id }
import ./access { Drafts, Personnel, Planner }
import ./approvers
import ./changes { Change, count_changes }
import ./chart { Company }
import ./company
import ./pay
import ./records { PersonId }
import ./refusals { Refusal }
import ./review { Required, Review }

pub data Draft is Row {
  id: Id<Drafts>,
  author: Text,
  title: Text,
  changes: json.AsText<List<Change>>,
  review: Review,
  rejected_by: Text?,  // A rejection is kept until the draft is submitted again.
  rejection_reason: Text?,
  applied_by: Text?,
  applied_at: Moment?,
}

// Fails with 404 if the caller may not see it.
pub fn find(caller: Planner, edit tx: Tx, id: Id<Drafts>) -> Draft {
  error.found(tx.find<Draft>(access.drafts(caller), id))
}

pub fn find_for_staff(staff: Personnel, edit tx: Tx, id: Id<Drafts>) -> Draft {
  error.found(tx.find<Draft>(access.drafts_for_staff(staff), id))
}

pub fn save_for_staff(staff: Personnel, edit tx: Tx, before: Draft, after: Draft) {
  tx.save(access.drafts_for_staff(staff), before, after)
}

pub spec fn was_read(stored: Draft) -> Bool {
  any find_for_staff returned found { identical(found, stored) }
}

pub spec fn is_saved_as_applied(found: Draft) -> Bool {
  any save_for_staff(_, _, before, after) returned _ {
    identical(before, found) and after.id == found.id and after.review.status == :applied
  }
}

pub spec fn was_last_save_applied() -> Bool {
  last save_for_staff(_, _, _, after) returned _ and after.review.status == :applied
}

// All that's kept of a write for its retries, since a draft can be large and its writes are cheap
// to repeat. `view.show` makes the reply from it.
pub type Saved = http.Noted<db.NoNote, Id<Drafts>>

pub fn saved(id: Id<Drafts>) -> Saved { http.Noted { note: (), reply: id } }

// Saves what `change` does to a draft.
pub fn update(
  caller: Planner,
  edit tx: Tx,
  id: Id<Drafts>,
  change: fn(edit Tx, edit Draft) fails Refusal | error.Error,
) -> Saved {
  before = find(caller, edit tx, id)
  var after = copy before
  change(edit tx, edit after) catch Refusal(refusal) { fail refusal.error() }
  tx.save(access.drafts(caller), before, after)
  saved(id)
}

// How many changes the caller's own submitted drafts hold.
pub fn count_waiting(caller: Planner, edit tx: Tx) -> Int {
  var total = 0
  for id in tx.all<Id<Drafts>>("""
    select id from {access.drafts(caller)}
    where author = {caller.id} and status in ('pending', 'approved')
    """) {
    total += count_changes(find(caller, edit tx, id).changes.value)
  }

  total
}

// Runs a write that moves or removes a person or a vacancy, and then sends back the drafts that it
// affects. A claim in main.stet allows such a write nowhere else. If it applies drafts,
// `reassigned` is the people whose manager, title or salary it changes.
pub fn change_company(
  staff: Personnel,
  edit tx: Tx,
  write: fn(edit Tx) fails error.Error,
  reassigned: Set<Text> = Set(),
) {
  claim if succeeds {
    after run_write returned _ { follow_company returned _ }
  }

  // This can take seconds, and would otherwise lose to any draft that's submitted meanwhile.
  access.hold_other_writes(staff, edit tx)
  run_write(edit tx, write)
  follow_company(staff, edit tx, reassigned)
}

// Claims can't ask about the calls of a parameter, so they ask about this.
fn run_write(edit tx: Tx, write: fn(edit Tx) fails error.Error) { write(edit tx) }

// Runs a write that changes one person's salary, and then sends back the drafts that it affects.
// A pay review makes thousands of these, so most neither read the company nor hold other writes.
pub fn change_salary(
  staff: Personnel,
  edit tx: Tx,
  person: PersonId,
  is_increase: Bool,
  write: fn(edit Tx),
) {
  affected = tx.all<Int>(
    "select draft from {access.candidates(staff)} where person = {person} order by draft"
  )
  if affected.is_empty() { return write(edit tx) }

  access.hold_other_writes(staff, edit tx)
  write(edit tx)
  increased: PersonId? = if is_increase { person } else { none }
  recheck(staff, edit tx, affected, (today, each) => each.follow(today, increased: increased))
}

fn follow_company(staff: Personnel, edit tx: Tx, reassigned: Set<Text>) {
  claim before Draft.follow(_, _, given, _) { identical(given, reassigned) }

  rows = access.drafts_for_staff(staff)
  submitted =
    tx.all<Int>("select id from {rows} where status in ('pending', 'approved') order by id")
  recheck(staff, edit tx, submitted, (today, each) => each.follow(today, reassigned))
}

// Looks again at the drafts that a migration has listed, when the rules on approvers have changed.
pub fn follow_new_rules(staff: Personnel, edit tx: Tx) {
  listed = tx.execute_all<Int>("delete from {access.rechecks(staff)} returning draft")
  if listed.is_empty() { return }

  access.hold_other_writes(staff, edit tx)
  recheck(
    staff,
    edit tx,
    listed,
    (today, each) => each.review.follow_new_rules(each.approvers_in(today)),
  )
}

// Saves what `follow` does to each of these drafts. It reads the company again, so it also stops a
// transaction that would leave anyone without one chain to the top.
fn recheck(staff: Personnel, edit tx: Tx, ids: [Int], follow: fn(Company, edit Draft)) {
  today = company.load(edit tx)
  rows = access.drafts_for_staff(staff)

  // Drafts can be large, so only one is in memory at a time.
  for id in ids {
    before = row.required(tx.find<Draft>(rows, id))
    var after = copy before
    follow(today, edit after)
    tx.save(rows, before, after)
  }
}

// Who would have to approve it today. Returns none if it names something that doesn't exist.
pub fn Draft.approvers_in(self, today: Company) -> Required? {
  // The approvals that it has are enough, if they're for the same requirements.
  claim if result == @review.required and @review.status == :approved { @is_approved_in(today) }

  approvers.summary(today, @changes.value)
}

// Sends it back if its approvers have changed, if it moves one of `reassigned`, or if it would
// lower the pay of the person whose salary was just `increased`.
fn Draft.follow(
  edit self,
  today: Company,
  reassigned: Set<Text> = Set(),
  increased: PersonId? = none,
) {
  // An overtaken draft keeps none of its approvals, so it can't be applied on them.
  claim every id: Text {
    if (old @review).is_submitted() and reassigned.has(id) and (old self).moves(id) {
      @review.status is :pending | :outdated and @review.approved_by.is_empty()
    }
  }

  claim if (old @review).is_submitted()
      and increased is some(id)
      and (old self).lowers_pay(today, id) {
    @review.status is :pending | :outdated and @review.approved_by.is_empty()
  }

  var overtaken = @movers_among(reassigned)
  if increased is some(id) and @cuts_pay_of(today, id) { overtaken.add(id) }
  @review.follow(@approvers_in(today), overtaken)
}

fn Draft.cuts_pay_of(self, today: Company, id: PersonId) -> Bool {
  @changes.value.any(change => {
    change is :fill_vacancy(fill) and fill.person == id and pay.direction_of(today, fill) == :cut
  })
}

spec fn Draft.lowers_pay(self, today: Company, id: PersonId) -> Bool {
  place = today.chart.place_of(id) else return false
  @changes.value.any(change => {
    change is :fill_vacancy(fill)
      and fill.person == id
      and today.vacancies.get(fill.vacancy) is some(opening)
      and opening.salary < today.chart.people[place].salary
  })
}

pub spec fn Draft.moves(self, id: Str) -> Bool {
  any change in @changes.value { change.moves(id) }
}

pub fn Draft.movers_among(self, people: Set<Text>) -> Set<Text> {
  claim every id: Text { result.has(id) == (people.has(id) and @moves(id)) }

  var found = Set<Text>()
  if people.is_empty() { return found }
  for index, change in @changes.value {
    invariant every id: Text {
      found.has(id) == (people.has(id) and any done in @changes.value[..index] { done.moves(id) })
    }

    spec earlier = found
    movers = change.movers()
    for at, person in movers {
      invariant every id: Text {
        found.has(id)
          == (earlier.has(id) or (people.has(id) and any done in movers[..at] { done == id }))
      }

      if people.has(person) { found.add(person) }
    }
  }

  found
}

// Whether everyone who would have to approve it today has done so, and it hasn't been applied.
pub spec fn Draft.is_approved_in(self, today: Company) -> Bool {
  opaque
  @review.status == :approved
    and approvers.required(today, @changes.value) is some(requirements)
    and (every needed in requirements { @review.approved_by.has(needed.approver) })
    and @limits_deputies(today, @review.required)
}

// Whether `required` has all that a review needs to keep deputies within the rules.
spec fn Draft.limits_deputies(self, today: Company, required: Required) -> Bool {
  approvers.has_pairs(today, @changes.value, required.pay.pairs.value)
    and every top in today.chart.people {
      if top.manager is none and @moves(top.id) { required.moved_top == top.id }
    }
}

// Whether someone other than `approver` has to approve each move, raise and cut of `mover`.
pub spec fn Draft.leaves_to_others(self, today: Company, approver: Str, mover: Str) -> Bool {
  approvers.required(today, @changes.value) is some(requirements) and every needed in requirements {
    if needed.person == mover { needed.approver != approver }
  }
}
