// Drafts that are previewed or applied together.
import error
import server/db { Tx }
import server/row_ids { Id }
import ./access { Drafts, Personnel, Planner }
import ./approvers
import ./changes { Change, count_changes }
import ./chart { Company }
import ./combining { combine, parties_to }
import ./draft { Draft }
import ./outcome { is_outcome, is_placed_by }
import ./plan { Clash, Plan }
import ./records { Person }
import ./refusals { Refusal }

const max_drafts = 50
const max_changes = 50_000

// The ids of a set of drafts. They're sorted, so nothing can depend on how they were listed.
pub type DraftIds { ascending: List<Int> }

// Fails with 400 unless they're a set.
pub fn DraftIds.new(listed: [Int]) -> DraftIds {
  error.check(
    1 <= listed.size <= max_drafts and listed.all(id => listed.count(other => other == id) == 1),
    "list 1 to {max_drafts} different drafts",
  )
  DraftIds { ascending: listed.sorted() }
}

pub type DraftSet {
  pub readonly drafts: List<Draft>,  // in order of id
}

// Fails with 404 unless the caller may see them all.
pub fn find(caller: Planner, edit tx: Tx, ids: DraftIds) -> DraftSet {
  DraftSet { drafts: ids.ascending.map(id => draft.find(caller, edit tx, Id<Drafts>(id))) }
}

pub fn find_for_staff(staff: Personnel, edit tx: Tx, ids: DraftIds) -> DraftSet {
  claim if succeeds {
    every member in result.drafts { draft.was_read(member) }
  }

  var drafts = List<Draft>()
  for id in ids.ascending {
    drafts.push(draft.find_for_staff(staff, edit tx, Id<Drafts>(id)))
  }

  DraftSet { drafts }
}

// Fails with 409 for the lowest draft that `check_state` refuses, or else if the set is too large.
pub fn DraftSet.check(self, check_state: fn(Draft) fails Refusal) {
  for member in @drafts {
    check_state(member) catch refusal {
      fail error.with_field(refusal.error(), "{member.id.value}")
    }
  }

  if @drafts.sum(member => count_changes(member.changes.value)) > max_changes {
    fail error.conflict(
      "the drafts can hold at most {max_changes} changes in all",
      code: "too_many_changes",
    )
  }
}

fn DraftSet.lists(self) -> List<List<Change>> {
  claim result.size == @drafts.size
  claim every at, member in @drafts { result[at] == member.changes.value }

  @drafts.map(member => member.changes.value)
}

pub fn DraftSet.changes(self) -> List<Change> {
  claim every change: Change {
    result.has(change) == any member in @drafts { member.changes.value.has(change) }
  }

  claim if @drafts.size == 1 { result == @drafts[0].changes.value }

  combine(@lists())
}

// Fails with 409 if the changes clash.
pub fn DraftSet.plan(self, today: Company) -> Plan {
  claim if succeeds and @is_approved_in(today) {
    every after in result.chart.people { @is_pay_agreed(today, after) }
  } by {
    prove every after in result.chart.people { @is_pay_agreed(today, after) } by {
      one_draft_covers_pay(self, today, @changes(), after)
    }
  }

  claim if succeeds and @is_approved_in(today) {
    every after in result.chart.people { @is_top_willing(today, after) }
  } by {
    prove every after in result.chart.people { @is_top_willing(today, after) } by {
      one_draft_covers_top(self, today, @changes(), after)
    }
  }

  Plan.of(today, @changes()) catch _ { fail Refusal.clash.error() }
}

pub spec fn DraftSet.is_approved_in(self, today: Company) -> Bool {
  opaque
  every member in @drafts { member.is_approved_in(today) }
}

// Whether someone who ends up as `after` is paid the same as today, or else one draft both moves
// them and has that pay agreed. So one draft's approvals can't stand in for another's.
pub spec fn DraftSet.is_pay_agreed(self, today: Company, after: Person) -> Bool {
  opaque
  place = today.chart.place_of(after.id) else return false
  after.salary == today.chart.people[place].salary or any member in @drafts {
    member.moves(after.id) and approvers.is_pay_agreed(today.chart, after, member.review)
  }
}

// Whether, if `after` is today's top and has a manager, they approved a draft that moves them in
// person.
pub spec fn DraftSet.is_top_willing(self, today: Company, after: Person) -> Bool {
  opaque
  if today.chart.place_of(after.id) == 0 and after.manager is not none {
    any member in @drafts {
      member.moves(after.id) and member.review.is_approved_in_person(after.id)
    }
  }
}

// Pay only changes by filling a vacancy, which is a change of one of the drafts.
proof fn one_draft_covers_pay(set: DraftSet, today: Company, changes: [Change], after: Person) {
  require set.is_approved_in(today)
  require every change in changes {
    any member in set.drafts { member.changes.value.has(change) }
  }

  require any before in today.chart.people { is_outcome(today, changes, before, after) }
  claim set.is_pay_agreed(today, after)

  prove every member in set.drafts {
    if any change in member.changes.value { is_placed_by(today, change, after) } {
      approvers.is_pay_agreed(today.chart, after, member.review)
    }
  } by {
    approvers.approvals_cover_pay(today, member.changes.value, member.review, after)
  }
}

// The top only gets a manager by a move, which is a change of one of the drafts.
proof fn one_draft_covers_top(set: DraftSet, today: Company, changes: [Change], after: Person) {
  require set.is_approved_in(today)
  require every change in changes {
    any member in set.drafts { member.changes.value.has(change) }
  }

  require any before in today.chart.people { is_outcome(today, changes, before, after) }
  claim set.is_top_willing(today, after)

  prove every member in set.drafts {
    if today.chart.place_of(after.id) == 0 and member.moves(after.id) {
      member.review.is_approved_in_person(after.id)
    }
  } by {
    approvers.top_approves_own_move(today, member.changes.value, after.id)
  }
}

// For each clash, the drafts with a change that's part of it.
pub fn DraftSet.parties(self, clashes: [Clash]) -> List<List<Id<Drafts>>> {
  parties_to(clashes, @lists()).map(positions => positions.map(position => @drafts[position].id))
}
