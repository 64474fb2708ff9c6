// Who has to approve a draft. They're found in today's tree, so a draft can't choose its own
// approvers by promoting them.
import ./changes { Change, FillVacancy }
import ./chart { Chart, Company }
import ./outcome { is_placed_by }
import ./pay { PayChange, PayColumns, direction_of }
import ./records { Person, PersonId }
import ./review { Required, Review }
import ./tree { Tree }

// One thing to approve: the move of `person`, the change of their `pay`, or else the change itself.
pub data Requirement { change: Int, person: PersonId?, approver: PersonId, pay: PayChange? = none }

// Returns none if a change names a person or a vacancy that doesn't exist.
pub fn required(today: Company, changes: [Change]) -> List<Requirement>? {
  // No move, raise or cut is left out, and nor is a change to a leader's vacancies or team.
  claim if result is some(requirements) {
    every index, change in changes { is_covered(today, index, change, requirements) }
  }

  // Nothing else is asked for, and each is asked of the right person.
  claim if result is some(requirements) { are_right(today, changes, requirements) }

  // Nobody but the person at the top approves their own move.
  claim if result is some(requirements) {
    every needed in requirements {
      if needed.person == needed.approver { today.chart.place_of(needed.approver) == 0 }
    }
  }

  var requirements = List<Requirement>()
  for index, change in changes {
    invariant are_right(today, changes, requirements)
    invariant every done in 0..index { is_covered(today, done, changes[done], requirements) }

    steps = try steps_of(today, change)
    for position, step in steps {
      invariant every done in 0..index { is_covered(today, done, changes[done], requirements) }

      // The proof finds this without help, but only after a long search.
      invariant every done in steps[..position] {
        any needed in requirements {
          needed.change == index
            and needed.pay is none
            and needed.person == if done is :move(moved, _) { some(moved) } else { none }
        }
      }

      person = if step is :move(moved, _) { some(moved) } else { none }
      requirements.push(Requirement {
        change: index,
        person,
        approver: try approver(today.chart, step),
      })
    }

    if change is :fill_vacancy(fill) and pay_change(today, fill) is some(pay) {
      requirements.push(Requirement {
        change: index,
        person: fill.person,
        approver: pay.higher,
        pay,
      })
    }
  }

  requirements
}

// What a review keeps of those requirements.
pub fn summary(today: Company, changes: [Change]) -> Required? {
  claim if result is some(kept) { has_pairs(today, changes, kept.pay.pairs.value) }
  claim if result is some(kept) {
    required(today, changes) is some(listed)
      and every needed in listed { kept.approvers.has(needed.approver) }
  }

  claim if result is some(kept) {
    every person in today.chart.people {
      if person.manager is none and (any change in changes { change.moves(person.id) }) {
        kept.moved_top == person.id
      }
    }
  }

  requirements = try required(today, changes)
  var pay = PayColumns()
  for at, needed in requirements {
    invariant every done in requirements[..at] {
      if done.pay is some(change) { pay.pairs.value.get(change.lower) == change.higher }
    }

    if needed.pay is some(change) { pay.add(needed.change, change) }
  }

  // Only the person at the top is ever asked to approve their own move, as `required` claims.
  own_move = requirements.first_where(needed => needed.person == needed.approver)
  Required {
    approvers: requirements.map(needed => needed.approver),
    pay,
    moved_top: own_move?.approver,
  }
}

pub spec fn has_pairs(today: Company, changes: [Change], found: Map<Text, Text>) -> Bool {
  every change in changes {
    every leader in today.chart.people {
      if change is :fill_vacancy(fill)
          and changes_pay_under(today, fill, leader.id)
          and leader.manager is some(higher) {
        found.get(leader.id) == higher
      }
    }
  }
}

spec fn is_covered(
  today: Company,
  index: Int,
  change: Change,
  requirements: [Requirement],
) -> Bool {
  (every person: PersonId {
    if change.moves(person) {
      any needed in requirements {
        needed.change == index and needed.person == person and needed.pay is none
      }
    }
  })
    and if change.resized_leader(today) is not none {
      any needed in requirements { needed.change == index and needed.person is none }
    }
    and if change is :fill_vacancy(fill) and needs_higher_approval(today, fill) {
      any needed in requirements { needed.change == index and needed.pay is not none }
    }
}

spec fn are_right(today: Company, changes: [Change], requirements: [Requirement]) -> Bool {
  every needed in requirements {
    0 <= needed.change < changes.size and is_right(today, changes[needed.change], needed)
  }
}

spec fn is_right(today: Company, change: Change, needed: Requirement) -> Bool {
  if needed.pay is some(pay) {
    return change is :fill_vacancy(fill)
      and needed.person == fill.person
      and needed.approver == pay.higher
      and is_right_pay(today, fill, pay)
  }

  match needed.person {
    some(person) => change.moves(person)
      and approves_move(today.chart, needed.approver, person, change.destination(today))
    none => change.resized_leader(today) is some(leader)
      and approves_resize(today.chart, needed.approver, leader)
  }
}

// A move to the top ends above everyone, so only the present top can approve it.
spec fn approves_move(chart: Chart, approver: Str, person: Str, to: PersonId?) -> Bool {
  leader = chart.place_of(approver) else return false
  mover = chart.place_of(person) else return false
  destination = to else return leader == 0
  new_manager = chart.place_of(destination) else return false
  if mover == 0 { return leader == 0 }
  is_above_both_ends(chart.tree, leader, mover, new_manager) and every other: Int {
    if is_above_both_ends(chart.tree, other, mover, new_manager) {
      chart.tree.covers(other, leader)
    }
  }
}

spec fn pays_more(today: Company, fill: FillVacancy) -> Bool {
  opening = today.vacancies.get(fill.vacancy) else return false
  place = today.chart.place_of(fill.person) else return false
  opening.salary > today.chart.people[place].salary
}

// Whether `fill` is a raise or a cut, and `leader` is the one who approves its move.
spec fn changes_pay_under(today: Company, fill: FillVacancy, leader: Str) -> Bool {
  opening = today.vacancies.get(fill.vacancy) else return false
  place = today.chart.place_of(fill.person) else return false
  opening.salary != today.chart.people[place].salary
    and approves_move(today.chart, leader, fill.person, opening.manager)
}

spec fn needs_higher_approval(today: Company, fill: FillVacancy) -> Bool {
  any leader in today.chart.people {
    changes_pay_under(today, fill, leader.id) and leader.manager is not none
  }
}

spec fn is_right_pay(today: Company, fill: FillVacancy, pay: PayChange) -> Bool {
  (pay.direction == :raise) == pays_more(today, fill)
    and (any leader in today.chart.people { leader.id == pay.lower })
    and every leader in today.chart.people {
      changes_pay_under(today, fill, leader.id) == (leader.id == pay.lower)
        and if leader.id == pay.lower { leader.manager == pay.higher }
    }
}

spec fn approves_resize(chart: Chart, approver: Str, leader: PersonId) -> Bool {
  chart.place_of(leader) is some(place) and approver == (chart.people[place].manager else leader)
}

// Whether someone who ends up as `after` is paid the same as today, or else two people have
// agreed for their move's approver and that approver's manager, if there is one. It doesn't look at
// how a draft got there.
pub spec fn is_pay_agreed(today: Chart, after: Person, review: Review) -> Bool {
  place = today.place_of(after.id) else return false
  after.salary == today.people[place].salary or any leader in today.people {
    approves_move(today, leader.id, after.id, after.manager)
      and if leader.manager is some(higher) { review.is_agreed_by_two(leader.id, higher) }
  }
}

// The approvals that a draft requires are enough for the pay of someone whom it puts in a vacancy.
pub proof fn approvals_cover_pay(today: Company, changes: [Change], review: Review, after: Person) {
  require any change in changes { is_placed_by(today, change, after) }
  require has_pairs(today, changes, review.required.pay.pairs.value)
  claim if required(today, changes) is some(requirements)
      and (every needed in requirements { review.approved_by.has(needed.approver) }) {
    is_pay_agreed(today.chart, after, review)
  }
}

pub proof fn top_approves_own_move(today: Company, changes: [Change], id: PersonId) {
  claim if required(today, changes) is some(requirements)
      and today.chart.place_of(id) == 0
      and (any change in changes { change.moves(id) }) {
    any needed in requirements { needed.approver == id }
  }
}

// Every change comes down to moves, and to leaders who gain or lose a vacancy or a team.
type Step = move(person: PersonId, to: PersonId?) | resize(leader: PersonId)

fn steps_of(today: Company, change: Change) -> List<Step>? {
  claim if result is some(steps) {
    every step in steps {
      match step {
        :move(person, to) => change.moves(person) and to == change.destination(today)
        :resize(leader) => change.resized_leader(today) == leader
      }
    }
  }

  claim if result is some(steps) {
    every person: PersonId {
      if change.moves(person) {
        any step in steps { step is :move(moved, _) and moved == person }
      }
    }
  }

  claim if result is some(steps) and change.resized_leader(today) is not none {
    any step in steps { step is :resize(_) }
  }

  match change {
    :transfer(transfer) => [:move(transfer.person, transfer.to)]
    :make_top(promotion) => [:move(promotion.person, none)]
    :open_vacancy(opening) => [:resize(opening.manager)]
    :fill_vacancy(fill) => [:move(fill.person, (try today.vacancies.get(fill.vacancy)).manager)]
    :close_vacancy(close) => [:resize((try today.vacancies.get(close.vacancy)).manager)]
    :new_team(team) =>
      [Step.resize(team.leader)] + team.members.map(member => Step.move(member, team.leader))
    :disband_team(team) => [:resize(team.leader)]
  }
}

fn approver(chart: Chart, step: Step) -> PersonId? {
  claim if result is some(found) {
    match step {
      :move(person, to) => approves_move(chart, found, person, to)
      :resize(leader) => approves_resize(chart, found, leader)
    }
  }

  place = match step {
    :move(person, to) => {
      destination = if to is some(manager) { try chart.place_of(manager) } else { top }
      approver_of_move(chart.tree, try chart.place_of(person), destination)
    }
    :resize(leader) => manager_or_top(chart.tree, try chart.place_of(leader))
  }

  chart.people[place].id
}

// Returns none if the pay stays the same, or if the move's approver is at the top.
fn pay_change(today: Company, fill: FillVacancy) -> PayChange? {
  claim match result {
    some(pay) => is_right_pay(today, fill, pay)
    none => not needs_higher_approval(today, fill)
  }

  direction = try direction_of(today, fill)
  chart = today.chart
  place = try chart.place_of(fill.person)
  new_manager = try chart.place_of(today.vacancies[fill.vacancy].manager)
  lower = chart.people[approver_of_move(chart.tree, place, new_manager)]
  PayChange { direction, lower: lower.id, higher: try lower.manager }
}

const top: Size = 0

fn manager_or_top(tree: Tree, place: Size) -> Size {
  if place == top { top } else { tree.parents[place] }
}

// Whether `leader` is above `person`, both where they are and as a report of `new_manager`.
spec fn is_above_both_ends(tree: Tree, leader: Int, person: Int, new_manager: Int) -> Bool {
  leader != person and tree.covers(leader, person) and tree.covers(leader, new_manager)
}

fn approver_of_move(tree: Tree, person: Size, new_manager: Size) -> Size {
  require person < tree.parents.size, new_manager < tree.parents.size
  claim if person == 0 {
    result == 0
  } else {
    is_above_both_ends(tree, result, person, new_manager)
  }

  claim every leader: Int {
    if is_above_both_ends(tree, leader, person, new_manager) { tree.covers(leader, result) }
  }

  // Only the top approves their own move, and nobody has it approved by someone who works for them.
  claim if tree.covers(person, result) { person == 0 and result == 0 }

  tree.lowest_over(manager_or_top(tree, person), new_manager)
}
