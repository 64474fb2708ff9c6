// Who has to approve a draft. They're found in today's tree, so a draft can't choose its own
// approvers by promoting them.
import json { Json }
import ./changes { Change }
import ./chart { Chart, Company }
import ./records { PersonId }
import ./tree { Tree }

// One thing to approve: the move of `person`, or else the change itself.
pub data Requirement is Json { change: Int, person: PersonId?, approver: PersonId }

// Returns none if a change names a person or a vacancy that doesn't exist.
pub fn required(today: Company, changes: [Change]) -> List<Requirement>? {
  var requirements = List<Requirement>()
  for index, change in changes {
    for step in try steps_of(today, change) {
      person = if step is :move(moved, _) { some(moved) } else { none }
      requirements.push(Requirement {
        change: index,
        person,
        approver: try approver(today.chart, step),
      })
    }
  }

  requirements
}

// Every change comes down to moves, and to leaders who gain or lose a vacancy or a team.
type Step = move(person: PersonId, to: PersonId?) | resize(leader: PersonId)

fn steps_of(today: Company, change: Change) -> List<Step>? {
  match change {
    :transfer(transfer) => [:move(transfer.person, transfer.to)]
    :make_top(promotion) => [:move(promotion.person, none)]
    :open_vacancy(opening) => [:resize(opening.manager)]
    :fill_vacancy(fill) => [:move(fill.person, (try today.vacancies.get(fill.vacancy)).manager)]
    :close_vacancy(close) => [:resize((try today.vacancies.get(close.vacancy)).manager)]
    :new_team(team) =>
      [Step.resize(team.leader)] + team.members.map(member => Step.move(member, team.leader))
    :disband_team(team) => [:resize(team.leader)]
  }
}

fn approver(chart: Chart, step: Step) -> PersonId? {
  place = match step {
    :move(person, to) => {
      destination = if to is some(manager) { try chart.place_of(manager) } else { top }
      approver_of_move(chart.tree, try chart.place_of(person), destination)
    }
    :resize(leader) => manager_or_top(chart.tree, try chart.place_of(leader))
  }

  chart.people[place].id
}

const top: Size = 0

fn manager_or_top(tree: Tree, place: Size) -> Size {
  if place == top { top } else { tree.parents[place] }
}

// Whether `leader` is above `person`, both where they are and as a report of `new_manager`.
spec fn is_above_both_ends(tree: Tree, leader: Int, person: Int, new_manager: Int) -> Bool {
  leader != person and tree.covers(leader, person) and tree.covers(leader, new_manager)
}

fn approver_of_move(tree: Tree, person: Size, new_manager: Size) -> Size {
  require person < tree.parents.size, new_manager < tree.parents.size
  claim if person == 0 {
    result == 0
  } else {
    is_above_both_ends(tree, result, person, new_manager)
  }

  claim every leader: Int {
    if is_above_both_ends(tree, leader, person, new_manager) { tree.covers(leader, result) }
  }

  // Only the top approves their own move, and nobody has it approved by someone who works for them.
  claim if tree.covers(person, result) { person == 0 and result == 0 }

  tree.lowest_over(manager_or_top(tree, person), new_manager)
}
