// The steps by which a sketch is proved to reach a draft's outcome.
part of plan

spec fn disbands_first(changes: [Change]) -> Bool {
  every later in 0..changes.size {
    every earlier in 0..later {
      if changes[later] is :disband_team(_) { changes[earlier] is :disband_team(_) }
    }
  }
}

// What one change that doesn't clash does to a person.
spec fn is_step(today: Company, change: Change, before: Person, after: Person) -> Bool {
  manager = if change.moves(before.id) { change.destination(today) } else { before.manager }
  has_job = if change is :fill_vacancy(fill) and fill.person == before.id {
    takes_job(after, today.vacancies.get(fill.vacancy))
  } else {
    after.title == before.title and after.salary == before.salary
  }

  has_team = match change {
    :new_team(team) if team.leader == before.id => before.team is none and after.team == team.name
    :disband_team(team) if team.leader == before.id => after.team is none
    else => after.team == before.team
  }

  after.id == before.id
    and after.name == before.name
    and after.manager == manager
    and has_job
    and has_team
}

// Whether it's `earlier`, with `members` moved under `leader` and none of them moved twice.
spec fn Sketch.has_moved(
  self,
  earlier: Sketch,
  today: Company,
  members: [PersonId],
  leader: PersonId,
) -> Bool {
  @people.size == earlier.people.size == today.chart.people.size
    and if @clashes.is_empty() {
      earlier.clashes.is_empty() and every place, person in today.chart.people {
        is_member = any member in members { member == person.id }
        @people[place] == Person {
          ..earlier.people[place],
          manager: if is_member { leader } else { earlier.people[place].manager },
        }
          and @moved.has(place) == (is_member or earlier.moved.has(place))
          and not (is_member and earlier.moved.has(place))
      }
    }
}
