// What a draft has to do to each person and vacancy. Only claims use this, and it doesn't depend on
// the order of the changes.
import ./changes { Change }
import ./chart { Company }
import ./records { Opening, Person }

pub spec fn is_outcome(today: Company, changes: [Change], before: Person, after: Person) -> Bool {
  after.id == before.id
    and after.name == before.name
    and has_right_manager(today, changes, before, after)
    and has_right_job(today, changes, before, after)
    and has_right_team(changes, before, after)
}

// Whoever moves ends under the manager that's named, and everyone else stays.
spec fn has_right_manager(
  today: Company,
  changes: [Change],
  before: Person,
  after: Person,
) -> Bool {
  (every change in changes {
    if change.moves(before.id) { after.manager == change.destination(today) }
  }) and (after.manager == before.manager or any change in changes { change.moves(before.id) })
}

// Whoever fills a vacancy gets its title and salary, and everyone else keeps theirs.
spec fn has_right_job(today: Company, changes: [Change], before: Person, after: Person) -> Bool {
  (every change in changes {
    if change is :fill_vacancy(fill) and fill.person == before.id {
      takes_job(after, today.vacancies.get(fill.vacancy))
    }
  })
    and ((after.title == before.title and after.salary == before.salary)
      or any change in changes { change is :fill_vacancy(fill) and fill.person == before.id })
}

pub spec fn takes_job(person: Person, vacancy: Opening?) -> Bool {
  vacancy is some(opening) and person.title == opening.title and person.salary == opening.salary
}

// Whether `change` has this person fill a vacancy, whose place and job they have.
pub spec fn is_placed_by(today: Company, change: Change, after: Person) -> Bool {
  change is :fill_vacancy(fill)
    and fill.person == after.id
    and takes_job(after, today.vacancies.get(fill.vacancy))
    and after.manager == change.destination(today)
}

// A leader has the team that they start, or else the one that they had, unless it's disbanded.
spec fn has_right_team(changes: [Change], before: Person, after: Person) -> Bool {
  starts = any change in changes { change is :new_team(team) and team.leader == before.id }
  disbands = any change in changes { change is :disband_team(team) and team.leader == before.id }
  if starts {
    every change in changes {
      if change is :new_team(team) and team.leader == before.id { after.team == team.name }
    }
  } else {
    after.team == if disbands { none } else { before.team }
  }
}

// Just the vacancies that the changes name are opened and ended.
pub spec fn has_right_vacancies(changes: [Change], opened: [Opening], ended: Set<Int>) -> Bool {
  (every opening: Opening {
    opened.count(each => each == opening)
      == changes.count(change => change is :open_vacancy(asked) and asked == opening)
  })
    and every vacancy: Int {
      ended.has(vacancy) == any change in changes { change.ends(vacancy) }
    }
}

// Whether someone has another manager, title or salary among `people` than they have today.
pub spec fn is_reassigned(today: Company, people: [Person], id: Str) -> Bool {
  place = today.chart.place_of(id) else return false
  before = today.chart.people[place]
  any after in people {
    after.id == id
      and (after.manager != before.manager
        or after.title != before.title
        or after.salary != before.salary)
  }
}
