// A slow, plain version of the rules in NOTES.md, for tests to compare with. It works on the
// records alone, and mustn't call the code that it checks.
import ./approvers { Requirement }
import ./changes { Change }
import ./figures { Figures }
import ./pay { PayChange }
import ./records { Name, Opening, Person, PersonId }
import ./samples { chain_above }

pub data PlainCompany { people: List<Person>, vacancies: Map<Int, Opening> }

pub fn PlainCompany.has(self, id: Str) -> Bool { @people.any(person => person.id == id) }

// Whether every person and vacancy that a change names is there.
fn PlainCompany.knows(self, change: Change) -> Bool {
  match change {
    :transfer(transfer) => @has(transfer.person) and @has(transfer.to)
    :make_top(top) => @has(top.person)
    :open_vacancy(opening) => @has(opening.manager)
    :fill_vacancy(fill) => @has(fill.person) and @vacancies.has(fill.vacancy)
    :close_vacancy(close) => @vacancies.has(close.vacancy)
    :new_team(team) => @has(team.leader) and team.members.all(member => @has(member))
    :disband_team(team) => @has(team.leader)
  }
}

// Each person whom a change moves, with their new manager.
pub fn PlainCompany.moves(self, change: Change) -> List<(PersonId, PersonId?)> {
  match change {
    :transfer(transfer) => [(transfer.person, transfer.to)]
    :make_top(top) => [(top.person, none)]
    :fill_vacancy(fill) => [(fill.person, @vacancies[fill.vacancy].manager)]
    :new_team(team) => team.members.map(member => (member, some(team.leader)))
    :open_vacancy(_) | :close_vacancy(_) | :disband_team(_) => []
  }
}

pub fn PlainCompany.whose_pay_is_cut(self, change: Change) -> PersonId? {
  :fill_vacancy(fill) = change else return none
  offer = @vacancies[fill.vacancy].salary
  @people.first_where(each => each.id == fill.person and each.salary > offer)?.id
}

// A set's changes. It has each transfer as often as any one of its drafts does.
pub fn together(drafts: [List<Change>]) -> List<Change> {
  var all = List<Change>()
  for change in drafts.flat_map(draft => draft) {
    copies = all.count(each => each == change)
    if change is not :transfer(_)
        or drafts.any(draft => draft.count(each => each == change) > copies) {
      all.push(change)
    }
  }

  all
}

// Returns the company that a draft would leave, or none if it clashes. Its new vacancies are
// numbered from `next_vacancy`.
pub fn PlainCompany.after(self, changes: [Change], next_vacancy: Int) -> PlainCompany? {
  if not changes.all(change => @knows(change)) { return none }

  var people = List<Person>(), vacancies = Map<Int, Opening>()
  for person in @people { people.push(try @person_after(person, changes)) }
  if people.count(person => person.manager is none) != 1 { return none }
  if people.any(person => chain_above(people, person.id).has(person.id)) { return none }

  for id, opening in @vacancies {
    endings = changes.count(change => {
      (change is :fill_vacancy(fill) and fill.vacancy == id)
        or (change is :close_vacancy(close) and close.vacancy == id)
    })

    if endings > 1 { return none }
    if endings == 0 { vacancies[id] = opening }
  }

  var next_id = next_vacancy
  for change in changes {
    :open_vacancy(opening) = change else continue
    vacancies[next_id] = opening
    next_id += 1
  }

  PlainCompany { people, vacancies }
}

fn PlainCompany.person_after(self, before: Person, changes: [Change]) -> Person? {
  var after = copy before, moves = 0, disbandings = 0, new_teams = List<Name>()
  for change in changes {
    for (person, manager) in @moves(change) {
      if person != before.id { continue }
      after.manager = manager
      moves += 1
    }

    if change is :fill_vacancy(fill) and fill.person == before.id {
      after.title = @vacancies[fill.vacancy].title
      after.salary = @vacancies[fill.vacancy].salary
    }

    if change is :disband_team(team) and team.leader == before.id { disbandings += 1 }
    if change is :new_team(team) and team.leader == before.id { new_teams.push(team.name) }
  }

  kept_teams = Int(before.team is not none) - disbandings
  if moves > 1 or kept_teams < 0 or kept_teams + new_teams.size > 1 { return none }
  if kept_teams == 0 { after.team = new_teams.first() }
  after
}

// Returns what has to be approved and by whom, or none if a change names something that's missing.
pub fn PlainCompany.requirements(self, changes: [Change]) -> List<Requirement>? {
  if not changes.all(change => @knows(change)) { return none }

  var requirements = List<Requirement>()
  for index, change in changes {
    resized: PersonId? = match change {
      :open_vacancy(opening) => opening.manager
      :close_vacancy(close) => @vacancies[close.vacancy].manager
      :new_team(team) => team.leader
      :disband_team(team) => team.leader
      :transfer(_) | :make_top(_) | :fill_vacancy(_) => none
    }

    if resized is some(leader) {
      approver = chain_above(@people, leader).first() else @top()
      requirements.push(Requirement { change: index, person: none, approver })
    }

    for (person, to) in @moves(change) {
      above_new_place = if to is some(manager) {
        chain_above(@people, manager) + [manager]
      } else {
        []
      }

      above_old_place = chain_above(@people, person)
      approver = above_old_place.first_where(leader => above_new_place.has(leader)) else @top()
      requirements.push(Requirement { change: index, person, approver })

      is_raise = change is :fill_vacancy(fill)
        and @people.any(each => each.id == person and each.salary < @vacancies[fill.vacancy].salary)
      higher = chain_above(@people, approver).first() else continue
      if not is_raise and @whose_pay_is_cut(change) != person { continue }
      pay = PayChange { direction: if is_raise { :raise } else { :cut }, lower: approver, higher }
      requirements.push(Requirement { change: index, person, approver: higher, pay })
    }
  }

  requirements
}

pub fn PlainCompany.top(self) -> Text {
  top = @people.first_where(person => person.manager is none) else panic("someone is at the top")
  top.id
}

pub fn PlainCompany.figures(self, id: Str) -> Figures {
  beneath = @people.filter(person => chain_above(@people, person.id).has(id))
  distances = @people.filter_map(person => chain_above(@people, person.id).find(id))
  openings = @vacancies.values()
    .filter(opening => opening.manager == id or chain_above(@people, opening.manager).has(id))
  Figures {
    direct_reports: @people.count(person => person.manager == id),
    headcount: beneath.size,
    payroll: beneath.sum(person => person.salary),
    layers: if distances.max() is some(longest) { longest + 1 } else { 0 },
    vacancies: openings.size,
    vacancy_payroll: openings.sum(opening => opening.salary),
  }
}
