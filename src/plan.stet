// Works out the company that a draft's changes would leave. They all happen at once, so their order
// doesn't matter, and only the end result has to be a tree.
import json { Json }
import ./changes { Change }
import ./chart { Chart, Company, Flaw }
import ./outcome { has_right_vacancies, is_outcome, is_reassigned, takes_job }
import ./records { Name, Opening, Person, PersonId }

part proofs/plan

pub data Plan {
  chart: Chart,
  opened: List<Opening>,
  ended: Set<Int>,  // the vacancies that are filled or closed
}

pub type ClashKind =
  | unknown_person
  | unknown_vacancy
  | moved_twice
  | vacancy_ended_twice
  | already_leads_team
  | leads_no_team
  | several_tops
  | reporting_loop

pub data Clash is Json { kind: ClashKind, people: List<PersonId> = [], vacancy: Int? = none }
pub data Clashes { list: List<Clash> }

// Fails with Clashes if the changes don't fit the company, or each other.
pub fn Plan.of(today: Company, changes: [Change]) -> Plan {
  // A reorganization never changes how many people the company has.
  claim if succeeds { result.chart.people.size == today.chart.people.size }

  // They're the same people, and each is as the changes say. A chart's ids all differ.
  claim if succeeds {
    every before in today.chart.people {
      any after in result.chart.people { is_outcome(today, changes, before, after) }
    }
  }

  claim if succeeds {
    every after in result.chart.people {
      any before in today.chart.people { is_outcome(today, changes, before, after) }
    }
  }

  claim if succeeds { has_right_vacancies(changes, result.opened, result.ended) }

  // Teams end first, so that a leader can give up one and start another.
  in_order = changes.sorted_by(change => change is not :disband_team(_))
  sketch = Sketch.of(today, in_order)
  prove if sketch.clashes.is_empty() {
    every place, before in today.chart.people {
      is_outcome(today, changes, before, sketch.people[place])
    }
  }

  if not sketch.clashes.is_empty() { fail Clashes { list: sketch.clashes } }
  after = Chart.of(sketch.people) catch flaw { fail Clashes { list: [clash_of(flaw)] } }
  Plan { chart: after, opened: sketch.opened, ended: sketch.ended }
}

// The vacancies that there would be afterward.
pub fn Plan.openings(self, today: Company) -> List<Opening> {
  today.vacancies.filter((id, _) => not @ended.has(id)).values() + @opened
}

// The people whose own manager, title or salary it changes.
pub fn Plan.reassigned(self, today: Company) -> Set<Text> {
  claim every id: Text { result.has(id) == is_reassigned(today, @chart.people, id) }

  var ids = Set<Text>()
  for place, after in @chart.people {
    invariant every id: Text {
      ids.has(id) == is_reassigned(today, @chart.people[..place], id)
    }

    before = today.chart.people[today.chart.place_of(after.id) else panic("a draft adds nobody")]
    if after.manager != before.manager
        or after.title != before.title
        or after.salary != before.salary {
      ids.add(after.id)
    }
  }

  ids
}

fn clash_of(flaw: Flaw) -> Clash {
  match flaw.kind {
    :several_tops => Clash { kind: :several_tops, people: flaw.people }
    :reporting_loop => Clash { kind: :reporting_loop, people: flaw.people }
    :repeated_id | :unknown_manager => panic("a draft adds nobody, and its managers were looked up")
  }
}

// A plan in the making, whose people needn't be a tree yet.
type Sketch {
  people: List<Person>,  // by their places in today's chart
  moved: Set<Size> = Set(),
  opened: List<Opening> = [],
  ended: Set<Int> = Set(),
  clashes: List<Clash> = [],
}

fn Sketch.of(today: Company, changes: [Change]) -> Sketch {
  proved require disbands_first(changes)
  claim result.people.size == today.chart.people.size
  claim if result.clashes.is_empty() {
    every place, before in today.chart.people {
      is_outcome(today, changes, before, result.people[place])
    }
  }

  claim if result.clashes.is_empty() { has_right_vacancies(changes, result.opened, result.ended) }

  var sketch = Sketch { people: today.chart.people }
  for index, change in changes {
    invariant if sketch.clashes.is_empty() {
      every place, before in today.chart.people {
        is_outcome(today, changes[..index], before, sketch.people[place])
      }
    }

    invariant if sketch.clashes.is_empty() {
      every place, before in today.chart.people {
        sketch.moved.has(place) == any done in changes[..index] { done.moves(before.id) }
      }
    }

    sketch.make(today, change)
  }

  sketch
}

// A change that clashes is noted and the work goes on, so that the author hears of them all at
// once. A sketch with any clash is thrown away.
fn Sketch.make(edit self, today: Company, change: Change) {
  proved require @people.size == today.chart.people.size
  claim @people.size == (old @people).size
  claim if @clashes.is_empty() { (old @clashes).is_empty() }
  claim if @clashes.is_empty() {
    every place, person in today.chart.people {
      if (old @people)[place].id == person.id {
        is_step(today, change, (old @people)[place], @people[place])
      }
    }
  }

  claim if @clashes.is_empty() {
    every place, person in today.chart.people {
      if change.moves(person.id) {
        @moved.has(place) and not (old @moved).has(place)
      } else {
        @moved.has(place) == (old @moved).has(place)
      }
    }
  }

  claim if @clashes.is_empty() {
    @opened == if change is :open_vacancy(opening) { old @opened + [opening] } else { old @opened }
  }

  claim if @clashes.is_empty() {
    every vacancy: Int {
      @ended.has(vacancy) == ((old @ended).has(vacancy) or change.ends(vacancy))
    }
  }

  match change {
    :transfer(transfer) => {
      _ = @find(today, transfer.to)
      @move(today, transfer.person, transfer.to)
    }
    :make_top(top) => @move(today, top.person, none)
    :open_vacancy(opening) => if @find(today, opening.manager) is not none { @opened.push(opening) }
    :fill_vacancy(fill) => @fill_vacancy(today, fill.vacancy, fill.person)
    :close_vacancy(close) => _ = @end_vacancy(today, close.vacancy)
    :new_team(team) => @start_team(today, team.name, team.leader, team.members)
    :disband_team(team) => {
      place = @find(today, team.leader) else return
      if @people[place].team.take() is none { @note(:leads_no_team, team.leader) }
    }
  }
}

fn Sketch.move(edit self, today: Company, person: PersonId, manager: PersonId?) {
  place = @find(today, person) else return
  if @moved.has(place) { return @note(:moved_twice, person) }
  @moved.add(place)
  @people[place].manager = manager
}

fn Sketch.fill_vacancy(edit self, today: Company, vacancy: Int, person: PersonId) {
  offered = @end_vacancy(today, vacancy)
  place = @find(today, person) else return
  opening = offered else return
  @move(today, person, opening.manager)
  @people[place].title = opening.title
  @people[place].salary = opening.salary
}

fn Sketch.end_vacancy(edit self, today: Company, vacancy: Int) -> Opening? {
  opening = today.vacancies.get(vacancy) else {
    @clashes.push(Clash { kind: :unknown_vacancy, vacancy })
    return none
  }

  if @ended.has(vacancy) {
    @clashes.push(Clash { kind: :vacancy_ended_twice, vacancy })
    return none
  }

  @ended.add(vacancy)
  opening
}

fn Sketch.start_team(edit self, today: Company, name: Name, leader: PersonId, members: [PersonId]) {
  proved require @people.size == today.chart.people.size

  if @find(today, leader) is some(place) {
    if @people[place].team is not none { @note(:already_leads_team, leader) }
    @people[place].team = name
  }

  @move_all(today, members, leader)
}

fn Sketch.move_all(edit self, today: Company, members: [PersonId], leader: PersonId) {
  proved require @people.size == today.chart.people.size
  claim @has_moved(old self, today, members, leader)

  for index, member in members {
    invariant @has_moved(old self, today, members[..index], leader)

    @move(today, member, leader)
  }
}

fn Sketch.find(edit self, today: Company, person: PersonId) -> Size? {
  place = today.chart.place_of(person)
  if place is none { @note(:unknown_person, person) }
  place
}

fn Sketch.note(edit self, kind: ClashKind, person: PersonId) {
  @clashes.push(Clash { kind, people: [person] })
}
