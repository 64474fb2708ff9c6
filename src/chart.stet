// A company's people, arranged in their reporting tree.
import ./records { Opening, Person, PersonId }
import ./tree { Tree }

pub type Chart {
  pub readonly people: List<Person> = [],  // by their places in the tree
  pub readonly tree: Tree = Tree(),
  places: Map<Text, Size> = Map(),
}
  claim @people.size == @tree.parents.size
  claim every place, person in @people { @places.get(person.id) == some(place) }
  claim every id, place in @places { place < @people.size and @people[place].id == id }

  // The tree has exactly the reporting lines that the people's records have.
  claim if @people.size > 0 { @people[0].manager is none }
  claim every place in 1..@people.size {
    @people[place].manager == some(@people[@tree.parents[place]].id)
  }

// A chart, and the vacancies under its people, by their ids.
pub data Company { chart: Chart, vacancies: Map<Int, Opening> = Map() }

// Why some people don't make one tree, and who is at fault.
pub data Flaw { kind: FlawKind, people: List<PersonId> }
pub type FlawKind = repeated_id | unknown_manager | several_tops | reporting_loop

// Takes people in any order. Fails with a Flaw unless each has exactly one chain to the top.
pub fn Chart.of(people: [Person]) -> Chart {
  // Nobody is lost, added or altered.
  claim if succeeds { result.people.size == people.size }
  claim if succeeds {
    every person in result.people { people.has(person) }
  }

  claim if succeeds {
    every person in people { result.people.has(person) }
  }

  var chart = Chart {}
  for index in top_down(people) { chart.add(people[index]) }

  if chart.people.size != people.size { fail chart.why_left_out(people) }
  proof pigeonhole(chart.people, person => person, people)
  chart
}

pub fn Chart.place_of(self, id: Str) -> Size? {
  claim if result is some(place) { place < @people.size and @people[place].id == id }
  claim if result is none {
    every person in @people { person.id != id }
  }

  @places.get(id)
}

// Their manager has to have been added already.
fn Chart.add(edit self, person: Person) {
  claim if succeeds { @people == old @people + [person] }

  if @places.has(person.id) { fail Flaw { kind: :repeated_id, people: [person.id] } }
  var parent: Size = 0
  if person.manager is some(manager) {
    parent = @place_of(manager) else panic("a manager is added before their reports")
  } else if @people.first() is some(top) {
    fail Flaw { kind: :several_tops, people: [top.id, person.id] }
  }

  @places[person.id] = @people.size
  @tree.add(parent)
  @people.push(person)
}

// Returns the indexes of those whose chains end at a top, with each manager before their reports.
fn top_down(people: [Person]) -> List<Size> {
  var order = List<Size>(), reports = Map<Text, List<Size>>()
  for index, person in people {
    match person.manager {
      some(manager) => reports.get_or_insert(manager, []).push(index)
      none => order.push(index)
    }
  }

  var next = 0
  while next < order.size {
    if reports.swap_remove(people[order[next]].id) is some(team) { order.extend(team) }
    next += 1
  }

  order
}

// Explains why this chart has only some of `people`, by following a missing person's chain.
fn Chart.why_left_out(self, people: [Person]) -> Flaw {
  var managers = Map<PersonId, PersonId?>()
  for person in people {
    if managers.has(person.id) { return Flaw { kind: :repeated_id, people: [person.id] } }
    managers[person.id] = person.manager
  }

  missing =
    people.first_where(person => not @places.has(person.id)) else panic("someone was left out")
  var chain = Map<PersonId, Size>(), current = copy missing.id
  loop {
    if chain.get(current) is some(start) {
      return Flaw { kind: :reporting_loop, people: copy chain.keys()[start..] }
    }

    chain[current] = chain.size
    some(some(manager)) = managers.get(current) else panic("a top is never left out")
    if not managers.has(manager) { return Flaw { kind: :unknown_manager, people: [current] } }
    current = manager
  }
}
