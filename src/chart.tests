import ./samples { chain_above, employee, numbered }

expect Chart.of([]).people.is_empty()

test "people can come in any order" {
  chart = Chart.of([employee("cy", "bo"), employee("ada", none), employee("bo", "ada")])
  expect chart.people.map(person => person.id) == ["ada", "bo", "cy"]
  expect chart.place_of("cy") == 2 and chart.place_of("zed") is none
}

test "each flaw names the people at fault" {
  (ada, bo) = (employee("ada", none), employee("bo", "ada"))
  expect Chart.of([ada, employee("bo", none)]) fails Flaw {
    kind: :several_tops,
    people: ["ada", "bo"],
  }

  expect Chart.of([ada, employee("bo", "zed")]) fails Flaw {
    kind: :unknown_manager,
    people: ["bo"],
  }

  expect Chart.of([ada, employee("bo", "bo")]) fails Flaw { kind: :reporting_loop, people: ["bo"] }
  expect Chart.of([ada, bo, employee("bo", each("ada", "bo", "zed"))]) fails Flaw {
    kind: :repeated_id,
    people: ["bo"],
  }
}

test "someone beneath a loop isn't named as part of it" {
  people = [employee("di", "bo"), employee("bo", "cy"), employee("cy", "bo")]
  expect Chart.of(people) fails Flaw { kind: :reporting_loop, people: ["bo", "cy"] }
}

test "four people make a chart exactly when every chain ends at the one top" {
  var people = List<Person>()
  for number in 0..4 {
    manager = each(0..5)
    people.push(employee(numbered(number), if manager < 4 { numbered(manager) } else { none }))
  }

  is_tree = people.count(person => person.manager is none) == 1
    and people.all(person => chain_above(people, person.id).size < 4)
  if is_tree {
    expect Chart.of(people).people.sorted_by(person => person.id[..]) == people
  } else {
    expect Chart.of(people) fails Flaw { .. }
  }
}
