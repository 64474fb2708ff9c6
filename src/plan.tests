import ./changes { CloseVacancy, DisbandTeam, FillVacancy, MakeTop, NewTeam }
import ./plain { PlainCompany }
import ./samples {
  Idea, Ideas, Number, chain_above, changes_for, generated_chart, generated_company, numbered,
  sample_company, transfer,
}

fn people_after(changes: [Change]) -> List<Person> {
  Plan.of(sample_company(), changes).chart.people
}

fn person_after(changes: [Change], id: Str) -> Person {
  people = people_after(changes)
  people.first_where(person => person.id == id) else panic("nobody is lost")
}

fn clashes(changes: [Change]) -> List<Clash> { clashes_in(sample_company(), changes) }

fn clashes_in(today: Company, changes: [Change]) -> List<Clash> {
  _ = Plan.of(today, changes) catch Clashes(found) { return found.list }
  []
}

fn new_team(name: Name, leader: PersonId, members: [PersonId]) -> Change {
  :new_team(NewTeam { name, leader, members })
}

test "whoever moves takes their reports along" {
  expect chain_above(people_after([transfer("ed", "cy")]), "flo") == ["ed", "cy", "ada"]
}

test "moves that are fine alone can make a loop together" {
  (first, second) = (transfer("bo", "gus"), transfer("cy", "di"))
  expect clashes([first]).is_empty() and clashes([second]).is_empty()
  expect clashes([first, second])
    == [Clash { kind: :reporting_loop, people: ["bo", "gus", "cy", "di"] }]
}

test "a manager and their report can trade places" {
  people = people_after([transfer("ed", "flo"), transfer("flo", "bo")])
  expect chain_above(people, "ed") == ["flo", "bo", "ada"]
}

test "a new top needs the old one to step down" {
  promotion: Change = :make_top(MakeTop { person: "bo" })
  expect clashes([promotion]) == [Clash { kind: :several_tops, people: ["ada", "bo"] }]
  expect chain_above(people_after([promotion, transfer("ada", "bo")]), "cy") == ["ada", "bo"]
}

test "a vacancy gives its place, title and salary to whoever fills it" {
  fill: Change = :fill_vacancy(FillVacancy { vacancy: 1, person: "di" })
  di = person_after([fill], "di")
  expect di.manager == "cy" and di.title == "Analyst" and di.salary == 99
  expect Plan.of(sample_company(), [fill]).openings(sample_company()).is_empty()
  expect clashes([fill, :close_vacancy(CloseVacancy { vacancy: 1 })])
    == [Clash { kind: :vacancy_ended_twice, vacancy: 1 }]
  expect clashes([fill, transfer("di", "ed")]) == [Clash { kind: :moved_twice, people: ["di"] }]
}

test "a new team gathers its members under its leader" {
  team = new_team("Search", "di", ["flo", "gus"])
  expect person_after([team], "di").team == "Search"
  expect person_after([team], each("flo", "gus")).manager == "di"
}

test "a leader has one team at a time" {
  (start, end) = (new_team("Growth", "cy", []), Change.disband_team(DisbandTeam { leader: "cy" }))
  expect clashes([start]) == [Clash { kind: :already_leads_team, people: ["cy"] }]
  expect clashes([end, end]) == [Clash { kind: :leads_no_team, people: ["cy"] }]
  expect person_after([start, end], "cy").team == "Growth"
  expect person_after([end], "cy").team is none
}

test "everything that doesn't exist is reported at once" {
  expect clashes([
    transfer("zed", "bo"),
    transfer("di", "yan"),
    :open_vacancy(Opening { title: "Analyst", manager: "xi", salary: 1 }),
    :close_vacancy(CloseVacancy { vacancy: 9 }),
  ])
    == [
      Clash { kind: :unknown_person, people: ["zed"] },
      Clash { kind: :unknown_person, people: ["yan"] },
      Clash { kind: :unknown_person, people: ["xi"] },
      Clash { kind: :unknown_vacancy, vacancy: 9 },
    ]
}

test "one clash in a change doesn't hide someone else in it who doesn't exist" {
  expect clashes([transfer("zed", "yan")]).flat_map(clash => clash.people).sorted()
    == ["yan", "zed"]
}

test "transfers do just what they say, unless they'd cut someone off from the top" (
  shape: [u8; 6],
  moves: Map<Number, Number>,
) {
  today = Company { chart: generated_chart(shape) }
  var expected = today.chart.people.sorted_by(person => person.id[..])
  for person, to in moves { expected[person].manager = numbered(to) }

  transfers = moves.map((person, to) => transfer(numbered(person), numbered(to)))
  if expected.all(person => chain_above(expected, person.id).size < expected.size) {
    expect Plan.of(today, transfers).chart.people.sorted_by(person => person.id[..]) == expected
  } else {
    expect Plan.of(today, transfers) fails Clashes { .. }
  }
}

fn by_id(people: [Person]) -> List<Person> { people.sorted_by(person => person.id[..]) }

fn compare_with_plain(today: Company, changes: [Change]) {
  plain = PlainCompany { people: today.chart.people, vacancies: today.vacancies }
  expected = plain.after(changes, next_vacancy: 3) else {
    expect Plan.of(today, changes) fails Clashes { .. }
    return
  }

  planned = Plan.of(today, changes)
  expect by_id(planned.chart.people) == by_id(expected.people)
  expect planned.openings(today) == expected.vacancies.values()
}

test "a draft of any kinds of change does what the plain version says, or clashes if that does" (
  shape: [u8; 6],
  hiring: [Number; 2],
  ideas: Ideas,
) {
  compare_with_plain(generated_company(shape, hiring), changes_for(ideas))
}

// p7 is the one person whom a drawn draft can name, and who isn't in the company.
test "the unknown people that are reported are just those that a draft names" (
  shape: [u8; 6],
  hiring: [Number; 2],
  ideas: Ideas,
) {
  (today, draft) = (generated_company(shape, hiring), changes_for(ideas))
  unknown = clashes_in(today, draft).filter(clash => clash.kind == :unknown_person)
  expect unknown.flat_map(clash => clash.people)
    == List.filled(json.encode(draft).count(`"p7"`), numbered(7))
}

// Drawn changes seldom meet on one person or vacancy, so these all do.
test "so does every draft of three changes that compete" {
  competing: List<Idea> = [
    :transfer(1, 3),
    :transfer(3, 2),
    :replace_top(1),
    :open_vacancy(1),
    :fill_vacancy(1, 1),
    :fill_vacancy(1, 3),
    :fill_vacancy(2, 1),
    :close_vacancy(1),
    :new_team(1, [2]),
    :new_team(3, [1]),
    :disband_team(1),
    :disband_team(3),
  ]
  today = generated_company([0, 0, 1, 1, 2, 4], [2, 3])
  compare_with_plain(today, changes_for([each(competing), each(competing), each(competing)]))
}
