// Companies for the tests of the modules that use no database.
import ./changes { Change, CloseVacancy, DisbandTeam, FillVacancy, MakeTop, NewTeam, Transfer }
import ./chart { Chart, Company }
import ./records { Money, Opening, Person, PersonId, Salary }

pub fn employee(id: PersonId, manager: PersonId?, salary: Salary = 1) -> Person {
  Person { id, name: "Someone", title: "Engineer", salary, manager }
}

// ada leads bo and cy. bo leads di and ed, ed leads flo, and cy leads gus.
fn sample_chart() -> Chart {
  Chart.of([
    employee("ada", none, 640),
    employee("bo", "ada", 320),
    Person { ..employee("cy", "ada", 160), team: "Sales" },
    employee("di", "bo", 80),
    employee("ed", "bo", 40),
    employee("flo", "ed", 20),
    employee("gus", "cy", 10),
  ])
}

pub fn sample_company() -> Company {
  opening = Opening { title: "Analyst", manager: "cy", salary: 99 }
  Company { chart: sample_chart(), vacancies: Map.of_pairs([(1, opening)]) }
}

pub fn transfer(person: PersonId, to: PersonId) -> Change { :transfer(Transfer { person, to }) }

// Generated companies are small, so that generated changes often meet.
pub type Number = Int where 0 <= it <= 6

pub fn numbered(number: Int) -> PersonId { "p{number}" }

// Any tree of the people p0 to p6, who are each paid a different power of two.
pub fn generated_chart(shape: [u8; 6]) -> Chart {
  var people: List<Person> = [employee(numbered(0), none)]
  for index, choice in shape {
    manager = numbered(Int(choice) % (index + 1))
    people.push(employee(numbered(index + 1), manager, Money.units(200 << index)))
  }

  Chart.of(people)
}

// The managers above someone, nearest first, from the records alone. A loop is cut off.
pub fn chain_above(people: [Person], id: Str) -> List<Text> {
  var chain = List<Text>(), current: Text = id
  while chain.size <= people.size {
    person = people.first_where(each => each.id == current) else break
    current = person.manager else break
    chain.push(current)
  }

  chain
}

// A generated company whose people p1 and p2 lead teams, with the vacancies 1 and 2.
pub fn generated_company(shape: [u8; 6], hiring: [Number; 2]) -> Company {
  people = generated_chart(shape).people.map(person => {
    Person { ..person, team: if person.id == "p1" or person.id == "p2" { "Old" } else { none } }
  })

  var vacancies = Map<Int, Opening>()
  for index, manager in hiring {
    salary = Money.units(1 + index)
    vacancies[1 + index] = Opening { title: "Post {index}", manager: numbered(manager), salary }
  }

  Company { chart: Chart.of(people), vacancies }
}

// p7 and vacancy 3 aren't in a generated company.
pub type AnyNumber = Int where 0 <= it <= 7
pub type AnyVacancy = Int where 1 <= it <= 3
pub type Members = List<AnyNumber> where it.size <= 2

// What a test draws in place of a Change, whose own ids would hardly ever name anyone.
pub type Idea =
  | transfer(person: AnyNumber, to: AnyNumber)
  | make_top(AnyNumber)
  | replace_top(AnyNumber)  // A new top, with p0 moved under them.
  | open_vacancy(manager: AnyNumber)
  | fill_vacancy(AnyVacancy, person: AnyNumber)
  | close_vacancy(AnyVacancy)
  | new_team(leader: AnyNumber, Members)
  | disband_team(leader: AnyNumber)

// A longer draft would nearly always clash.
pub type Ideas = List<Idea> where it.size <= 4

pub fn changes_for(ideas: [Idea]) -> List<Change> { ideas.flat_map(idea => idea.changes()) }

fn Idea.changes(self) -> List<Change> {
  match self {
    :transfer(person, to) => [transfer(numbered(person), numbered(to))]
    :make_top(person) => [:make_top(MakeTop { person: numbered(person) })]
    :replace_top(person) => changes_for([:make_top(person), :transfer(0, person)])
    :open_vacancy(manager) => [
      :open_vacancy(Opening { title: "New post", manager: numbered(manager), salary: 0.04 }),
    ]
    :fill_vacancy(vacancy, person) => [
      :fill_vacancy(FillVacancy { vacancy, person: numbered(person) }),
    ]
    :close_vacancy(vacancy) => [:close_vacancy(CloseVacancy { vacancy })]
    :new_team(leader, members) => [
      :new_team(NewTeam {
        name: "New",
        leader: numbered(leader),
        members: members.map(member => numbered(member)),
      }),
    ]
    :disband_team(leader) => [:disband_team(DisbandTeam { leader: numbered(leader) })]
  }
}
