// Companies for the tests of the modules that use no database.
import ./changes { Change, Transfer }
import ./chart { Chart, Company }
import ./records { Money, Opening, Person, PersonId, Salary }

pub fn employee(id: PersonId, manager: PersonId?, salary: Salary = 1) -> Person {
  Person { id, name: "Someone", title: "Engineer", salary, manager }
}

// ada leads bo and cy. bo leads di and ed, ed leads flo, and cy leads gus.
fn sample_chart() -> Chart {
  Chart.of([
    employee("ada", none, 640),
    employee("bo", "ada", 320),
    Person { ..employee("cy", "ada", 160), team: "Sales" },
    employee("di", "bo", 80),
    employee("ed", "bo", 40),
    employee("flo", "ed", 20),
    employee("gus", "cy", 10),
  ])
}

pub fn sample_company() -> Company {
  opening = Opening { title: "Analyst", manager: "cy", salary: 99 }
  Company { chart: sample_chart(), vacancies: Map.of_pairs([(1, opening)]) }
}

pub fn transfer(person: PersonId, to: PersonId) -> Change { :transfer(Transfer { person, to }) }

// Generated companies are small, so that generated changes often meet.
pub type Number = Int where 0 <= it <= 6

pub fn numbered(number: Int) -> PersonId { "p{number}" }

// Any tree of the people p0 to p6, who are each paid a different power of two.
pub fn generated_chart(shape: [u8; 6]) -> Chart {
  var people: List<Person> = [employee(numbered(0), none)]
  for index, choice in shape {
    manager = numbered(Int(choice) % (index + 1))
    people.push(employee(numbered(index + 1), manager, Money.units(200 << index)))
  }

  Chart.of(people)
}

// The managers above someone, nearest first, from the records alone. A loop is cut off.
pub fn chain_above(people: [Person], id: Str) -> List<Text> {
  var chain = List<Text>(), current: Text = id
  while chain.size <= people.size {
    person = people.first_where(each => each.id == current) else break
    current = person.manager else break
    chain.push(current)
  }

  chain
}
