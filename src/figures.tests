import ./plain { PlainCompany }
import ./samples { Number, generated_chart, numbered }

test "the figures match a count along everyone's chain" (shape: [u8; 6], hiring: List<Number>) {
  company = generated_chart(shape)
  var vacancies = Map<Int, Opening>()
  for id, number in hiring {
    vacancies[id] = Opening { title: "Analyst", manager: numbered(number), salary: 2.5 }
  }

  plain = PlainCompany { people: company.people, vacancies }
  expect of(company, vacancies.values()) == company.people.map(person => plain.figures(person.id))
}
