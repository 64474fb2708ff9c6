import ./samples { Number, chain_above, generated_chart, numbered }

test "the figures match a count along everyone's chain" (shape: [u8; 6], hiring: List<Number>) {
  company = generated_chart(shape)
  people = company.people
  openings =
    hiring.map(number => Opening { title: "Analyst", manager: numbered(number), salary: 2.5 })
  for place, figures in of(company, openings) {
    id = people[place].id
    beneath = people.filter(person => chain_above(people, person.id).has(id))
    distances = people.filter_map(person => chain_above(people, person.id).find(id))
    vacancies = openings.count(
      opening => opening.manager == id or chain_above(people, opening.manager).has(id)
    )
    expect figures == Figures {
      direct_reports: people.count(person => person.manager == id),
      headcount: beneath.size,
      payroll: beneath.sum(person => person.salary),
      layers: if distances.max() is some(longest) { longest + 1 } else { 0 },
      vacancies,
      vacancy_payroll: Money.units(250 * vacancies),
    }
  }
}
