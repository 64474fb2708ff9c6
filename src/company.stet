// Reads and writes the company as it stands today.
import error
import sql { Row }
import server/db { Tx }
import server/row
import ./access { Personnel }
import ./chart { Chart, Company }
import ./plan { Plan }
import ./records { Opening, Person, PersonId }

// A request may hold the whole company in memory.
const max_people = 100_000
const max_vacancies = 100_000

fn load_chart(edit tx: Tx) -> Chart {
  people = tx.all<Person>(
    "select id, name, title, salary, manager, team from {access.people()} order by id"
  )
  Chart.of(people) catch flaw { panic("the saved people aren't one tree: {flaw.kind}") }
}

data VacancyRow is Row { id: Int, opening: Opening }

pub fn load(edit tx: Tx) -> Company {
  rows = tx.all<VacancyRow>("select * from {access.vacancies()} order by id")
  Company { chart: load_chart(edit tx), vacancies: Map.of(rows, row => (row.id, row.opening)) }
}

// Adds all of `hired`, or nobody. They may report to each other.
pub fn hire(staff: Personnel, edit tx: Tx, hired: [Person]) {
  ids = hired.map(person => person.id)
  if access.used_id(staff, edit tx, ids) is some(id) {
    fail about(id, error.conflict("that id has been used before", code: "id_taken"))
  }

  everyone = load_chart(edit tx).people + hired
  if everyone.size > max_people {
    fail error.conflict("the company can have at most {max_people} people", code: "too_many_people")
  }

  after = Chart.of(everyone) catch flaw {
    culprit = flaw.people.last() else panic("a flaw names someone")
    fail about(
      culprit,
      error.conflict("needs one chain of managers to the top", code: "{flaw.kind}"),
    )
  }

  // A long list is inserted in batches, so managers have to come before their reports.
  new_ids = Set.of(ids)
  in_order = after.people.filter(person => new_ids.has(person.id))
  _ = tx.insert_all(access.people_for_staff(staff), in_order)
}

fn about(id: Str, take refusal: error.Error) -> error.Error { error.with_field(refusal, id) }

// Takes someone out of the company. A draft has to have moved whatever was under them.
pub fn remove(staff: Personnel, edit tx: Tx, id: PersonId) {
  people = access.places_for_staff(staff)
  person = error.found(tx.find<Person>(people, id))
  leads_anything = row.required(tx.one<Bool>("""
    select exists (select 1 from {people} where manager = {id})
      or exists (select 1 from {access.vacancies()} where manager = {id})
    """))
  if leads_anything or person.manager is none {
    fail error.conflict("they have reports or vacancies, or are at the top", code: "still_leads")
  }

  tx.must_change("update {people} set has_left = true, token_hash = null where id = {id}")
  tx.execute("delete from {access.arrangements_with(staff, id)}")
}

// Saves the difference between `today` and a plan that was made from it.
pub fn reorganize(staff: Personnel, edit tx: Tx, today: Company, planned: Plan) {
  if today.vacancies.size - planned.ended.size + planned.opened.size > max_vacancies {
    fail error.conflict(
      "the company can have at most {max_vacancies} vacancies",
      code: "too_many_vacancies",
    )
  }

  // The top is saved last, because the database never allows two, even for a moment.
  people = access.places_for_staff(staff)
  for after in reverse planned.chart.people {
    before = today.chart.people[today.chart.place_of(after.id) else panic("a draft adds nobody")]
    if after != before { tx.save(people, before, after) }
  }

  vacancies = access.vacancies_for_staff(staff)
  tx.execute("delete from {vacancies} where id = any({planned.ended.keys()})")
  _ = tx.insert_all(vacancies, planned.opened)
}
