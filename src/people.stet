// The routes for the people in the company.
import error
import format
import json { Json }
import sql { Row }
import server/db { Page, Tx }
import server/http { Created }
import server/owned
import server/verbs { Verbs }
import ./access { Bearer, Employee, Personnel }
import ./bodies
import ./company
import ./records { Name, Opening, Person, PersonId, Salary }
import ./sending_back

pub fn add_reads(edit router: http.Router<Bearer>) {
  router.query("GET /people", list_people)
  router.query("GET /people/:id", show_person)
}

pub fn add_writes(edit router: http.Router<Bearer>) {
  router.change("PATCH /people/:id", change_details)
  router.change("DELETE /people/:id", record_departure)
  router.change("POST /vacancies/:id/hire", hire_into_vacancy)
  router.with(http.Options { max_body: bodies.max_hires }, group => {
    group.change("POST /people", hire)
  })
}

// What anyone in the company may know about a person.
data Listing is Row { id: PersonId, name: Text, title: Text, manager: PersonId?, team: Text? }
Listing is Json { writes_null = true }

data Filter is http.Query { manager: PersonId? = none }

fn list_people(
  _: Employee,
  edit tx: Tx,
  filter: Filter,
  paging: owned.Wanted<1000>,
) -> Page<Listing> {
  var rows = access.people()
  if filter.manager is some(manager) { rows = rows.where("manager = {manager}") }
  tx.page<Listing>(rows, "id", paging.page())
}

data Profile is Json { listing: format.Flat<Listing>, salary: Salary?, deputy: PersonId? }

fn show_person(caller: Employee, edit tx: Tx, id: PersonId) -> Profile {
  Profile {
    listing: format.Flat(error.found(tx.find<Listing>(access.people(), id))),
    salary: tx.one<Salary>("select salary from {access.salaries(caller)} where id = {id}"),
    deputy: tx.one<PersonId>("select deputy from {access.arrangements()} where manager = {id}"),
  }
}

data Hires is Json { people: List<Person> }
data Hired is Json { hired: Int }

fn hire(staff: Personnel, edit tx: Tx, new: Hires) -> Created<Hired> {
  company.hire(staff, edit tx, new.people)
  Created(Hired { hired: new.people.size })
}

data Recruit is Json { id: PersonId, name: Name }

fn hire_into_vacancy(staff: Personnel, edit tx: Tx, id: Int, recruit: Recruit) -> Created<Hired> {
  sending_back.around_company_change(staff, edit tx, same => {
    Opening { title, manager, salary } = error.found(
      same.execute_one<Opening>(
        "delete from {access.vacancies_for_staff(staff)} where id = {id} returning *"
      )
    )
    company.hire(staff, edit same, [
      Person { id: recruit.id, name: recruit.name, title, salary, manager },
    ])
  })

  Created(Hired { hired: 1 })
}

fn record_departure(staff: Personnel, edit tx: Tx, id: PersonId) {
  sending_back.around_company_change(staff, edit tx, same => company.remove(staff, edit same, id))
}

// A reporting line isn't here, since only a draft changes one.
data Details is Json, Row { name: Name, title: Name, salary: Salary }
data Editable is Row { id: PersonId, details: Details }

fn change_details(staff: Personnel, edit tx: Tx, id: PersonId, patch: http.Patch<Details>) {
  rows = access.people_for_staff(staff)
  before = error.found(tx.find<Editable>(rows, id))
  after = Editable { id, details: patch.applied_to(before.details) }
  if after.details.salary == before.details.salary { return tx.save(rows, before, after) }
  is_increase = after.details.salary > before.details.salary
  sending_back.around_salary_change(
    staff,
    edit tx,
    id,
    is_increase,
    same => same.save(rows, before, after),
  )
}
