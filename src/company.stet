// Reads and writes the company as it stands today.
import error
import server/db { Tx }
import server/http { Staff }
import ./access
import ./chart { Chart }
import ./records { Person }

// A request may hold the whole company in memory.
const max_people = 100_000

pub fn load_chart(edit tx: Tx) -> Chart {
  people = tx.all<Person>(
    "select id, name, title, salary, manager, team from {access.people()} order by id"
  )
  Chart.of(people) catch flaw { panic("the saved people aren't one tree: {flaw.kind}") }
}

// Adds all of `hired`, or nobody. They may report to each other.
pub fn hire(staff: Staff<Text>, edit tx: Tx, hired: [Person]) {
  ids = hired.map(person => person.id)
  if access.used_id(staff, edit tx, ids) is some(id) {
    fail about(id, error.conflict("that id has been used before", code: "id_taken"))
  }

  everyone = load_chart(edit tx).people + hired
  if everyone.size > max_people {
    fail error.conflict("the company can have at most {max_people} people", code: "too_many_people")
  }

  _ = Chart.of(everyone) catch flaw {
    culprit = flaw.people.last() else panic("a flaw names someone")
    fail about(
      culprit,
      error.conflict("needs one chain of managers to the top", code: "{flaw.kind}"),
    )
  }

  _ = tx.insert_all(access.people_for_staff(staff), hired)
}

fn about(id: Str, take refusal: error.Error) -> error.Error { error.with_field(refusal, id) }
