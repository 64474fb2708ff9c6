// The routes for the people in the company.
import json { Json }
import sql { Row }
import server/db { Page }
import server/http { SignedIn }
import server/owned
import server/verbs { Verbs }
import ./access
import ./records { PersonId }

pub fn add_routes(edit router: http.Router<Text>) { router.read("GET /people", list_people) }

// What anyone in the company may know about a person.
data Listing is Row { id: PersonId, name: Text, title: Text, manager: PersonId?, team: Text? }
Listing is Json { writes_null = true }

data Filter is http.Query { manager: PersonId? = none }

fn list_people(_: SignedIn<Text>, filter: Filter, paging: owned.Wanted<1000>) -> Page<Listing> {
  var rows = access.people()
  if filter.manager is some(manager) { rows = rows.where("manager = {manager}") }
  db.page<Listing>(rows, "id", paging.page())
}
