// The routes that show what's under each leader today.
import format
import json { Json }
import sql { Row }
import server/db { Page, Tx }
import server/http
import server/owned
import server/verbs { Verbs }
import ./access { Bearer, Planner }
import ./company
import ./figures { Figures }
import ./records { PersonId, Salary }

pub fn add_reads(edit router: http.Router<Bearer>) {
  router.query("GET /leaders", list_leaders)
  router.query("GET /vacancies", list_vacancies)
}

data Leader { id: PersonId, name: Text, figures: format.Flat<Figures> }
data Leaders is Json { leaders: List<Leader> }

fn list_leaders(_: Planner, edit tx: Tx) -> Leaders {
  today = company.load(edit tx)
  var leaders = List<Leader>()
  for place, under in figures.of(today.chart, today.vacancies.values()) {
    person = today.chart.people[place]
    if under.leads_anything() {
      leaders.push(Leader { id: person.id, name: person.name, figures: format.Flat(under) })
    }
  }

  Leaders { leaders }
}

data Vacancy is Json, Row { id: Int, title: Text, manager: PersonId, salary: Salary }

fn list_vacancies(_: Planner, edit tx: Tx, paging: owned.Wanted<1000>) -> Page<Vacancy> {
  tx.page<Vacancy>(access.vacancies(), "id", paging.page())
}
