// The route that compares the company today with the one that a draft would leave.
import json { Json }
import server/db { Tx }
import server/http
import server/row_ids { Id }
import server/verbs { Verbs }
import ./access { Bearer, Drafts, Planner }
import ./approvers { Requirement }
import ./chart { Company }
import ./company
import ./draft
import ./figures { Figures }
import ./plan { Clash, Plan }
import ./records { PersonId }

pub fn add_routes(edit router: http.Router<Bearer>) {
  router.query("GET /drafts/:id/preview", preview_draft)
}

data Comparison { id: PersonId, name: Text, before: Figures, after: Figures }

// A draft that has clashes has no result to show, and nothing to approve yet.
data Preview is Json {
  clashes: List<Clash> = [],
  approvals: List<Requirement> = [],
  leaders: List<Comparison> = [],
}

data Filter is http.Query { changed_only: Bool = false }

fn preview_draft(caller: Planner, edit tx: Tx, id: Id<Drafts>, filter: Filter) -> Preview {
  found = draft.find(caller, edit tx, id)
  if found.review.status == :applied { fail draft.error_for(:already_applied) }

  today = company.load(edit tx)
  planned = Plan.of(today, found.changes.value) catch clashes {
    return Preview { clashes: clashes.list }
  }

  approvals =
    approvers.required(today, found.changes.value) else panic("a plan names only what exists")

  var leaders = compare(today, planned)
  if filter.changed_only { leaders.retain(leader => leader.before != leader.after) }
  Preview { approvals, leaders }
}

// Has everyone who is a leader either before or after, from the new top down.
fn compare(today: Company, planned: Plan) -> List<Comparison> {
  figures_today = figures.of(today.chart, today.vacancies.values())
  var leaders = List<Comparison>()
  for place, after in figures.of(planned.chart, planned.openings(today)) {
    person = planned.chart.people[place]
    before = figures_today[today.chart.place_of(person.id) else panic("a draft adds nobody")]
    if before.leads_anything() or after.leads_anything() {
      leaders.push(Comparison { id: person.id, name: person.name, before, after })
    }
  }

  leaders
}
