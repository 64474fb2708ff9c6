// The routes that compare the company today with the one that a draft, or a set, would leave.
import error
import format { Flat }
import json { Json }
import server/db { Tx }
import server/http
import server/row_ids { Id }
import server/verbs { Verbs }
import ./access { Bearer, Drafts, Planner }
import ./approvers { Requirement }
import ./changes { Change }
import ./chart { Company }
import ./company
import ./draft
import ./figures { Figures }
import ./joint { DraftIds }
import ./plan { Clash, Plan }
import ./records { PersonId }
import ./refusals { Refusal }

pub fn add_reads(edit router: http.Router<Bearer>) {
  router.query("GET /drafts/:id/preview", preview_draft)
  router.query("GET /joint/preview", preview_set)
}

data Comparison { id: PersonId, name: Text, before: Figures, after: Figures }

// A requirement, as the API has it. A change of pay has a field that's named for its direction.
data Approval { change: Int, person: PersonId?, approver: PersonId, raise: Bool?, cut: Bool? }

fn Approval.of(needed: Requirement) -> Approval {
  claim result.change == needed.change
    and result.person == needed.person
    and result.approver == needed.approver
  claim (result.raise == true) == (needed.pay is some(pay) and pay.direction is :raise)
  claim (result.cut == true) == (needed.pay is some(pay) and pay.direction is :cut)

  direction = needed.pay?.direction
  Approval {
    change: needed.change,
    person: needed.person,
    approver: needed.approver,
    raise: if direction == :raise { true } else { none },
    cut: if direction == :cut { true } else { none },
  }
}

// The changes mustn't clash.
fn approvals_for(today: Company, changes: [Change]) -> List<Approval> {
  requirements = approvers.required(today, changes) else panic("a plan names only what exists")
  requirements.map(needed => Approval.of(needed))
}

// A draft that has clashes has no result to show, and nothing to approve yet.
data Preview is Json {
  clashes: List<Clash> = [],
  approvals: List<Approval> = [],
  leaders: List<Comparison> = [],
}

data Filter is http.Query { changed_only: Bool = false }

fn preview_draft(caller: Planner, edit tx: Tx, id: Id<Drafts>, filter: Filter) -> Preview {
  found = draft.find(caller, edit tx, id)
  if found.review.status == :applied { fail Refusal.already_applied.error() }

  today = company.load(edit tx)
  planned = Plan.of(today, found.changes.value) catch clashes {
    return Preview { clashes: clashes.list }
  }

  approvals = approvals_for(today, found.changes.value)
  Preview { approvals, leaders: compare(today, planned, filter.changed_only) }
}

data JointClash { clash: Flat<Clash>, drafts: List<Id<Drafts>> }
data JointApproval { draft: Id<Drafts>, needed: Flat<Approval> }

data JointPreview is Json {
  clashes: List<JointClash> = [],
  approvals: List<JointApproval> = [],
  leaders: List<Comparison> = [],
}

data JointQuery is http.Query { drafts: Text, changed_only: Bool = false }

fn preview_set(caller: Planner, edit tx: Tx, query: JointQuery) -> JointPreview {
  listed = query.drafts.split(',')
    .map(id => error.check_field("drafts", id.to_int(), "must be ids, with commas between them"))
  set = joint.find(caller, edit tx, DraftIds(listed))
  set.check(member => if member.review.status == :applied { fail Refusal.already_applied })

  today = company.load(edit tx)
  planned = Plan.of(today, set.changes()) catch found {
    parties = set.parties(found.list)
    clashes = List.filled_by(parties.size, at => JointClash {
      clash: Flat(found.list[at]),
      drafts: parties[at],
    })

    return JointPreview { clashes }
  }

  approvals = set.drafts.flat_map(member => {
    approvals_for(today, member.changes.value)
      .map(needed => JointApproval { draft: member.id, needed: Flat(needed) })
  })

  JointPreview { approvals, leaders: compare(today, planned, query.changed_only) }
}

// Has everyone who is a leader either before or after, from the new top down.
fn compare(today: Company, planned: Plan, changed_only: Bool) -> List<Comparison> {
  figures_today = figures.of(today.chart, today.vacancies.values())
  var leaders = List<Comparison>()
  for place, after in figures.of(planned.chart, planned.openings(today)) {
    person = planned.chart.people[place]
    before = figures_today[today.chart.place_of(person.id) else panic("a draft adds nobody")]
    if changed_only and before == after { continue }
    if before.leads_anything() or after.leads_anything() {
      leaders.push(Comparison { id: person.id, name: person.name, before, after })
    }
  }

  leaders
}
