// Watches a series of requests for the harms that must never happen. It only goes by who was told
// that they'd succeeded, and by what then happened to people. So it shares no rule on approvals
// with the server, or with the plain version.
import ./plain { PlainCompany }
import ./plain_service { InRound, PlainService, Request }
import ./records { Person }
import ./samples { chain_above }

data Approval { draft: InRound, approver: Text, given_by: Text, step: Int }

pub type Witness {
  step: Int = 0,
  approvals: List<Approval> = [],         // in order
  last_increase: Map<Text, Int> = Map(),  // by person
}

pub fn Witness.new() -> Witness { Witness {} }

// `request` has succeeded, and has taken the company from `before` to the one in `now`.
pub fn Witness.see(
  edit self,
  caller: Str,
  request: Request,
  before: PlainCompany,
  now: PlainService,
) {
  @step += 1
  match request {
    :on_draft(id, :approve(round)) =>
      @see(caller, :on_draft(id, :approve_for(caller, round)), before, now)
    :on_draft(id, :approve_for(approver, round)) => @approvals.push(Approval {
      draft: InRound { id, round },
      approver,
      given_by: caller,
      step: @step,
    })
    :set_salary(id, salary) => if salary > record_of(before, id).salary {
      @last_increase[id] = @step
    }
    :on_draft(id, :apply(round)) => @see(caller, :apply_set([InRound { id, round }]), before, now)
    :apply_set(listed) => for draft in listed {
      for (id, _) in now.drafts[draft.id].changes.flat_map(change => before.moves(change)) {
        @check_move(draft, before, record_of(now.company, id))
      }
    }
    else => {}
  }
}

fn Witness.check_move(self, draft: InRound, before: PlainCompany, after: Person) {
  was = record_of(before, after.id)

  // The top is only moved on their own word.
  if was.manager is none { expect @giver(draft, was.id) == was.id }

  // Nobody's pay is lowered on an approval from before it was last increased.
  if after.salary < was.salary and @last_increase.get(was.id) is some(increase) {
    expect @approvals.all(given => given.draft != draft or given.step > increase)
  }

  // Nobody's pay changes on one person's word, unless the move is for the top to approve.
  if after.salary != was.salary and after.manager is some(manager) {
    above_new_place = chain_above(before.people, manager) + [manager]
    above_both = chain_above(before.people, was.id).filter(leader => above_new_place.has(leader))
    if above_both is [lowest, next, ..] { expect @giver(draft, lowest) != @giver(draft, next) }
  }
}

fn Witness.giver(self, draft: InRound, approver: Str) -> Text {
  first = @approvals.first_where(given => given.draft == draft and given.approver == approver)
    else panic("a draft was applied without an approval that it needs")
  first.given_by
}

fn record_of(company: PlainCompany, id: Str) -> Person {
  company.people.first_where(person => person.id == id) else panic("they work here")
}
