// How far a draft has got with its approvals.
import json { Json }
import sql { Row }
import ./bars { Bar }
import ./pay { PayColumns }
import ./refusals { Refusal }

pub type Status =
  | editing
  | pending
  | approved
  | rejected
  | outdated  // Someone or something that it names has gone.
  | applied

pub Status is Json
pub Status is Row

// Who has to approve what. A draft goes back for approval whenever this changes.
pub data Required is Row {
  approvers: List<Text> = [],  // one for each thing to approve, in the draft's order
  pay: PayColumns = PayColumns(),
  moved_top: Text? = none,  // the person at the top, if the draft moves them
}

pub type Review {
  pub readonly status: Status = :editing,

  // Each request for approvals is a new round. A decision names the round that its maker saw.
  pub readonly round: Int = 0,
  pub readonly required: Required = Required {},
  pub readonly approved_by: Set<Text> = Set(),

  // For each of those who didn't approve in person, the deputy who did it for them.
  pub readonly by_deputy: json.AsText<Map<Text, Text>> = json.AsText(Map<Text, Text>()),

  // The people whom it moves, and who have been reassigned since it was submitted, or have had
  // their salary increased above what it would pay them.
  pub readonly overtaken: Set<Text> = Set(),
}
  claim if @status is :approved | :applied {
    @required.approvers.size > 0 and @required.approvers.all(approver => @approved_by.has(approver))
  }

  // A deputy is only shown for as long as their approval stands.
  claim @by_deputy.value.all((approver, _) => @approved_by.has(approver))
  claim bars.broken_by(@required, @by_deputy.value) is none

pub Review is Row

pub fn Review.new() -> Review { Review {} }

pub fn Review.is_submitted(self) -> Bool { @status is :pending | :approved }

// Takes the draft back for its author to edit.
pub fn Review.reopen(edit self) {
  claim fails == (old @status == :applied)
  claim if succeeds { @status == :editing and @approved_by.is_empty() }

  if @status == :applied { fail Refusal.already_applied }
  self = Review { round: @round }
}

// Each change to the company looks at every change that's waiting, so an author can't pile them up.
const max_waiting_changes = 20_000

// `waiting` is how many changes its author's submitted drafts would hold, with this one.
pub fn Review.submit(edit self, required: Required, waiting: Int) {
  claim succeeds
    == (old @status is :editing | :rejected | :outdated
      and required.approvers.size > 0
      and waiting <= 20_000)
  claim if fails { identical(self, old self) }
  claim if succeeds { @is_new_round(old self, required) and @overtaken.is_empty() }

  @check_can_submit()
  if required.approvers.is_empty() { fail Refusal.empty_draft }
  if waiting > max_waiting_changes { fail Refusal.too_many_waiting }
  @start_round(required, overtaken: Set())
}

// `given_by` is the approver or their deputy. Whichever of them comes first stands.
// `own_approvers` is those who have to approve a deputy's own move, raise or cut.
pub fn Review.approve(edit self, approver: Str, round: Int, given_by: Str, own_approvers: [Text]) {
  claim succeeds
    == ((old self).is_submitted()
      and round == old @round
      and (old @required).approvers.has(approver)
      and (given_by == approver or (old self).bar_on(given_by, approver, own_approvers) is none))
  claim if succeeds and given_by != approver { not own_approvers.has(approver) }
  claim @required == old @required and @round == old @round
  claim every other: Text {
    @approved_by.has(other) == ((old @approved_by).has(other) or (succeeds and other == approver))
  }

  // A deputy is recorded just when theirs is that approver's first approval.
  claim every other: Text {
    @by_deputy.value.get(other)
      == if succeeds
          and other == approver
          and given_by != approver
          and not (old @approved_by).has(approver) {
            some(given_by)
          } else {
            (old @by_deputy).value.get(other)
          }
  }

  claim if (old @approved_by).has(approver) { identical(self, old self) }

  @check_asks(approver, round)
  if given_by != approver and @bar_on(given_by, approver, own_approvers) is some(bar) { fail bar }
  if @approved_by.has(approver) { return }
  @approved_by.add(approver)
  if given_by != approver { @by_deputy.value[approver] = given_by }
  if @required.approvers.all(each => @approved_by.has(each)) { @status = :approved }
}

fn Review.bar_on(self, deputy: Str, approver: Str, own_approvers: [Text]) -> Bar? {
  bars.on_deputy(@required, @by_deputy.value, deputy, approver, own_approvers)
}

pub fn Review.reject(edit self, round: Int) {
  claim if succeeds { (old self).is_submitted() and @status == :rejected }

  @check_open(round)
  self = Review { status: :rejected, round: @round, required: @required }
}

// Follows a change to the company. `required` is none if the draft names something that has gone.
// `overtaken` is the people for whom that change overtakes the draft.
pub fn Review.follow(edit self, required: Required?, overtaken: Set<Text> = Set()) {
  claim if not (old self).is_submitted()
      or (required == some(old @required) and overtaken.is_empty()) {
    identical(self, old self)
  } else if required is some(changed) {
    @is_new_round(old self, changed) and every id: Text {
      @overtaken.has(id) == ((old @overtaken).has(id) or overtaken.has(id))
    }
  } else {
    @status == :outdated
  }

  if not @is_submitted() { return }
  match required {
    some(now) => if now != @required or not overtaken.is_empty() {
      @start_round(now, @overtaken.union(overtaken))
    }
    none => self = Review { status: :outdated, round: @round, required: @required }
  }
}

// Like `follow`, for an upgrade. An older build may not have saved what the bars on deputies need,
// so a draft that breaks none of those, and is asked for nothing new, keeps its round and
// approvals.
pub fn Review.carry_over(edit self, required: Required?) {
  claim if not (old self).is_submitted() { identical(self, old self) }
  claim if (old self).is_submitted() and required is some(now) {
    was = old @required
    if now.approvers == was.approvers
        and now.pay.raises == was.pay.raises
        and now.pay.cuts == was.pay.cuts
        and bars.broken_by(now, (old @by_deputy).value) is none {
      @required == now
        and @round == old @round
        and @status == old @status
        and @approved_by == old @approved_by
        and @by_deputy == old @by_deputy
    } else {
      @is_new_round(old self, now)
    }
  }

  if @is_submitted()
      and required is some(now)
      and now.approvers == @required.approvers
      and now.pay.has_same_changes(@required.pay)
      and bars.broken_by(now, @by_deputy.value) is none {
    @required = now
  } else {
    @follow(required)
  }
}

// `required` is who has to approve the draft in the company as it is now.
pub fn Review.apply(edit self, round: Int, required: Required) {
  claim succeeds == (old @status == :approved and round == old @round and required == old @required)
  claim if succeeds { @status == :applied }
  claim identical(@by_deputy, old @by_deputy)
  claim if succeeds {
    every approver in required.approvers { (old @approved_by).has(approver) }
  }

  @check_approved(round)
  if required != @required { fail Refusal.approvers_changed }
  @status = :applied
}

pub spec fn Review.is_approved_in_person(self, approver: Text) -> Bool {
  @approved_by.has(approver) and not @by_deputy.value.has(approver)
}

// Whether both managers' approvals stand, and came from different people.
pub spec fn Review.is_agreed_by_two(self, first: Text, second: Text) -> Bool {
  @approved_by.has(first)
    and @approved_by.has(second)
    and (@by_deputy.value.get(first) else first) != (@by_deputy.value.get(second) else second)
}

spec fn Review.is_new_round(self, earlier: Review, required: Required) -> Bool {
  @status == :pending
    and @round == earlier.round + 1
    and @required == required
    and @approved_by.is_empty()
}

fn Review.start_round(edit self, required: Required, overtaken: Set<Text>) {
  self = Review { status: :pending, round: @round + 1, required, overtaken }
}

pub fn Review.check_can_submit(self) {
  if @status == :applied { fail Refusal.already_applied }
  if @is_submitted() { fail Refusal.already_submitted }
}

pub fn Review.check_open(self, round: Int) {
  if @status == :applied { fail Refusal.already_applied }
  if not @is_submitted() { fail Refusal.not_submitted }
  if round != @round { fail Refusal.old_round }
}

pub fn Review.check_asks(self, approver: Str, round: Int) {
  @check_open(round)
  if not @required.approvers.has(approver) { fail Bar.not_asked }
}

pub fn Review.check_approved(self, round: Int) {
  @check_open(round)
  if @status != :approved { fail Refusal.not_approved }
}
