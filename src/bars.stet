// What bars a caller from giving an approval.
import error
import ./review { Required }

pub table Bar      | message: Literal {
  not_asked        | "the draft doesn't need your approval"
  not_their_deputy | "the draft doesn't need your approval"
  own_move         | "a deputy can't approve their own move"
  moved_top        | "that approval has to come from someone other than you"
  both_of_pair     | "that approval has to come from someone other than you"
}

pub fn Bar.error(self) -> error.Error { error.forbidden("{@message}", code: "not_an_approver") }

// Returns the first thing that bars `deputy` from approving for `approver`. `by_deputy` is the
// approvals that deputies have given so far, and `own_approvers` is those who have to approve this
// deputy's own move, raise or cut.
pub fn on_deputy(
  required: Required,
  by_deputy: Map<Text, Text>,
  deputy: Str,
  approver: Str,
  own_approvers: [Text],
) -> Bar? {
  if own_approvers.has(approver) { return :own_move }
  var proposed = copy by_deputy
  proposed[approver] = deputy
  broken_by(required, proposed)
}

// Returns a bar that these deputies would break by giving these managers' approvals. These are the
// bars that a draft's row has the facts for, so they're also checked whenever one is read.
pub fn broken_by(required: Required, by_deputy: Map<Text, Text>) -> Bar? {
  if required.moved_top is some(top) and by_deputy.has(top) { return :moved_top }

  // A change of pay takes two people. So nobody stands in for both of its pair, and neither of the
  // pair stands in for the other.
  are_apart = required.pay.pairs.value.all((lower, higher) => {
    (for_lower, for_higher) = (by_deputy.get(lower), by_deputy.get(higher))
    for_lower != higher and for_higher != lower and (for_lower is none or for_lower != for_higher)
  })

  if are_apart { none } else { :both_of_pair }
}
