// What keeps a draft from taking a step, whoever asks. bars.stet has what depends on the caller.
import error

pub table Refusal   | message: Literal {
  already_applied   | "the draft has been applied"
  already_submitted | "the draft has been submitted already"
  not_submitted     | "the draft isn't waiting for a decision"
  empty_draft       | "the draft has no changes"
  clash             | "the draft has clashes, which its preview lists"
  too_many_waiting  | "your submitted drafts can hold at most 20,000 changes in all"
  old_round         | "the draft is in another round of approvals, so look at it again"
  not_approved      | "the draft doesn't have all its approvals"
  approvers_changed | "the draft's approvers have changed, so it has to be approved again"
}

pub fn Refusal.error(self) -> error.Error { error.conflict("{@message}", code: "{self}") }
