fn asking(approvers: List<Text>) -> Required { Required { approvers } }

fn approved_review() -> Review {
  var review = Review()
  review.submit(asking(["bo", "cy", "bo"]), waiting: 3)
  review.approve("bo", 1, given_by: "bo", own_approvers: [])
  review.approve("bo", 1, given_by: "bo", own_approvers: [])
  expect review.status == :pending
  review.approve("cy", 1, given_by: "cy", own_approvers: [])
  expect review.status == :approved
  review
}

test "an applied draft is final" {
  var review = approved_review()
  review.apply(1, asking(["bo", "cy", "bo"]))
  expect review.apply(1, asking(["bo", "cy", "bo"])) fails :already_applied
  expect review.reopen() fails :already_applied
  expect review.reject(1) fails :already_applied
  review.follow(none)
  expect review.status == :applied
}

test "it goes back if a move passes to another approver, even one who has approved already" {
  var review = approved_review()
  expect review.apply(1, asking(["bo", "cy", "cy"])) fails :approvers_changed
  review.follow(asking(["bo", "cy", "cy"]))
  expect review.status == :pending and review.approved_by.is_empty()
  expect review.approve("bo", 1, given_by: "bo", own_approvers: []) fails :old_round
}

test "approvals don't return when the old approvers do" {
  var review = approved_review()
  review.follow(asking(["ada", "cy", "bo"]))
  review.follow(asking(["bo", "cy", "bo"]))
  expect review.apply(3, asking(["bo", "cy", "bo"])) fails :not_approved
}

test "a draft with nothing to approve can't be submitted" {
  var review = Review()
  expect review.submit(asking([]), waiting: 0) fails :empty_draft
}
