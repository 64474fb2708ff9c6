// What a deputy may not approve.
import json
import server/scenarios
import /src/clients {
  admin, apply, approvals, approve, approve_for, approved, by_deputy, conflict, fill_vacancy, hire,
  in_database, is_not_an_approver, make_top, manager_of, name_deputy, new_team, open_vacancy,
  progress, race, reorganize, salary_of, sees, set_salary, submitted, transfer,
}
import /src/companies { set_up_fay_under_di }
import /src/main { with_server }

with scenarios

test "a deputy who is refused is told why" {
  with_server(() => {
    cast = set_up_fay_under_di(vacancies: [("di", 100_000), ("cy", 75_000), ("di", 80_000)])
    _ = name_deputy(cast.ada, "ada", "bo")
    _ = name_deputy(cast.cy, "cy", "bo")
    own_move = "a deputy can't approve their own move"
    someone_else = "that approval has to come from someone other than you"
    not_needed = "the draft doesn't need your approval"
    cases: List<(Text, List<Text>, Text)> = [
      ("ada", [transfer("bo", "cy")], own_move),
      ("ada", [make_top("bo"), transfer("ada", "bo")], own_move),
      ("ada", [fill_vacancy(1, "ed")], someone_else),
      ("ada", [make_top("cy"), transfer("ada", "cy")], someone_else),
      ("cy", [transfer("ed", "cy")], not_needed),
      ("di", [transfer("fay", "di")], not_needed),  // It needs di, who hasn't named bo.
    ]
    for (manager, changes, why) in cases {
      reply = approve_for(cast.bo, submitted(cast.bo, changes), manager)
      expect is_not_an_approver(reply) and reply.text_at("error") == why
    }
  })
}

// ## Their own move

test "a deputy can't approve their own move, of any kind, but the manager still can" {
  with_server(() => {
    cast = set_up_fay_under_di(vacancies: [("di", 100_000)])
    _ = name_deputy(cast.ada, "ada", "cy")
    moves: List<List<Text>> = [
      [transfer("ed", "cy"), transfer("cy", "bo")],
      [fill_vacancy(1, "cy")],
      [make_top("cy"), transfer("ada", "cy")],
      [new_team("bo", ["cy"])],
    ]
    for changes in moves {
      path = submitted(cast.cy, changes)
      expect is_not_an_approver(approve_for(cast.cy, path, "ada"))
      expect conflict(approve_for(cast.cy, path, "ada", round: 2)) == "old_round"
      expect progress(path) == `pending 1 ["ada"]`
      expect approve(cast.ada, path).text_at("status") == "approved"
    }
  })
}

test "a deputy can't approve their own raise or cut, for either of its approvers" {
  with_server(() => {
    cast = set_up_fay_under_di(vacancies: [("di", 100_000)])
    set_salary("ed", each(80_000, 120_000))
    _ = hire(admin(), "hal", "ed")
    path = submitted(cast.ed, [fill_vacancy(1, "ed")])
    for (client, manager) in [(cast.ada, "ada"), (cast.bo, "bo")] {
      expect name_deputy(client, manager, "ed").status() == 204
      expect is_not_an_approver(approve_for(cast.ed, path, manager))
    }

    expect progress(path) == `pending 1 ["ada","bo"]`
  })
}

test "a deputy can approve the rest of a draft that moves them, and going along with their manager" {
  with_server(() => {
    cast = set_up_fay_under_di()
    _ = name_deputy(cast.ada, "ada", "di")
    for changes in [
      [transfer("di", "ed"), transfer("gus", "bo")],
      [transfer("bo", "cy"), open_vacancy("bo")],
    ] {
      expect approve_for(cast.di, submitted(cast.bo, changes), "ada").status() == 200
    }
  })
}

test "an approval doesn't come to cover its deputy's own move when the company changes" {
  with_server(() => {
    cast = set_up_fay_under_di()
    _ = name_deputy(cast.ada, "ada", "di")
    path = submitted(cast.bo, [transfer("di", "ed"), transfer("gus", "bo")])
    expect approve_for(cast.di, path, "ada").status() == 200
    reorganize(cast.bo, [transfer("ed", "cy")], by: [cast.ada])
    expect progress(path) == `pending 2 ["ada"]`
    expect is_not_an_approver(approve_for(cast.di, path, "ada", round: 2))
  })
}

// ## Both approvals of a change of pay

test "of the two managers whom a raise needs, neither approves as the other's deputy" {
  with_server(() => {
    cast = set_up_fay_under_di(vacancies: [("di", 100_000), ("cy", 75_000), ("di", 80_000)])
    _ = name_deputy(cast.ada, "ada", "bo")
    _ = name_deputy(cast.bo, "bo", "ada")
    path = submitted(cast.bo, [fill_vacancy(1, "ed")])
    expect is_not_an_approver(approve_for(cast.bo, path, "ada"))
    expect is_not_an_approver(approve_for(cast.ada, path, "bo"))
    expect approve(cast.bo, path).status() == 200
    expect is_not_an_approver(approve_for(cast.bo, path, "ada"))
    expect approve(cast.ada, path).text_at("status") == "approved" and by_deputy(path) is none

    moving = submitted(cast.bo, [transfer("gus", "bo"), transfer("fay", "bo")])
    for manager in ["ada", "bo"] { _ = approve_for(cast.bo, moving, manager) }
    expect progress(moving) == "approved 1 []"

    // That holds even if a third person gave the manager's own approval.
    _ = name_deputy(cast.bo, "bo", "cy")
    other = submitted(cast.bo, [fill_vacancy(1, "ed")])
    expect approve_for(cast.cy, other, "bo").status() == 200
    expect is_not_an_approver(approve_for(cast.bo, other, "ada"))
  })
}

test "a deputy who gave one of a raise's two approvals can't give the other" {
  with_server(() => {
    cast = set_up_fay_under_di(vacancies: [("di", 100_000), ("cy", 75_000), ("di", 80_000)])
    _ = name_deputy(cast.ada, "ada", "cy")
    _ = name_deputy(cast.bo, "bo", "cy")
    path = submitted(cast.bo, [fill_vacancy(1, "ed")])
    for _ in 0..2 { expect approve_for(cast.cy, path, "bo").status() == 200 }
    expect is_not_an_approver(approve_for(cast.cy, path, "ada"))
    expect approve(cast.bo, path).status() == 200
    expect is_not_an_approver(approve_for(cast.cy, path, "ada"))
    _ = name_deputy(cast.ada, "ada", "di")
    expect approve_for(cast.di, path, "ada").text_at("status") == "approved"
    expect json.decode<Map<Text, Text>>(by_deputy(path) else "")
      == Map.of_pairs([("ada", "di"), ("bo", "cy")])

    _ = name_deputy(cast.ada, "ada", "cy")
    second = submitted(cast.bo, [fill_vacancy(1, "ed")])
    for client in [cast.bo, cast.cy] { expect approve_for(client, second, "bo").status() == 200 }
    expect approve_for(cast.cy, second, "ada").text_at("status") == "approved"
    expect is_not_an_approver(approve_for(cast.cy, second, "bo"))
  })
}

test "a deputy can approve for two managers whom no one raise needs, but not for the one between" {
  with_server(() => {
    cast = set_up_fay_under_di(vacancies: [("di", 100_000), ("cy", 75_000), ("di", 80_000)])
    path = submitted(cast.bo, [fill_vacancy(3, "fay"), fill_vacancy(1, "ed")])
    expect approvals(path) == [
      `{"change":0,"person":"fay","approver":"di"}`,
      `{"change":0,"person":"fay","approver":"bo","raise":true}`,
      `{"change":1,"person":"ed","approver":"bo"}`,
      `{"change":1,"person":"ed","approver":"ada","raise":true}`,
    ]
    for (client, manager) in [(cast.ada, "ada"), (cast.bo, "bo"), (cast.di, "di")] {
      expect name_deputy(client, manager, "cy").status() == 204
    }

    expect approve_for(cast.cy, path, "di").status() == 200
    expect is_not_an_approver(approve_for(cast.cy, path, "bo"))
    expect approve_for(cast.cy, path, "ada").status() == 200
    expect approve(cast.bo, path).text_at("status") == "approved"
    expect json.decode<Map<Text, Text>>(by_deputy(path) else "")
      == Map.of_pairs([("ada", "cy"), ("di", "cy")])
  })
}

test "a deputy who sends both of a raise's approvals at once gives only one" {
  with_server(() => {
    cast = set_up_fay_under_di(vacancies: [("di", 100_000), ("cy", 75_000), ("di", 80_000)])
    _ = name_deputy(cast.ada, "ada", "cy")
    _ = name_deputy(cast.bo, "bo", "cy")
    path = submitted(cast.bo, [fill_vacancy(1, "ed")])
    replies = race(() => approve_for(cast.cy, path, "ada"), () => approve_for(cast.cy, path, "bo"))
    outcome = (replies.0.status(), replies.1.status(), progress(path))
    expect outcome == (200, 403, `pending 1 ["bo"]`) or outcome == (403, 200, `pending 1 ["ada"]`)
  })
}

// ## Moving the person at the top

test "no deputy approves a draft that deposes the person at the top, though they can see it" {
  with_server(() => {
    cast = set_up_fay_under_di(vacancies: [("di", 100_000), ("cy", 75_000), ("di", 80_000)])
    _ = name_deputy(cast.ada, "ada", "bo")
    path = submitted(cast.bo, [make_top("cy"), transfer("ada", "gus")])
    expect is_not_an_approver(approve_for(cast.bo, path, "ada"))
    _ = name_deputy(cast.ada, "ada", "di")
    expect sees(cast.di, path) and is_not_an_approver(approve_for(cast.di, path, "ada"))
    expect progress(path) == `pending 1 ["ada"]`

    expect approve(cast.ada, path).text_at("status") == "approved"
    expect is_not_an_approver(approve_for(cast.di, path, "ada"))
    expect apply(cast.gus, path).status() == 200 and manager_of("ada") == "gus"
  })
}

test "any kind of move needs the top in person, and other managers' deputies can still approve" {
  with_server(() => {
    cast = set_up_fay_under_di(vacancies: [("di", 100_000), ("cy", 75_000), ("di", 80_000)])
    _ = name_deputy(cast.ada, "ada", "di")
    _ = name_deputy(cast.bo, "bo", "di")
    moves: List<List<Text>> = [
      [make_top("ada")],
      [make_top("cy"), fill_vacancy(2, "ada")],
      [make_top("bo"), new_team("bo", ["ada"])],
    ]
    for changes in moves {
      path = submitted(cast.bo, changes + [transfer("fay", "bo")])
      expect is_not_an_approver(approve_for(cast.di, path, "ada"))
      expect approve_for(cast.di, path, "bo").json_at("waiting_for") == `["ada"]`
    }
  })
}

// ## Approvals that the server never gave

test "a draft isn't applied on a forbidden deputy's approval that was put directly in the database" {
  with_server(() => {
    cast = set_up_fay_under_di(vacancies: [("di", 100_000), ("cy", 75_000), ("di", 80_000)])
    paths = [
      approved(cast.bo, [fill_vacancy(1, "ed")], by: [cast.bo, cast.ada]),
      approved(cast.bo, [make_top("cy"), transfer("ada", "gus")], by: [cast.ada]),
    ]
    in_database(
      "update draft set by_deputy = jsonb_build_object('ada', 'bo') where status = 'approved'"
    )
    for path in paths { expect apply(cast.gus, path).status() == 500 }
    expect salary_of("ed") == "80000.00" and manager_of("cy") == "ada"
  })
}
