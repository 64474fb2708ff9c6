// These tests run the real server beside an empty database, on a simulated network and clock.
import json
import sql
import tasks
import server/access_test { Customer }
import server/db { Schema }
import server/scenarios { Reply, anonymous, served_routes, set_peer, start, wait }
import server/test_db
import server/two_worlds
import ./clients {
  add_draft, admin, admin_token, apply, apply_all, approve, approve_for, approved, by_deputy,
  conflict, content, deputy_of, fill_vacancy, hire, hire_into, in_database, is_not_an_approver,
  joint_preview, make_top, manager_of, name_deputy, new_team, open_vacancy, overtaken, progress,
  race, reject, reorganize, salary_of, sees, set_salary, signed_in, submit, submitted, transfer,
  withdraw,
}
import ./companies { Cast, Fate, set_up_fay_under_di, set_up_flo_under_ed }
import ./series

with scenarios

pub fn with_server(scene: fn()) {
  test_db.run(main, database.Migrations.steps, settings: environment, scene)
}

const environment: List<Str> = ["ADMIN_TOKEN={admin_token}"]

// ## Deputies

test "a manager names, replaces and ends their one deputy, whom anyone can look up" {
  with_server(() => {
    cast = set_up_fay_under_di(vacancies: [("di", 100_000)])
    expect deputy_of("ada") is none and name_deputy(cast.ada, "ada", "cy").status() == 204
    expect cast.ed.get("/people/ada").text_at("deputy") == "cy" and deputy_of("cy") is none
    expect name_deputy(cast.bo, "bo", "ada").status() == 204
    expect name_deputy(cast.ada, "ada", "bo").status() == 204 and deputy_of("ada") == "bo"
    for _ in 0..2 { expect cast.ada.delete("/people/ada/deputy").status() == 204 }
    expect deputy_of("ada") is none and deputy_of("bo") == "ada"
  })
}

test "a deputy has to be another manager" {
  with_server(() => {
    cast = set_up_fay_under_di(vacancies: [("di", 100_000)])
    _ = name_deputy(cast.ada, "ada", "cy")
    expect cast.gus.delete("/people/fay").status() == 204  // di still has a vacancy.
    for deputy in ["ada", "ed", "zed", "di", "fay", "gus", "service:admin", ""] {
      reply = name_deputy(cast.ada, "ada", deputy)
      expect reply.status() == 400 and reply.text_at("field") == "deputy"
    }

    for body in [`{}`, `{"deputy":null}`, `{"deputy":1}`] {
      reply = cast.ada.put("/people/ada/deputy", body)
      expect reply.status() == 400 and reply.text_at("field") == "deputy"
    }

    expect deputy_of("ada") == "cy"
  })
}

test "nobody names a deputy for someone else, and only a manager names one" {
  with_server(() => {
    cast = set_up_fay_under_di(vacancies: [("di", 100_000)])
    for client in [cast.bo, cast.cy, cast.ed, cast.gus, admin()] {
      for manager in ["ada", "ed", "gus", "zed", "Zed"] {
        for deputy in ["cy", ""] { expect name_deputy(client, manager, deputy).status() == 403 }
      }
    }

    expect name_deputy(anonymous(), "ada", "cy").status() == 401 and deputy_of("ada") is none
  })
}

test "only that person and personnel staff end an arrangement" {
  with_server(() => {
    cast = set_up_fay_under_di(vacancies: [("di", 100_000)])
    _ = name_deputy(cast.ada, "ada", "cy")
    for client in [cast.bo, cast.cy, cast.ed] {
      for manager in ["ada", "zed", "Zed"] {
        expect client.delete("/people/{manager}/deputy").status() == 403
      }
    }

    for manager in ["zed", "Zed"] {
      expect cast.gus.delete("/people/{manager}/deputy").status() == 404
    }

    expect cast.ed.delete("/people/ed/deputy").status() == 204 and deputy_of("ada") == "cy"
    for client in [cast.gus, admin()] { expect client.delete("/people/ada/deputy").status() == 204 }
    expect deputy_of("ada") is none
  })
}

test "an arrangement outlasts being a manager, and ends when either of the two leaves" {
  with_server(() => {
    cast = set_up_flo_under_ed()
    _ = name_deputy(cast.ada, "ada", "ed")
    _ = name_deputy(cast.cy, "cy", "ed")
    _ = name_deputy(cast.ed, "ed", "bo")
    _ = name_deputy(cast.bo, "bo", "ada")
    expect cast.gus.delete("/people/flo").status() == 204
    expect deputy_of("ada") == "ed" and deputy_of("ed") == "bo"

    expect cast.gus.delete("/people/ed").status() == 204
    expect deputy_of("ada") is none and deputy_of("cy") is none and deputy_of("bo") == "ada"
    expect test_db.rows("select manager from arrangement").size == 1
    expect cast.gus.delete("/people/ed/deputy").status() == 404
  })
}

test "someone who has stopped being a manager can end their arrangement, but not make another" {
  with_server(() => {
    cast = set_up_flo_under_ed()
    _ = name_deputy(cast.ed, "ed", "bo")
    _ = cast.gus.delete("/people/flo")
    expect name_deputy(cast.ed, "ed", "cy").status() == 403 and deputy_of("ed") == "bo"
    expect cast.ed.delete("/people/ed/deputy").status() == 204 and deputy_of("ed") is none
  })
}

test "a deputy sees the drafts that their manager has to approve, and no others of theirs" {
  with_server(() => {
    cast = set_up_fay_under_di()
    path = submitted(cast.bo, [transfer("ed", "cy")])
    expect not sees(cast.cy, path)
    _ = name_deputy(cast.ada, "ada", "cy")
    expect sees(cast.cy, path)
    expect not sees(cast.cy, add_draft(cast.ada, [transfer("ed", "cy")]))
    expect not sees(cast.cy, submitted(cast.ada, [transfer("ed", "di")]))
    _ = approve(cast.ada, path)
    expect sees(cast.cy, path)
    _ = cast.ada.delete("/people/ada/deputy")
    expect not sees(cast.cy, path) and progress(path) == "approved 1 []"
  })
}

test "a deputy loses sight of a draft once it's neither pending nor approved" {
  fate = each(Fate.all)
  with_server(() => {
    cast = set_up_fay_under_di()
    _ = name_deputy(cast.ada, "ada", "cy")
    path = approved(cast.bo, [transfer("ed", "cy")], by: [cast.ada])
    expect sees(cast.cy, path)
    cast.end_wait(path, fate, mover: "ed")
    expect not sees(cast.cy, path)
  })
}

test "a deputy's own deputy gains nothing, and a replaced deputy loses what they had" {
  with_server(() => {
    cast = set_up_fay_under_di()
    path = submitted(cast.bo, [transfer("ed", "cy")])
    _ = name_deputy(cast.ada, "ada", "cy")
    _ = name_deputy(cast.cy, "cy", "di")
    expect not sees(cast.di, path)
    _ = name_deputy(cast.ada, "ada", "di")
    expect sees(cast.di, path) and not sees(cast.cy, path)
    expect progress(path) == `pending 1 ["ada"]`
  })
}

test "a deputy can't reject a draft or act as its author, even for the manager who wrote it" {
  with_server(() => {
    cast = set_up_fay_under_di()
    path = submitted(cast.ada, [transfer("ed", "cy")])
    _ = name_deputy(cast.ada, "ada", "cy")
    for reply in [
      reject(cast.cy, path),
      withdraw(cast.cy, path),
      submit(cast.cy, path),
      cast.cy.put(path, content([])),
      cast.cy.delete(path),
      apply(cast.cy, path),
    ] {
      expect reply.status() == 403
    }

    expect progress(path) == `pending 1 ["ada"]`
  })
}

test "a deputy sees nothing while they aren't a manager" {
  with_server(() => {
    cast = set_up_fay_under_di()
    path = submitted(cast.bo, [transfer("ed", "cy")])
    _ = name_deputy(cast.ada, "ada", "di")
    _ = cast.gus.delete("/people/fay")
    expect cast.di.get(path).status() == 403 and deputy_of("ada") == "di"
    _ = hire(admin(), "hal", "di")
    expect sees(cast.di, path)
    for id in ["hal", "di"] { expect cast.gus.delete("/people/{id}").status() == 204 }
    expect deputy_of("ada") is none
  })
}

test "a deputy gives their manager's approval, and the draft shows that for good" {
  with_server(() => {
    cast = set_up_fay_under_di()
    path = submitted(cast.bo, [transfer("ed", "cy")])
    expect approve_for(cast.cy, path, "ada").status() == 404
    _ = name_deputy(cast.ada, "ada", "cy")
    expect cast.cy.get("{path}/preview").text_at("approvals.0.approver") == "ada"
    reply = approve_for(cast.cy, path, "ada")
    expect reply.text_at("status") == "approved" and reply.json_at("approved_by") == `["ada"]`
    expect reply.json_at("by_deputy") == `{"ada":"cy"}`

    expect apply(cast.gus, path).json_at("by_deputy") == `{"ada":"cy"}`
    expect cast.bo.get(path).json_at("by_deputy") == `{"ada":"cy"}`
    expect not sees(cast.cy, path) and approve_for(cast.cy, path, "ada").status() == 404
    for id in ["gus", "ed", "cy"] { expect admin().delete("/people/{id}").status() == 204 }
    expect by_deputy(path) == `{"ada":"cy"}`
  })
}

test "a deputy approves for nobody else, and gets the other refusals first" {
  with_server(() => {
    cast = set_up_fay_under_di()
    path = submitted(cast.bo, [transfer("ed", "cy")])
    _ = name_deputy(cast.ada, "ada", "cy")
    _ = name_deputy(cast.bo, "bo", "cy")
    expect is_not_an_approver(approve(cast.cy, path))
    for other in ["bo", "cy", "zed", "Ada", "", "\0"] {
      expect is_not_an_approver(approve_for(cast.cy, path, other))
    }

    for client in [cast.bo, cast.gus, admin()] {
      expect is_not_an_approver(approve_for(client, path, "ada"))
    }

    for client in [cast.cy, cast.bo] {
      expect conflict(approve_for(client, path, "ada", round: 2)) == "old_round"
    }

    expect progress(path) == `pending 1 ["ada"]`
    _ = withdraw(cast.bo, path)
    expect conflict(approve_for(cast.bo, path, "ada")) == "not_submitted"
  })
}

test "whichever approval comes first stands, in person or by any deputy" {
  with_server(() => {
    cast = set_up_fay_under_di()
    paths = List.filled_by(2, _ => submitted(cast.bo, [transfer("ed", "cy")]))
    _ = name_deputy(cast.ada, "ada", "cy")
    expect approve_for(cast.ada, paths[0], "ada").status() == 200
    for path in paths { expect approve_for(cast.cy, path, "ada").status() == 200 }
    _ = name_deputy(cast.ada, "ada", "di")
    for path in paths {
      expect approve_for(cast.di, path, "ada").status() == 200
      expect approve(cast.ada, path).status() == 200
    }

    expect by_deputy(paths[0]) is none and by_deputy(paths[1]) == `{"ada":"cy"}`
  })
}

test "a deputy's approval outlasts the arrangement, but not its round" {
  with_server(() => {
    cast = set_up_fay_under_di()
    path = submitted(cast.bo, [transfer("ed", "cy")])
    _ = name_deputy(cast.ada, "ada", "cy")
    _ = approve_for(cast.cy, path, "ada")
    for _ in 0..2 { expect cast.gus.delete("/people/ada/deputy").status() == 204 }
    expect not sees(cast.cy, path)
    expect progress(path) == "approved 1 []" and by_deputy(path) == `{"ada":"cy"}`

    expect not withdraw(cast.bo, path).contains("by_deputy")
    _ = submit(cast.bo, path)
    expect progress(path) == `pending 2 ["ada"]` and by_deputy(path) is none
    _ = approve(cast.ada, path, round: 2)
    expect by_deputy(path) is none
  })
}

test "a deputy's approval goes with the rest, however they're voided" {
  with_server(() => {
    cast = set_up_fay_under_di()
    _ = name_deputy(cast.ada, "ada", "cy")
    for fate in [Fate.edited, Fate.withdrawn, Fate.rejected, Fate.outdated] {
      path = submitted(cast.bo, [transfer("ed", "cy")])
      expect approve_for(cast.cy, path, "ada").status() == 200
      cast.end_wait(path, fate, mover: "ed")
      expect by_deputy(path) is none
    }

    paths = List.filled_by(2, _ => submitted(cast.bo, [transfer("fay", "cy")]))
    for path in paths { _ = approve_for(cast.cy, path, "ada") }
    expect apply_all(cast.gus, [paths[0]]).status() == 200
    expect progress(paths[1]) == `pending 2 ["cy"]` and by_deputy(paths[1]) is none
  })
}

test "a deputy who is also an approver gives each approval by itself" {
  with_server(() => {
    cast = set_up_fay_under_di()
    path = submitted(cast.bo, [transfer("gus", "bo"), transfer("fay", "bo")])
    _ = name_deputy(cast.ada, "ada", "bo")
    _ = approve_for(cast.bo, path, "ada")
    expect progress(path) == `pending 1 ["bo"]`
    _ = approve(cast.bo, path)
    expect progress(path) == "approved 1 []" and by_deputy(path) == `{"ada":"bo"}`
  })
}

test "one deputy can approve for several managers, but only for those who named them" {
  with_server(() => {
    cast = set_up_fay_under_di()
    path = submitted(cast.bo, [transfer("gus", "bo"), transfer("fay", "bo")])
    _ = name_deputy(cast.ada, "ada", "bo")
    _ = name_deputy(cast.bo, "bo", "di")
    expect is_not_an_approver(approve_for(cast.di, path, "ada"))
    _ = name_deputy(cast.ada, "ada", "di")
    for manager in ["bo", "ada"] { _ = approve_for(cast.di, path, manager) }
    expect json.decode<Map<Text, Text>>(by_deputy(path) else "")
      == Map.of_pairs([("ada", "di"), ("bo", "di")])
  })
}

test "a deputy can't approve their own move, of any kind, but the manager still can" {
  with_server(() => {
    cast = set_up_fay_under_di(vacancies: [("di", 100_000)])
    _ = name_deputy(cast.ada, "ada", "cy")
    moves: List<List<Text>> = [
      [transfer("ed", "cy"), transfer("cy", "bo")],
      [fill_vacancy(1, "cy")],
      [make_top("cy"), transfer("ada", "cy")],
      [new_team("bo", ["cy"])],
    ]
    for changes in moves {
      path = submitted(cast.cy, changes)
      expect is_not_an_approver(approve_for(cast.cy, path, "ada"))
      expect conflict(approve_for(cast.cy, path, "ada", round: 2)) == "old_round"
      expect progress(path) == `pending 1 ["ada"]`
      expect approve(cast.ada, path).text_at("status") == "approved"
    }
  })
}

test "a deputy can't approve their own raise or cut, for either of its approvers" {
  with_server(() => {
    cast = set_up_fay_under_di(vacancies: [("di", 100_000)])
    set_salary("ed", each(80_000, 120_000))
    _ = hire(admin(), "hal", "ed")
    path = submitted(cast.ed, [fill_vacancy(1, "ed")])
    for (client, manager) in [(cast.ada, "ada"), (cast.bo, "bo")] {
      expect name_deputy(client, manager, "ed").status() == 204
      expect is_not_an_approver(approve_for(cast.ed, path, manager))
    }

    expect progress(path) == `pending 1 ["ada","bo"]`
  })
}

test "a deputy can approve the rest of a draft that moves them, and going along with their manager" {
  with_server(() => {
    cast = set_up_fay_under_di()
    _ = name_deputy(cast.ada, "ada", "di")
    for changes in [
      [transfer("di", "ed"), transfer("gus", "bo")],
      [transfer("bo", "cy"), open_vacancy("bo")],
    ] {
      expect approve_for(cast.di, submitted(cast.bo, changes), "ada").status() == 200
    }
  })
}

test "an approval doesn't come to cover its deputy's own move when the company changes" {
  with_server(() => {
    cast = set_up_fay_under_di()
    _ = name_deputy(cast.ada, "ada", "di")
    path = submitted(cast.bo, [transfer("di", "ed"), transfer("gus", "bo")])
    expect approve_for(cast.di, path, "ada").status() == 200
    reorganize(cast.bo, [transfer("ed", "cy")], by: [cast.ada])
    expect progress(path) == `pending 2 ["ada"]`
    expect is_not_an_approver(approve_for(cast.di, path, "ada", round: 2))
  })
}

test "of the two managers whom a raise needs, neither approves as the other's deputy" {
  with_server(() => {
    cast = set_up_fay_under_di(vacancies: [("di", 100_000), ("cy", 75_000), ("di", 80_000)])
    _ = name_deputy(cast.ada, "ada", "bo")
    _ = name_deputy(cast.bo, "bo", "ada")
    path = submitted(cast.bo, [fill_vacancy(1, "ed")])
    expect is_not_an_approver(approve_for(cast.bo, path, "ada"))
    expect is_not_an_approver(approve_for(cast.ada, path, "bo"))
    expect approve(cast.bo, path).status() == 200
    expect is_not_an_approver(approve_for(cast.bo, path, "ada"))
    expect approve(cast.ada, path).text_at("status") == "approved" and by_deputy(path) is none

    moving = submitted(cast.bo, [transfer("gus", "bo"), transfer("fay", "bo")])
    for manager in ["ada", "bo"] { _ = approve_for(cast.bo, moving, manager) }
    expect progress(moving) == "approved 1 []"

    // That holds even if a third person gave the manager's own approval.
    _ = name_deputy(cast.bo, "bo", "cy")
    other = submitted(cast.bo, [fill_vacancy(1, "ed")])
    expect approve_for(cast.cy, other, "bo").status() == 200
    expect is_not_an_approver(approve_for(cast.bo, other, "ada"))
  })
}

test "a deputy who gave one of a raise's two approvals can't give the other" {
  with_server(() => {
    cast = set_up_fay_under_di(vacancies: [("di", 100_000), ("cy", 75_000), ("di", 80_000)])
    _ = name_deputy(cast.ada, "ada", "cy")
    _ = name_deputy(cast.bo, "bo", "cy")
    path = submitted(cast.bo, [fill_vacancy(1, "ed")])
    for _ in 0..2 { expect approve_for(cast.cy, path, "bo").status() == 200 }
    expect is_not_an_approver(approve_for(cast.cy, path, "ada"))
    expect approve(cast.bo, path).status() == 200
    expect is_not_an_approver(approve_for(cast.cy, path, "ada"))
    _ = name_deputy(cast.ada, "ada", "di")
    expect approve_for(cast.di, path, "ada").text_at("status") == "approved"
    expect json.decode<Map<Text, Text>>(by_deputy(path) else "")
      == Map.of_pairs([("ada", "di"), ("bo", "cy")])

    _ = name_deputy(cast.ada, "ada", "cy")
    second = submitted(cast.bo, [fill_vacancy(1, "ed")])
    for client in [cast.bo, cast.cy] { expect approve_for(client, second, "bo").status() == 200 }
    expect approve_for(cast.cy, second, "ada").text_at("status") == "approved"
    expect is_not_an_approver(approve_for(cast.cy, second, "bo"))
  })
}

test "a deputy who sends both of a raise's approvals at once gives only one" {
  with_server(() => {
    cast = set_up_fay_under_di(vacancies: [("di", 100_000), ("cy", 75_000), ("di", 80_000)])
    _ = name_deputy(cast.ada, "ada", "cy")
    _ = name_deputy(cast.bo, "bo", "cy")
    path = submitted(cast.bo, [fill_vacancy(1, "ed")])
    replies = race(() => approve_for(cast.cy, path, "ada"), () => approve_for(cast.cy, path, "bo"))
    outcome = (replies.0.status(), replies.1.status(), progress(path))
    expect outcome == (200, 403, `pending 1 ["bo"]`) or outcome == (403, 200, `pending 1 ["ada"]`)
  })
}

test "no deputy approves a draft that deposes the person at the top, though they can see it" {
  with_server(() => {
    cast = set_up_fay_under_di(vacancies: [("di", 100_000), ("cy", 75_000), ("di", 80_000)])
    _ = name_deputy(cast.ada, "ada", "bo")
    path = submitted(cast.bo, [make_top("cy"), transfer("ada", "gus")])
    expect is_not_an_approver(approve_for(cast.bo, path, "ada"))
    _ = name_deputy(cast.ada, "ada", "di")
    expect sees(cast.di, path) and is_not_an_approver(approve_for(cast.di, path, "ada"))
    expect progress(path) == `pending 1 ["ada"]`

    expect approve(cast.ada, path).text_at("status") == "approved"
    expect is_not_an_approver(approve_for(cast.di, path, "ada"))
    expect apply(cast.gus, path).status() == 200 and manager_of("ada") == "gus"
  })
}

test "any kind of move needs the top in person, and other managers' deputies can still approve" {
  with_server(() => {
    cast = set_up_fay_under_di(vacancies: [("di", 100_000), ("cy", 75_000), ("di", 80_000)])
    _ = name_deputy(cast.ada, "ada", "di")
    _ = name_deputy(cast.bo, "bo", "di")
    moves: List<List<Text>> = [
      [make_top("ada")],
      [make_top("cy"), fill_vacancy(2, "ada")],
      [make_top("bo"), new_team("bo", ["ada"])],
    ]
    for changes in moves {
      path = submitted(cast.bo, changes + [transfer("fay", "bo")])
      expect is_not_an_approver(approve_for(cast.di, path, "ada"))
      expect approve_for(cast.di, path, "bo").json_at("waiting_for") == `["ada"]`
    }
  })
}

test "a draft isn't applied on a forbidden deputy's approval that was put directly in the database" {
  with_server(() => {
    cast = set_up_fay_under_di(vacancies: [("di", 100_000), ("cy", 75_000), ("di", 80_000)])
    paths = [
      approved(cast.bo, [fill_vacancy(1, "ed")], by: [cast.bo, cast.ada]),
      approved(cast.bo, [make_top("cy"), transfer("ada", "gus")], by: [cast.ada]),
    ]
    in_database(
      "update draft set by_deputy = jsonb_build_object('ada', 'bo') where status = 'approved'"
    )
    for path in paths { expect apply(cast.gus, path).status() == 500 }
    expect salary_of("ed") == "80000.00" and manager_of("cy") == "ada"
  })
}

test "personnel staff can't approve as a deputy while they aren't a manager" {
  with_server(() => {
    cast = set_up_fay_under_di()
    path = submitted(cast.bo, [transfer("ed", "cy")])
    _ = hire(admin(), "hal", "gus")
    expect name_deputy(cast.ada, "ada", "gus").status() == 204
    _ = admin().delete("/people/hal")
    expect is_not_an_approver(approve_for(cast.gus, path, "ada"))
    _ = hire(admin(), "ida", "gus")
    expect approve_for(cast.gus, path, "ada").text_at("status") == "approved"
  })
}

test "a former deputy's retry doesn't show the draft, and a retry doesn't name a deputy again" {
  with_server(() => {
    cast = set_up_fay_under_di()
    path = submitted(cast.bo, [transfer("ed", "cy")])
    ada = cast.ada.with_header("idempotency-key", "once")
    cy = cast.cy.with_header("idempotency-key", "once")
    _ = name_deputy(ada, "ada", "cy")
    expect approve_for(cy, path, "ada").status() == 200
    _ = cast.ada.delete("/people/ada/deputy")
    expect name_deputy(ada, "ada", "cy").status() == 204 and deputy_of("ada") is none
    expect conflict(approve_for(cy, path, "ada")) == "already_done"
  })
}

test "of a manager and their deputy who approve at once, both succeed and the first stands" {
  with_server(() => {
    cast = set_up_fay_under_di()
    path = submitted(cast.bo, [transfer("ed", "cy")])
    _ = name_deputy(cast.ada, "ada", "cy")
    replies = race(() => approve_for(cast.cy, path, "ada"), () => approve(cast.ada, path))
    for reply in [replies.0, replies.1] {
      expect reply.text_at("status") == "approved" and reply.body == admin().get(path).body
    }
  })
}

type Ending = ended | replaced | demoted

// The database is asked directly, since a read through the server can itself put two writes in
// order.
test "no deputy's approval lands after the reply to what ended their rights" {
  ending = each(Ending.all)
  with_server(() => {
    cast = set_up_fay_under_di()
    path = submitted(cast.bo, [transfer("ed", "cy")])
    _ = name_deputy(cast.ada, "ada", "di")
    set_peer("sql", :slow(100ms))
    (_, approvals_then) = tasks.all(
      () => {
        wait(1s)
        approve_for(cast.di, path, "ada")
      },
      () => {
        wait(100ms * each(0..20))
        reply = match ending {
          :ended => cast.ada.delete("/people/ada/deputy")
          :replaced => name_deputy(cast.ada, "ada", "cy")
          :demoted => cast.gus.delete("/people/fay")
        }

        expect reply.status() == 204
        test_db.rows("select approved_by::text from draft")
      },
    )
    expect test_db.rows("select approved_by::text from draft") == approvals_then
  })
}

test "of two deputies who are named at once, just one is left with the rights" {
  with_server(() => {
    cast = set_up_fay_under_di()
    path = submitted(cast.bo, [transfer("ed", "cy")])
    replies =
      race(() => name_deputy(cast.ada, "ada", "cy"), () => name_deputy(cast.ada, "ada", "di"))
    expect replies.0.status() == 204 and replies.1.status() == 204
    expect sees(cast.cy, path) == (deputy_of("ada") == "cy")
    expect sees(cast.di, path) == (deputy_of("ada") == "di")
  })
}

test "a deputy who is named as they leave doesn't stay one" {
  with_server(() => {
    cast = set_up_fay_under_di()
    (_, leaving) = race(
      () => name_deputy(cast.ada, "ada", "di"),
      () => {
        _ = cast.gus.delete("/people/fay")
        cast.gus.delete("/people/di")
      },
    )

    expect leaving.status() == 204 and deputy_of("ada") is none
  })
}

test "a departure that takes seconds gets through while a manager keeps changing deputies" {
  with_server(() => {
    cast = set_up_fay_under_di()
    for _ in 0..20 { _ = submitted(cast.ada, [open_vacancy("cy")]) }
    set_peer("sql", :slow(100ms))
    (reply, _) = tasks.all(
      () => cast.gus.delete("/people/ed"),
      () => {
        for _ in 0..40 {
          for deputy in ["bo", "cy"] { expect name_deputy(cast.ada, "ada", deputy).status() == 204 }
        }
      },
    )

    expect reply.status() == 204
  })
}

// ## Upgrading from the first build with deputies

// What the build before the rule on raises left: its migrations, and four drafts that ask only bo.
const steps_before_raises = 10
const rows_before_raises: Sql = """
  insert into person (id, name, title, salary, manager)
  select id, 'Someone', 'Engineer', 80000, manager
  from (values ('ada', null), ('bo', 'ada'), ('di', 'bo'), ('ed', 'bo')) hired (id, manager);
  insert into vacancy (title, manager, salary) values ('Lead', 'di', 100000), ('Peer', 'di', 80000);
  insert into draft (author, title, changes, status, round, approvers, approved_by)
  select 'bo', 'A plan',
    jsonb_build_array(jsonb_build_object('type', 'fill_vacancy', 'vacancy', vacancy, 'person', 'ed')),
    status, 1, array['bo'], case status when 'approved' then array['bo'] else array[]::text[] end
  from (values (1, 'approved'), (1, 'pending'), (1, 'rejected'), (2, 'approved')) saved (vacancy, status)
  """

test "a raise that was submitted before the rule goes back as the server starts, and only once" {
  old_steps = database.Migrations.steps[..steps_before_raises]
  test_db.run(main, old_steps, settings: environment, inserts: [rows_before_raises], () => {
    for id in [1, 2] { expect progress("/drafts/{id}") == `pending 2 ["ada","bo"]` }
    expect progress("/drafts/3") == "rejected 1 []" and progress("/drafts/4") == "approved 1 []"

    expect approve(signed_in("ada"), "/drafts/1", round: 2).status() == 200
    start([])
    expect progress("/drafts/1") == `pending 2 ["bo"]`

    set_salary("ed", 75_000)
    expect progress("/drafts/4") == `pending 2 ["ada","bo"]`
  })
}

const steps_with_first_deputies = 16

// The people of `set_up_fay_under_di`, with four vacancies. bo is ada's deputy.
const company_with_first_deputies: Sql = """
  insert into person (id, name, title, salary, manager)
  select id, 'Someone', 'Engineer', salary, manager
  from (values ('ada', 200000, null), ('bo', 150000, 'ada'), ('cy', 150000, 'ada'),
    ('di', 90000, 'bo'), ('ed', 80000, 'bo'), ('fay', 70000, 'di'), ('gus', 60000, 'cy')
  ) hired (id, salary, manager);
  insert into vacancy (title, manager, salary)
  values ('A', 'di', 100000), ('B', 'cy', 75000), ('C', 'di', 80000), ('D', 'ed', 0);
  insert into arrangement values ('ada', 'bo')
  """

// One of bo's drafts in round 1, as that build saved it. Unless it's pending, it has every
// approval.
fn old_draft(
  changes: [Text],
  approvers: [Text],
  deputies: Str = `{}`,
  raises: [Int] = [],
  status: Str = "approved",
) -> Sql {
  listed = "[{changes.join(",")}]"
  approved_by = Set.of(approvers[..approvers.size - Int(status == "pending")])
  """
    insert into draft (author, title, changes, status, round, approvers, raises, approved_by, by_deputy)
    values ('bo', 'A plan', {listed}::jsonb, {status}, 1, {approvers}::text[], {raises}::int8[],
      {approved_by}::text[], {deputies}::jsonb)
    """
}

fn with_upgraded(drafts: [Sql], scene: fn()) {
  candidates: Sql =
    "insert into candidate select candidates_in(changes), id from draft where status <> 'applied'"
  old_steps = database.Migrations.steps[..steps_with_first_deputies]
  test_db.run(
    main,
    old_steps,
    settings: environment,
    inserts: [company_with_first_deputies] + drafts + [candidates],
    scene,
  )
}

fn old_raise(deputies: Str, status: Str = "approved") -> Sql {
  old_draft([fill_vacancy(1, "ed")], ["bo", "ada"], deputies, raises: [0], status: status)
}

test "a raise goes back as the server starts just if its approvals would now be refused" {
  refused = [`{"ada":"bo"}`, `{"ada":"cy","bo":"cy"}`].map(deputies => old_raise(deputies))
  drafts = refused + [
    old_raise(`{"bo":"ada"}`, "pending"),
    old_raise(`{"ada":"cy"}`),
    old_raise(`{}`, "pending"),
    old_raise(`{"ada":"bo"}`, "applied"),
  ]
  with_upgraded(drafts, () => {
    for _ in 0..2 {
      for id in 1..=3 { expect progress("/drafts/{id}") == `pending 2 ["ada","bo"]` }
      expect progress("/drafts/4") == "approved 1 []" and by_deputy("/drafts/4") == `{"ada":"cy"}`
      expect progress("/drafts/5") == `pending 1 ["ada"]`
      expect progress("/drafts/6") == "applied 1 []" and by_deputy("/drafts/6") == `{"ada":"bo"}`
      start([])
    }

    expect is_not_an_approver(approve_for(signed_in("bo"), "/drafts/5", "ada"))
    expect apply(admin(), "/drafts/4").status() == 200
  })
}

test "a cut goes back as the server starts just if it needs a further approval" {
  drafts = [
    old_draft([fill_vacancy(4, "di")], ["bo"]),
    old_draft([fill_vacancy(4, "di"), transfer("fay", "cy")], ["bo", "ada"]),
    old_draft([fill_vacancy(2, "di")], ["ada"], `{"ada":"bo"}`),
    old_draft([fill_vacancy(4, "di")], ["bo"], status: "applied"),
  ]
  with_upgraded(drafts, () => {
    for _ in 0..2 {
      for id in 1..=2 { expect progress("/drafts/{id}") == `pending 2 ["ada","bo"]` }
      expect progress("/drafts/3") == "approved 1 []" and progress("/drafts/4") == "applied 1 []"
      for id in 1..=3 { expect overtaken("/drafts/{id}") is none }
      start([])
    }

    expect apply(admin(), "/drafts/3").status() == 200
  })
}

test "of the drafts that a deputy approved alone, just those that went too far go back" {
  deposing: List<Text> = [make_top("cy"), transfer("ada", "gus")]
  drafts = [
    old_raise(`{"ada":"bo"}`),
    old_draft([fill_vacancy(4, "di")], ["bo"]),
    old_draft(deposing, ["ada", "ada"], `{"ada":"bo"}`),
    old_draft([transfer("fay", "cy")], ["ada"], `{"ada":"bo"}`),
    old_draft(deposing, ["ada", "ada"]),
    old_draft(deposing, ["ada", "ada"], `{"ada":"bo"}`, status: "applied"),
  ]
  with_upgraded(drafts, () => {
    for _ in 0..2 {
      for id in 1..=3 {
        reply = admin().get("/drafts/{id}")
        expect reply.text_at("status") == "pending" and reply.int_at("round") == 2
        expect reply.json_at("approved_by") == "[]" and not reply.contains("by_deputy")
      }

      for id in 4..=5 { expect progress("/drafts/{id}") == "approved 1 []" }
      for id in [4, 6] { expect by_deputy("/drafts/{id}") == `{"ada":"bo"}` }
      start([])
    }

    expect apply_all(admin(), ["/drafts/4", "/drafts/5"]).status() == 200
  })
}

// ## Losing access
// A body that's over 3 s late is covered by the server library, which then signs its caller in
// again.

test "someone who is dismissed can't finish a write that they've held open" {
  with_server(() => {
    cast = set_up_flo_under_ed()
    statuses = tasks.map_index(2, i => {
      if i == 0 {
        return cast.gus.with_slow_body(2s).patch("/people/ada", `{"salary":0}`).status()
      }

      wait(1s)
      admin().delete("/people/gus").status()
    })

    expect statuses == [401, 204]
    expect cast.ada.get("/people/ada").json_at("salary") == "640.00"
  })
}

type Loss = revoked | replaced | demoted | dismissed

// The caller is checked before the body is read, so any body will do.
test "no route serves a request whose token ended while it was on its way" {
  loss = each(Loss.all)
  with_server(() => {
    cast = set_up_flo_under_ed()
    routes =
      served_routes().filter(((_, path)) => path != "/healthz" and not path.ends_with("/token"))
    expect routes.size > 0
    (statuses, ending) = tasks.all(
      () => tasks.map_index(routes.size, i => {
        (method, pattern) = routes[i]
        cast.gus.with_slow_body(2s)
          .call(method, pattern.replace(":id", "1"), `{"round":1}`)
          .status()
      }),
      () => {
        wait(1s)
        match loss {
          :revoked => admin().delete("/people/gus/token")
          :replaced => admin().post("/people/gus/token", `{"is_personnel":true}`)
          :demoted => admin().post("/people/gus/token", `{}`)
          :dismissed => admin().delete("/people/gus")
        }
      },
    )
    expect ending.status() < 300
    expect statuses == routes.map(_ => 401)
  })
}

// ## Many drafts at once

test "the server agrees with a plain version, through drawn series of requests" {
  set_time_limit(10m)
  seed = each(0..series.count)
  with_server(() => series.play(seed))
}

test "no drawn series of pay changes and approvals does harm, or differs from the plain version" {
  set_time_limit(10m)
  seed = each(0..series.count_about_pay)
  with_server(() => series.play_about_pay(seed))
}

test "no drawn series of large drafts takes an author over their limit, or refuses one within it" {
  set_time_limit(10m)
  seed = each(0..4)
  with_server(() => series.play_large(seed))
}

type LongWrite = application | joint_application | departure | recruitment | new_salary

// A slow database stands in for a large company, since a statement takes none of a test's time.
test "a change to the company that takes seconds gets through while a manager keeps submitting" {
  write = each(LongWrite.all)
  with_server(() => {
    cast = set_up_flo_under_ed()
    reorganize(cast.ada, [open_vacancy("cy")])
    for _ in 0..20 { _ = submitted(cast.ada, [open_vacancy("cy")]) }
    _ = submitted(cast.ada, [fill_vacancy(1, "di")])
    set = List.filled_by(if write == :joint_application { 20 } else { 0 }, _ => approved(cast.bo, [
      open_vacancy("ed"),
    ]))
    busy = submitted(cast.ada, [open_vacancy("bo")])
    path = approved(cast.bo, [transfer("flo", "di")])
    set_peer("sql", :slow(100ms))
    (reply, _) = tasks.all(
      () => match write {
        :application => apply(cast.gus, path)
        :joint_application => apply_all(cast.gus, set)
        :departure => cast.gus.delete("/people/flo")
        :recruitment => hire_into(cast.gus, 1, "hal")
        :new_salary => cast.gus.patch("/people/di", `{"salary":100}`)
      },
      () => {
        for _ in 0..20 {
          expect withdraw(cast.ada, busy).status() == 200
          expect submit(cast.ada, busy).status() == 200
        }
      },
    )

    expect reply.status() < 300
  })
}

// Makes a change that holds other writes for seconds, while `crowd` of them wait. Every route that
// reads has to answer before it ends, including any that are added later.
fn read_behind_crowd(write: LongWrite, crowd: Int) {
  cast = set_up_fay_under_di(vacancies: [("di", 100_000), ("cy", 75_000), ("di", 80_000)])
  waiting = List.filled_by(80, _ => submitted(cast.ada, [fill_vacancy(2, "fay")]))
  path = approved(cast.bo, [transfer("ed", "di")])
  reads = served_routes().filter(((method, _)) => method == "GET").map(((_, pattern)) => {
    pattern
      .replace("/people/:id", "/people/fay")
      .replace("/drafts/:id", waiting[0])
      .replace("/joint/preview", joint_preview(waiting[..1]))
  })

  set_peer("sql", :slow(100ms))
  (changed_at, written_at, read_at) = tasks.all(
    () => success_time(match write {
      :application => apply(cast.gus, path)
      :joint_application => apply_all(cast.gus, [path])
      :departure => cast.gus.delete("/people/ed")
      :recruitment => hire_into(cast.gus, 1, "hal")
      :new_salary => cast.gus.patch("/people/fay", `{"salary":71000}`)
    }),
    () => {
      wait(3s)
      tasks.map_index(crowd, i => success_time(match i % 3 {
        0 => [cast.bo, cast.cy, cast.di][i / 3 % 3].post("/drafts", content([]))
        1 => name_deputy(cast.ada, "ada", "cy")
        else => cast.gus.patch("/people/bo", "\{\"title\":\"Grade {i}\"}")
      }))
    },
    () => {
      wait(5s)
      times = tasks.map_index(reads.size, i => success_time(cast.ada.get(reads[i])))
      set_peer("sql", :ok)
      times
    },
  )

  expect reads.size >= 9 and read_at.all(time => time < changed_at)
  expect written_at.all(time => read_at.all(earlier => earlier < time))
}

fn success_time(reply: Reply) -> MonotonicTime {
  expect reply.status() < 300
  Clock.monotonic()
}

test "no read waits for any kind of change to the company, and the writes that do wait succeed" {
  set_time_limit(10m)
  write = each(LongWrite.all)
  with_server(() => read_behind_crowd(write, crowd: 60))
}

// That's more than the 512 requests that the server runs at once.
test "no read waits behind hundreds of writes" {
  set_time_limit(10m)
  with_server(() => read_behind_crowd(:departure, crowd: 800))
}

test "writes whose bodies are slow to arrive hold up no other write" {
  with_server(() => {
    cast = set_up_flo_under_ed()
    (slow_at, quick_at) = tasks.all(
      () => tasks.map_index(40, i => {
        slow = cast.bo.with_slow_body(2s)
        success_time(
          if i % 2 == 0 { slow.post("/drafts", content([])) } else { name_deputy(slow, "bo", "cy") }
        )
      }),
      () => {
        wait(1s)
        success_time(name_deputy(cast.ada, "ada", "cy"))
      },
    )
    expect slow_at.all(time => quick_at < time)
  })
}

// JSON may have any amount of white space.
test "a body is at most 64 KiB, or 2 MiB for a draft, and that's refused after 401 and 403" {
  with_server(() => {
    cast = set_up_flo_under_ed()
    for (client, method, path, body, limit) in [
      (cast.gus, "PATCH", "/people/di", `{"title":"Lead"}`, 65_536),
      (cast.bo, "POST", "/drafts", `{"title":"A plan","changes":[]}`, 2 << 20),
    ] {
      expect client.call(method, path, body.pad_end(limit)).status() < 300
      expect client.call(method, path, body.pad_end(limit + 1)).status() == 413
      expect anonymous().call(method, path, body.pad_end(limit + 1)).status() == 401
    }

    expect cast.bo.patch("/people/di", " ".repeat(3 << 20)).status() == 403
  })
}

// ## Secrets
// Each scene is played twice, with only the secret changed, and every route has to give the
// outsiders the same replies. So a total, an order or a refusal can't give the secret away.

test "nothing that's sent to someone who isn't a manager depends on anyone else's pay" {
  set_time_limit(10m)
  two_worlds.run(with_server, worlds => {
    // di has a vacancy but no reports, and ed has stopped being a manager since writing a draft.
    cast = set_up_flo_under_ed()
    _ = submitted(cast.ed, [transfer("gus", "bo")])
    _ = apply(cast.gus, approved(cast.bo, [transfer("flo", "bo"), open_vacancy("di")]))
    _ = worlds.secretly_either(
      owner: cast.gus,
      outsiders: [cast.di, cast.ed, anonymous()],
      () => set_pay_around_di_and_ed(cast, [9000, 700, 500, 300, 100], vacancy: 200),
      () => set_pay_around_di_and_ed(cast, [0, 2, 4, 6, 8], vacancy: 1),
    )
    for client in [cast.di, cast.ed, anonymous()] { _ = apply_all(client, ["/drafts/1"]) }
    worlds.also_get(["/people?manager=bo", "/people?limit=1", "/people/bo", "/people/flo"])
  })
}

fn set_pay_around_di_and_ed(cast: Cast, salaries: [Int; 5], vacancy: Int) -> Reply {
  for index, id in ["ada", "bo", "cy", "flo", "gus"] {
    details = json.object().put("salary", salaries[index]).finish()
    expect cast.gus.patch("/people/{id}", details).status() == 204
  }

  apply(cast.gus, approved(cast.bo, [open_vacancy("di", vacancy)]))
}

// ada is above its author and its approver, cy has a draft about flo too, and di is named in it.
test "nothing that's sent to anyone else depends on whether a draft is there" {
  set_time_limit(10m)
  two_worlds.run(with_server, worlds => {
    cast = set_up_flo_under_ed()
    known = submitted(cast.cy, [transfer("flo", "cy")])

    // Drafts are numbered in order, so both worlds use up the same numbers (NOTES.md).
    paths = List.filled_by(4, _ => add_draft(cast.ed, [transfer("flo", "di")]))
    _ = worlds.secretly_either(
      owner: cast.ed,
      outsiders: [cast.ada, cast.cy, cast.di, anonymous()],
      () => {
        for path in paths[1..] { expect submit(cast.ed, path).status() == 200 }
        expect approve(cast.bo, paths[2]).status() == 200
        reject(cast.bo, paths[3], reason: "Not yet")
      },
      () => {
        for path in paths[1..] { expect cast.ed.delete(path).status() == 204 }
        cast.ed.delete(paths[0])
      },
    )
    for client in [cast.ada, cast.cy, cast.di, anonymous()] { _ = apply_all(client, [paths[2]]) }
    worlds.also_get(["/drafts?limit=1", "/drafts?status=pending", "/drafts?status=editing"])
    worlds.also_get(paths + paths.map(path => "{path}/preview"))
    worlds.also_get(paths.map(path => joint_preview([known, path])))
  })
}

// ## Every route, for every role

fn with_top(scene: fn()) {
  with_server(() => {
    for (id, manager) in [("top", none), ("lead", some("top")), ("aide", some("lead"))] {
      _ = hire(admin(), id, manager)
    }

    _ = name_deputy(signed_in("lead"), "lead", "top")  // an arrangement that no head may change
    scene()
  })
}

fn set_up_department(name: Str) -> Customer {
  (head_id, worker_id, spare_id) = ("{name}-head", "{name}-worker", "{name}-spare")
  _ = hire(admin(), head_id, "top", 7_654_321)
  for id in [worker_id, spare_id] { _ = hire(admin(), id, head_id) }
  (head, worker) = (signed_in(head_id), signed_in(worker_id))
  _ = apply(admin(), approved(head, List.filled(4, open_vacancy(spare_id))))
  vacancies = head.get("/vacancies")
  newest = vacancies.int_at("items.{vacancies.int_at("items.size") - 1}.id")
  _ = hire_into(admin(), newest, "{name}-recruit")
  _ = head.get("/vacancies?after={head.get("/vacancies?limit=1").text_at("next")}")
  _ = approved(head, [transfer(worker_id, spare_id)])

  reworked = submitted(head, [transfer(spare_id, worker_id)])
  _ = reject(head, reworked, reason: "Not yet")
  _ = head.put(reworked, content([open_vacancy(worker_id)]))
  _ = head.get(joint_preview([reworked]))
  _ = name_deputy(head, head_id, "top")
  Customer {
    people: [head, worker],
    staff: [admin()],
    staff_only: ["POST /drafts/:id/apply"],
    refused: [
      (worker, "/* except /people/* /healthz"),
      (worker, "POST PATCH DELETE /people/*"),
      (head, "POST PATCH DELETE /people/*"),
      (head, "POST /vacancies/*"),
      (head, "POST /drafts/:id/apply"),
    ],
    never_changes: [
      ([head, worker], "select person::text from person order by id"),
      ([head, worker], "select * from vacancy order by id"),
      ([head], "select * from arrangement where manager <> {head_id} order by manager"),
      ([worker], "select * from arrangement order by manager"),
    ],
    never_sees: [([worker], "select salary from person where id = {head_id}")],
  }
}

// This finds each route by itself, including any that are added later.
test "managers can't change the company or reach each other's drafts, and reports see no other pay" {
  set_time_limit(10m)
  access_test.run(
    with_top,
    set_up_department,
    [
      :shared("/people/*"),
      :shared("/vacancies/*"),
      :shared("/leaders"),
      :shared_reply("GET /drafts/:id/preview"),
      :shared_reply("GET /joint/preview"),
      :untested("POST /joint/apply"),  // No manager may use it, so a scene tries it in each role.
    ],
    read_rows: test_db.rows,
  )
}
