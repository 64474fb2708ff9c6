// Naming a deputy, and what they can see and do. bars.tests has what they may not approve.
import json
import tasks
import server/scenarios { anonymous, set_peer, wait }
import server/test_db
import /src/clients {
  add_draft, admin, apply, apply_all, approve, approve_for, approved, by_deputy, conflict, content,
  hire, is_not_an_approver, name_deputy, open_vacancy, progress, race, reject, sees, submit,
  submitted, transfer, withdraw,
}
import /src/companies { Fate, set_up_fay_under_di, set_up_flo_under_ed }
import /src/main { with_server }

with scenarios

fn deputy_of(id: Str) -> Text? {
  reply = admin().get("/people/{id}")
  expect reply.status() == 200
  if reply.contains("deputy") { reply.text_at("deputy") } else { none }
}

// ## Naming a deputy

test "a manager names, replaces and ends their one deputy, whom anyone can look up" {
  with_server(() => {
    cast = set_up_fay_under_di(vacancies: [("di", 100_000)])
    expect deputy_of("ada") is none and name_deputy(cast.ada, "ada", "cy").status() == 204
    expect cast.ed.get("/people/ada").text_at("deputy") == "cy" and deputy_of("cy") is none
    expect name_deputy(cast.bo, "bo", "ada").status() == 204
    expect name_deputy(cast.ada, "ada", "bo").status() == 204 and deputy_of("ada") == "bo"
    for _ in 0..2 { expect cast.ada.delete("/people/ada/deputy").status() == 204 }
    expect deputy_of("ada") is none and deputy_of("bo") == "ada"
  })
}

test "a deputy has to be another manager" {
  with_server(() => {
    cast = set_up_fay_under_di(vacancies: [("di", 100_000)])
    _ = name_deputy(cast.ada, "ada", "cy")
    expect cast.gus.delete("/people/fay").status() == 204  // di still has a vacancy.
    for deputy in ["ada", "ed", "zed", "di", "fay", "gus", "service:admin", ""] {
      reply = name_deputy(cast.ada, "ada", deputy)
      expect reply.status() == 400 and reply.text_at("field") == "deputy"
    }

    for body in [`{}`, `{"deputy":null}`, `{"deputy":1}`] {
      reply = cast.ada.put("/people/ada/deputy", body)
      expect reply.status() == 400 and reply.text_at("field") == "deputy"
    }

    expect deputy_of("ada") == "cy"
  })
}

test "nobody names a deputy for someone else, and only a manager names one" {
  with_server(() => {
    cast = set_up_fay_under_di(vacancies: [("di", 100_000)])
    for client in [cast.bo, cast.cy, cast.ed, cast.gus, admin()] {
      for manager in ["ada", "ed", "gus", "zed", "Zed"] {
        for deputy in ["cy", ""] { expect name_deputy(client, manager, deputy).status() == 403 }
      }
    }

    expect name_deputy(anonymous(), "ada", "cy").status() == 401 and deputy_of("ada") is none
  })
}

test "only that person and personnel staff end an arrangement" {
  with_server(() => {
    cast = set_up_fay_under_di(vacancies: [("di", 100_000)])
    _ = name_deputy(cast.ada, "ada", "cy")
    for client in [cast.bo, cast.cy, cast.ed] {
      for manager in ["ada", "zed", "Zed"] {
        expect client.delete("/people/{manager}/deputy").status() == 403
      }
    }

    for manager in ["zed", "Zed"] {
      expect cast.gus.delete("/people/{manager}/deputy").status() == 404
    }

    expect cast.ed.delete("/people/ed/deputy").status() == 204 and deputy_of("ada") == "cy"
    for client in [cast.gus, admin()] { expect client.delete("/people/ada/deputy").status() == 204 }
    expect deputy_of("ada") is none
  })
}

test "an arrangement outlasts being a manager, and ends when either of the two leaves" {
  with_server(() => {
    cast = set_up_flo_under_ed()
    _ = name_deputy(cast.ada, "ada", "ed")
    _ = name_deputy(cast.cy, "cy", "ed")
    _ = name_deputy(cast.ed, "ed", "bo")
    _ = name_deputy(cast.bo, "bo", "ada")
    expect cast.gus.delete("/people/flo").status() == 204
    expect deputy_of("ada") == "ed" and deputy_of("ed") == "bo"

    expect cast.gus.delete("/people/ed").status() == 204
    expect deputy_of("ada") is none and deputy_of("cy") is none and deputy_of("bo") == "ada"
    expect test_db.rows("select manager from arrangement").size == 1
    expect cast.gus.delete("/people/ed/deputy").status() == 404
  })
}

test "someone who has stopped being a manager can end their arrangement, but not make another" {
  with_server(() => {
    cast = set_up_flo_under_ed()
    _ = name_deputy(cast.ed, "ed", "bo")
    _ = cast.gus.delete("/people/flo")
    expect name_deputy(cast.ed, "ed", "cy").status() == 403 and deputy_of("ed") == "bo"
    expect cast.ed.delete("/people/ed/deputy").status() == 204 and deputy_of("ed") is none
  })
}

// ## What a deputy sees

test "a deputy sees the drafts that their manager has to approve, and no others of theirs" {
  with_server(() => {
    cast = set_up_fay_under_di()
    path = submitted(cast.bo, [transfer("ed", "cy")])
    expect not sees(cast.cy, path)
    _ = name_deputy(cast.ada, "ada", "cy")
    expect sees(cast.cy, path)
    expect not sees(cast.cy, add_draft(cast.ada, [transfer("ed", "cy")]))
    expect not sees(cast.cy, submitted(cast.ada, [transfer("ed", "di")]))
    _ = approve(cast.ada, path)
    expect sees(cast.cy, path)
    _ = cast.ada.delete("/people/ada/deputy")
    expect not sees(cast.cy, path) and progress(path) == "approved 1 []"
  })
}

test "a deputy loses sight of a draft once it's neither pending nor approved" {
  fate = each(Fate.all)
  with_server(() => {
    cast = set_up_fay_under_di()
    _ = name_deputy(cast.ada, "ada", "cy")
    path = approved(cast.bo, [transfer("ed", "cy")], by: [cast.ada])
    expect sees(cast.cy, path)
    cast.end_wait(path, fate, mover: "ed")
    expect not sees(cast.cy, path)
  })
}

test "a deputy's own deputy gains nothing, and a replaced deputy loses what they had" {
  with_server(() => {
    cast = set_up_fay_under_di()
    path = submitted(cast.bo, [transfer("ed", "cy")])
    _ = name_deputy(cast.ada, "ada", "cy")
    _ = name_deputy(cast.cy, "cy", "di")
    expect not sees(cast.di, path)
    _ = name_deputy(cast.ada, "ada", "di")
    expect sees(cast.di, path) and not sees(cast.cy, path)
    expect progress(path) == `pending 1 ["ada"]`
  })
}

test "a deputy can't reject a draft or act as its author, even for the manager who wrote it" {
  with_server(() => {
    cast = set_up_fay_under_di()
    path = submitted(cast.ada, [transfer("ed", "cy")])
    _ = name_deputy(cast.ada, "ada", "cy")
    for reply in [
      reject(cast.cy, path),
      withdraw(cast.cy, path),
      submit(cast.cy, path),
      cast.cy.put(path, content([])),
      cast.cy.delete(path),
      apply(cast.cy, path),
    ] {
      expect reply.status() == 403
    }

    expect progress(path) == `pending 1 ["ada"]`
  })
}

test "a deputy sees nothing while they aren't a manager" {
  with_server(() => {
    cast = set_up_fay_under_di()
    path = submitted(cast.bo, [transfer("ed", "cy")])
    _ = name_deputy(cast.ada, "ada", "di")
    _ = cast.gus.delete("/people/fay")
    expect cast.di.get(path).status() == 403 and deputy_of("ada") == "di"
    _ = hire(admin(), "hal", "di")
    expect sees(cast.di, path)
    for id in ["hal", "di"] { expect cast.gus.delete("/people/{id}").status() == 204 }
    expect deputy_of("ada") is none
  })
}

// ## Approving for a manager

test "a deputy gives their manager's approval, and the draft shows that for good" {
  with_server(() => {
    cast = set_up_fay_under_di()
    path = submitted(cast.bo, [transfer("ed", "cy")])
    expect approve_for(cast.cy, path, "ada").status() == 404
    _ = name_deputy(cast.ada, "ada", "cy")
    expect cast.cy.get("{path}/preview").text_at("approvals.0.approver") == "ada"
    reply = approve_for(cast.cy, path, "ada")
    expect reply.text_at("status") == "approved" and reply.json_at("approved_by") == `["ada"]`
    expect reply.json_at("by_deputy") == `{"ada":"cy"}`

    expect apply(cast.gus, path).json_at("by_deputy") == `{"ada":"cy"}`
    expect cast.bo.get(path).json_at("by_deputy") == `{"ada":"cy"}`
    expect not sees(cast.cy, path) and approve_for(cast.cy, path, "ada").status() == 404
    for id in ["gus", "ed", "cy"] { expect admin().delete("/people/{id}").status() == 204 }
    expect by_deputy(path) == `{"ada":"cy"}`
  })
}

test "a deputy approves for nobody else, and gets the other refusals first" {
  with_server(() => {
    cast = set_up_fay_under_di()
    path = submitted(cast.bo, [transfer("ed", "cy")])
    _ = name_deputy(cast.ada, "ada", "cy")
    _ = name_deputy(cast.bo, "bo", "cy")
    expect is_not_an_approver(approve(cast.cy, path))
    for other in ["bo", "cy", "zed", "Ada", "", "\0"] {
      expect is_not_an_approver(approve_for(cast.cy, path, other))
    }

    for client in [cast.bo, cast.gus, admin()] {
      expect is_not_an_approver(approve_for(client, path, "ada"))
    }

    for client in [cast.cy, cast.bo] {
      expect conflict(approve_for(client, path, "ada", round: 2)) == "old_round"
    }

    expect progress(path) == `pending 1 ["ada"]`
    _ = withdraw(cast.bo, path)
    expect conflict(approve_for(cast.bo, path, "ada")) == "not_submitted"
  })
}

test "whichever approval comes first stands, in person or by any deputy" {
  with_server(() => {
    cast = set_up_fay_under_di()
    paths = List.filled_by(2, _ => submitted(cast.bo, [transfer("ed", "cy")]))
    _ = name_deputy(cast.ada, "ada", "cy")
    expect approve_for(cast.ada, paths[0], "ada").status() == 200
    for path in paths { expect approve_for(cast.cy, path, "ada").status() == 200 }
    _ = name_deputy(cast.ada, "ada", "di")
    for path in paths {
      expect approve_for(cast.di, path, "ada").status() == 200
      expect approve(cast.ada, path).status() == 200
    }

    expect by_deputy(paths[0]) is none and by_deputy(paths[1]) == `{"ada":"cy"}`
  })
}

test "a deputy's approval outlasts the arrangement, but not its round" {
  with_server(() => {
    cast = set_up_fay_under_di()
    path = submitted(cast.bo, [transfer("ed", "cy")])
    _ = name_deputy(cast.ada, "ada", "cy")
    _ = approve_for(cast.cy, path, "ada")
    for _ in 0..2 { expect cast.gus.delete("/people/ada/deputy").status() == 204 }
    expect not sees(cast.cy, path)
    expect progress(path) == "approved 1 []" and by_deputy(path) == `{"ada":"cy"}`

    expect not withdraw(cast.bo, path).contains("by_deputy")
    _ = submit(cast.bo, path)
    expect progress(path) == `pending 2 ["ada"]` and by_deputy(path) is none
    _ = approve(cast.ada, path, round: 2)
    expect by_deputy(path) is none
  })
}

test "a deputy's approval goes with the rest, however they're voided" {
  with_server(() => {
    cast = set_up_fay_under_di()
    _ = name_deputy(cast.ada, "ada", "cy")
    for fate in [Fate.edited, Fate.withdrawn, Fate.rejected, Fate.outdated] {
      path = submitted(cast.bo, [transfer("ed", "cy")])
      expect approve_for(cast.cy, path, "ada").status() == 200
      cast.end_wait(path, fate, mover: "ed")
      expect by_deputy(path) is none
    }

    paths = List.filled_by(2, _ => submitted(cast.bo, [transfer("fay", "cy")]))
    for path in paths { _ = approve_for(cast.cy, path, "ada") }
    expect apply_all(cast.gus, [paths[0]]).status() == 200
    expect progress(paths[1]) == `pending 2 ["cy"]` and by_deputy(paths[1]) is none
  })
}

test "a deputy who is also an approver gives each approval by itself" {
  with_server(() => {
    cast = set_up_fay_under_di()
    path = submitted(cast.bo, [transfer("gus", "bo"), transfer("fay", "bo")])
    _ = name_deputy(cast.ada, "ada", "bo")
    _ = approve_for(cast.bo, path, "ada")
    expect progress(path) == `pending 1 ["bo"]`
    _ = approve(cast.bo, path)
    expect progress(path) == "approved 1 []" and by_deputy(path) == `{"ada":"bo"}`
  })
}

test "one deputy can approve for several managers, but only for those who named them" {
  with_server(() => {
    cast = set_up_fay_under_di()
    path = submitted(cast.bo, [transfer("gus", "bo"), transfer("fay", "bo")])
    _ = name_deputy(cast.ada, "ada", "bo")
    _ = name_deputy(cast.bo, "bo", "di")
    expect is_not_an_approver(approve_for(cast.di, path, "ada"))
    _ = name_deputy(cast.ada, "ada", "di")
    for manager in ["bo", "ada"] { _ = approve_for(cast.di, path, manager) }
    expect json.decode<Map<Text, Text>>(by_deputy(path) else "")
      == Map.of_pairs([("ada", "di"), ("bo", "di")])
  })
}

test "personnel staff can't approve as a deputy while they aren't a manager" {
  with_server(() => {
    cast = set_up_fay_under_di()
    path = submitted(cast.bo, [transfer("ed", "cy")])
    _ = hire(admin(), "hal", "gus")
    expect name_deputy(cast.ada, "ada", "gus").status() == 204
    _ = admin().delete("/people/hal")
    expect is_not_an_approver(approve_for(cast.gus, path, "ada"))
    _ = hire(admin(), "ida", "gus")
    expect approve_for(cast.gus, path, "ada").text_at("status") == "approved"
  })
}

test "a former deputy's retry doesn't show the draft, and a retry doesn't name a deputy again" {
  with_server(() => {
    cast = set_up_fay_under_di()
    path = submitted(cast.bo, [transfer("ed", "cy")])
    ada = cast.ada.with_header("idempotency-key", "once")
    cy = cast.cy.with_header("idempotency-key", "once")
    _ = name_deputy(ada, "ada", "cy")
    expect approve_for(cy, path, "ada").status() == 200
    _ = cast.ada.delete("/people/ada/deputy")
    expect name_deputy(ada, "ada", "cy").status() == 204 and deputy_of("ada") is none
    expect conflict(approve_for(cy, path, "ada")) == "already_done"
  })
}

// ## Races

test "of a manager and their deputy who approve at once, both succeed and the first stands" {
  with_server(() => {
    cast = set_up_fay_under_di()
    path = submitted(cast.bo, [transfer("ed", "cy")])
    _ = name_deputy(cast.ada, "ada", "cy")
    replies = race(() => approve_for(cast.cy, path, "ada"), () => approve(cast.ada, path))
    for reply in [replies.0, replies.1] {
      expect reply.text_at("status") == "approved" and reply.body == admin().get(path).body
    }
  })
}

type Ending = ended | replaced | demoted

// The database is asked directly, since a read through the server can itself put two writes in
// order.
test "no deputy's approval lands after the reply to what ended their rights" {
  ending = each(Ending.all)
  with_server(() => {
    cast = set_up_fay_under_di()
    path = submitted(cast.bo, [transfer("ed", "cy")])
    _ = name_deputy(cast.ada, "ada", "di")
    set_peer("sql", :slow(100ms))
    (_, approvals_then) = tasks.all(
      () => {
        wait(1s)
        approve_for(cast.di, path, "ada")
      },
      () => {
        wait(100ms * each(0..20))
        reply = match ending {
          :ended => cast.ada.delete("/people/ada/deputy")
          :replaced => name_deputy(cast.ada, "ada", "cy")
          :demoted => cast.gus.delete("/people/fay")
        }

        expect reply.status() == 204
        test_db.rows("select approved_by::text from draft")
      },
    )
    expect test_db.rows("select approved_by::text from draft") == approvals_then
  })
}

test "of two deputies who are named at once, just one is left with the rights" {
  with_server(() => {
    cast = set_up_fay_under_di()
    path = submitted(cast.bo, [transfer("ed", "cy")])
    replies =
      race(() => name_deputy(cast.ada, "ada", "cy"), () => name_deputy(cast.ada, "ada", "di"))
    expect replies.0.status() == 204 and replies.1.status() == 204
    expect sees(cast.cy, path) == (deputy_of("ada") == "cy")
    expect sees(cast.di, path) == (deputy_of("ada") == "di")
  })
}

test "a deputy who is named as they leave doesn't stay one" {
  with_server(() => {
    cast = set_up_fay_under_di()
    (_, leaving) = race(
      () => name_deputy(cast.ada, "ada", "di"),
      () => {
        _ = cast.gus.delete("/people/fay")
        cast.gus.delete("/people/di")
      },
    )

    expect leaving.status() == 204 and deputy_of("ada") is none
  })
}

test "a departure that takes seconds gets through while a manager keeps changing deputies" {
  with_server(() => {
    cast = set_up_fay_under_di()
    for _ in 0..20 { _ = submitted(cast.ada, [open_vacancy("cy")]) }
    set_peer("sql", :slow(100ms))
    (reply, _) = tasks.all(
      () => cast.gus.delete("/people/ed"),
      () => {
        for _ in 0..40 {
          for deputy in ["bo", "cy"] { expect name_deputy(cast.ada, "ada", deputy).status() == 204 }
        }
      },
    )

    expect reply.status() == 204
  })
}
