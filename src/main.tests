// These tests run the real server beside an empty database, on a simulated network and clock.
import keys { FakeKeys }
import tasks
import server/db { Schema }
import server/scenarios { Reply, anonymous }
import server/test_db
import ./clients {
  add_draft, admin, admin_token, approve, conflict, content, hire, manager_of, open_vacancy,
  progress, set_up_company, signed_in, submit, transfer, with_token,
}

with scenarios

// The test database accepts any client, so its password is empty.
with Keys, KeyChecks =
  FakeKeys.with_keys([("DATABASE_URL", "".bytes), ("ADMIN_TOKEN", admin_token.bytes)])

fn with_server(scene: fn()) { test_db.run(main, database.Migrations.steps, scene) }

// ## People

test "the directory starts empty, and is closed to strangers" {
  with_server(() => {
    expect admin().get("/people").int_at("items.size") == 0
    expect anonymous().get("/people").status() == 401
    expect with_token("eve", "a guess at the admin's token").get("/people").status() == 401
  })
}

test "personnel staff hire people, but only into the one tree" {
  with_server(() => {
    cast = set_up_company()
    expect hire(cast.ada, "hal", "bo").status() == 403
    expect conflict(hire(cast.gus, "hal", none)) == "several_tops"
    expect conflict(hire(cast.gus, "hal", "zed")) == "unknown_manager"
    expect conflict(hire(cast.gus, "hal", "hal")) == "reporting_loop"
    expect conflict(hire(cast.gus, "di", "cy")) == "id_taken"
    expect hire(cast.gus, "service:admin", "bo").status() == 400
    expect hire(cast.gus, "hal", "bo", -1).status() == 400
    expect hire(cast.gus, "hal", "bo").status() == 201
    expect cast.di.get("/people?manager=bo").int_at("items.size") == 3
  })
}

test "of two people who are hired as the top at once, only one gets in" {
  with_server(() => {
    statuses = tasks.map_index(2, i => hire(admin(), "top{i}", none).status())
    expect statuses.sorted() == [201, 409]
  })
}

test "a salary is shown only to its earner and to personnel staff" {
  with_server(() => {
    cast = set_up_company()
    for client in [cast.di, cast.gus] {
      expect client.get("/people/di").json_at("salary") == "80.00"
    }

    for path in ["/people", "/people/bo"] { expect not cast.di.get(path).contains("salary") }
  })
}

test "personnel staff change someone's details, but not their manager" {
  with_server(() => {
    cast = set_up_company()
    expect cast.bo.patch("/people/di", `{"salary":90.5}`).status() == 403
    expect cast.gus.patch("/people/di", `{"salary":90.5}`).status() == 204
    expect cast.gus.patch("/people/di", `{"manager":"cy"}`).status() == 400
    expect cast.di.get("/people/di").json_at("salary") == "90.50" and manager_of("di") == "bo"
  })
}

test "only the admin hands out tokens, and a replaced or revoked token stops working" {
  with_server(() => {
    cast = set_up_company()
    expect cast.gus.post("/people/ada/token", `{}`).status() == 403
    expect cast.gus.delete("/people/ada/token").status() == 403
    renewed = signed_in("ada")
    expect cast.ada.get("/people").status() == 401 and renewed.get("/people").status() == 200
    expect admin().delete("/people/ada/token").status() == 204
    expect renewed.get("/people").status() == 401
  })
}

test "managers and personnel staff see the figures under every leader" {
  with_server(() => {
    cast = set_up_company()
    for path in ["/leaders", "/vacancies"] { expect cast.di.get(path).status() == 403 }
    for client in [cast.ed, cast.gus] {
      reply = client.get("/leaders")
      expect reply.int_at("leaders.size") == 4 and reply.text_at("leaders.0.id") == "ada"
      expect reply.int_at("leaders.0.headcount") == 6 and reply.int_at("leaders.0.layers") == 3
      expect reply.json_at("leaders.0.payroll") == "630.00"
    }
  })
}

// ## Drafting

test "only managers write drafts" {
  with_server(() => {
    cast = set_up_company()
    for client in [cast.di, cast.gus, admin()] {
      expect client.post("/drafts", content([])).status() == 403
    }

    expect cast.ed.post("/drafts", content([`{"type":"merge"}`])).status() == 400
    expect cast.ed.post("/drafts", content([])).text_at("status") == "editing"
  })
}

test "a new draft is hidden from other managers, and only its author edits it" {
  with_server(() => {
    cast = set_up_company()
    path = add_draft(cast.ed, [transfer("flo", "cy")])
    edited = content([transfer("flo", "di")])
    expect cast.ada.get("/drafts").int_at("items.size") == 0
    expect cast.ada.get(path).status() == 404 and cast.ada.delete(path).status() == 404
    expect cast.ada.put(path, edited).status() == 404 and cast.gus.put(path, edited).status() == 403
    expect cast.ed.put(path, edited).status() == 200
    expect cast.gus.get(path).json_at("changes.0") == transfer("flo", "di")
    expect cast.gus.get("/drafts?status=editing").int_at("items.size") == 1
    expect cast.gus.get("/drafts?status=pending").int_at("items.size") == 0
    expect cast.ed.delete(path).status() == 204 and cast.ed.get(path).status() == 404
  })
}

test "a manager has a quota of open drafts" {
  with_server(() => {
    cast = set_up_company()
    paths = List.filled_by(100, _ => add_draft(cast.ed, []))
    expect conflict(cast.ed.post("/drafts", content([]))) == "too_many_drafts"
    expect cast.bo.post("/drafts", content([])).status() == 201
    expect cast.gus.delete(paths[0]).status() == 204
    expect cast.ed.post("/drafts", content([])).status() == 201
  })
}

test "a retry with the same key doesn't add a second draft" {
  with_server(() => {
    ed = set_up_company().ed.with_header("idempotency-key", "once")
    first = add_draft(ed, [transfer("flo", "cy")])
    expect add_draft(ed, [transfer("flo", "cy")]) == first
    expect ed.get("/drafts").int_at("items.size") == 1
  })
}

// ## Previews

fn figures_at(reply: Reply, path: Str) -> Text {
  fields = ["direct_reports", "headcount", "payroll", "layers", "vacancies", "vacancy_payroll"]
  fields.map(field => reply.json_at("{path}.{field}")).join(" ")
}

fn comparisons(reply: Reply) -> List<Text> {
  List.filled_by(reply.int_at("leaders.size"), index => {
    at = "leaders.{index}"
    "{reply.text_at("{at}.id")}: {figures_at(reply, "{at}.before")} to {figures_at(reply, "{at}.after")}"
  })
}

test "a preview compares the figures under every leader, and moves nobody" {
  with_server(() => {
    cast = set_up_company()
    path = add_draft(cast.ed, [transfer("flo", "gus"), open_vacancy("di")])
    reply = cast.ed.get("{path}/preview")
    expect comparisons(reply) == [
      "ada: 2 6 630.00 3 0 0.00 to 2 6 630.00 3 1 99.00",
      "bo: 2 3 140.00 2 0 0.00 to 2 2 120.00 1 1 99.00",
      "cy: 1 1 10.00 1 0 0.00 to 1 2 30.00 2 0 0.00",
      "di: 0 0 0.00 0 0 0.00 to 0 0 0.00 0 1 99.00",
      "ed: 1 1 20.00 1 0 0.00 to 0 0 0.00 0 0 0.00",
      "gus: 0 0 0.00 0 0 0.00 to 1 1 20.00 1 0 0.00",
    ]
    expect reply.json_at("approvals")
      == `[{"change":0,"person":"flo","approver":"ada"},{"change":1,"approver":"bo"}]`
    expect manager_of("flo") == "ed" and cast.cy.get("{path}/preview").status() == 404
  })
}

test "a preview can leave out the leaders who aren't affected" {
  with_server(() => {
    cast = set_up_company()
    path = add_draft(cast.bo, [transfer("flo", "di")])
    expect cast.bo.get("{path}/preview").int_at("leaders.size") == 5
    expect cast.bo.get("{path}/preview?changed_only=true").int_at("leaders.size") == 2
  })
}

test "a preview says how a draft's moves clash" {
  with_server(() => {
    cast = set_up_company()
    path = add_draft(cast.bo, [transfer("bo", "cy"), transfer("cy", "bo")])
    expect cast.bo.get("{path}/preview").body
      == `{"clashes":[{"kind":"reporting_loop","people":["bo","cy"]}],"approvals":[],"leaders":[]}`
  })
}

// ## Approvals

test "only its author submits a draft, and not if it's empty or has clashes" {
  with_server(() => {
    cast = set_up_company()
    expect conflict(cast.ed.post("{add_draft(cast.ed, [])}/submit", "")) == "empty_draft"
    looped = add_draft(cast.ed, [transfer("ed", "flo")])
    expect conflict(cast.ed.post("{looped}/submit", "")) == "clash"
    path = add_draft(cast.ed, [transfer("flo", "di")])
    expect cast.gus.post("{path}/submit", "").status() == 403
    expect cast.ed.post("{path}/submit", "").status() == 200
    expect conflict(cast.ed.post("{path}/submit", "")) == "already_submitted"
  })
}

test "nobody can approve in the approver's place, however high they are" {
  with_server(() => {
    cast = set_up_company()
    path = submit(cast.ed, [transfer("flo", "di")])
    for client in [cast.ed, cast.di, cast.gus, admin()] {
      expect approve(client, path).status() == 403
    }

    expect approve(cast.ada, path).status() == 404
    expect progress(path) == `pending 1 ["bo"]`
    expect cast.bo.get("/drafts?status=pending").int_at("items.size") == 1
    expect cast.ed.get("/drafts?status=approved").int_at("items.size") == 0
    expect approve(cast.bo, path).text_at("status") == "approved"
  })
}

test "approvals that arrive at once all count" {
  with_server(() => {
    cast = set_up_company()
    path = submit(cast.ed, [transfer("flo", "di"), transfer("gus", "bo")])
    clients = [cast.ada, cast.bo]
    expect tasks.map_index(2, i => approve(clients[i], path).status()) == [200, 200]
    expect progress(path) == "approved 1 []"
  })
}

test "an edit voids the approvals, and one for the old text is refused" {
  with_server(() => {
    cast = set_up_company()
    path = submit(cast.ed, [transfer("flo", "di")])
    _ = approve(cast.bo, path)
    expect cast.ed.put(path, content([transfer("di", "ed")])).json_at("approved_by") == "[]"
    _ = cast.ed.post("{path}/submit", "")
    expect conflict(approve(cast.bo, path)) == "old_round"
    expect progress(path) == `pending 2 ["bo"]`
  })
}

test "a draft can be rejected with a reason, submitted again and withdrawn" {
  with_server(() => {
    cast = set_up_company()
    path = submit(cast.ed, [transfer("flo", "di"), transfer("gus", "bo")])
    _ = approve(cast.ada, path)
    rejection = `{"round":1,"reason":"Not this quarter"}`
    expect cast.ed.post("{path}/reject", rejection).status() == 403
    expect cast.bo.post("{path}/reject", rejection).text_at("rejected_by") == "bo"
    expect cast.ed.get(path).text_at("rejection_reason") == "Not this quarter"
    expect conflict(approve(cast.bo, path)) == "not_submitted"

    expect not cast.ed.post("{path}/submit", "").contains("reject")
    expect progress(path) == `pending 2 ["ada","bo"]`
    expect cast.bo.post("{path}/withdraw", "").status() == 403
    expect cast.ed.post("{path}/withdraw", "").text_at("status") == "editing"
    expect cast.bo.get(path).status() == 404
  })
}
