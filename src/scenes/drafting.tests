// Writing drafts, and previewing them.
import server/scenarios
import /src/clients {
  add_draft, admin, comparisons, conflict, content, hire, manager_of, open_vacancy, submit,
  transfer,
}
import /src/companies { set_up_flo_under_ed }
import /src/main { with_server }

with scenarios

// ## Drafting

test "only managers write drafts" {
  with_server(() => {
    cast = set_up_flo_under_ed()
    for client in [cast.di, cast.gus, admin()] {
      expect client.post("/drafts", content([])).status() == 403
    }

    expect cast.ed.post("/drafts", content([`{"type":"merge"}`])).status() == 400
    expect cast.ed.post("/drafts", content([])).text_at("status") == "editing"
  })
}

test "personnel staff who have stopped being managers can't go on drafting" {
  with_server(() => {
    cast = set_up_flo_under_ed()
    _ = hire(admin(), "hal", "gus")
    path = add_draft(cast.gus, [transfer("flo", "di")])
    _ = admin().delete("/people/hal")
    expect cast.gus.put(path, content([transfer("bo", "gus")])).status() == 403
    expect submit(cast.gus, path).status() == 403
    expect cast.gus.get(path).status() == 200 and cast.gus.delete(path).status() == 204
  })
}

test "a new draft is hidden from other managers, and only its author edits it" {
  with_server(() => {
    cast = set_up_flo_under_ed()
    path = add_draft(cast.ed, [transfer("flo", "cy")])
    edited = content([transfer("flo", "di")])
    expect cast.ada.get("/drafts").int_at("items.size") == 0
    expect cast.ada.get(path).status() == 404 and cast.ada.delete(path).status() == 404
    expect cast.ada.put(path, edited).status() == 404 and cast.gus.put(path, edited).status() == 403
    expect cast.ed.put(path, edited).status() == 200
    expect cast.gus.get(path).json_at("changes.0") == transfer("flo", "di")
    expect cast.gus.get("/drafts?status=editing").int_at("items.size") == 1
    expect cast.gus.get("/drafts?status=pending").int_at("items.size") == 0
    expect cast.ed.delete(path).status() == 204 and cast.ed.get(path).status() == 404
  })
}

test "a manager has a quota of open drafts" {
  with_server(() => {
    cast = set_up_flo_under_ed()
    paths = List.filled_by(100, _ => add_draft(cast.ed, []))
    expect conflict(cast.ed.post("/drafts", content([]))) == "too_many_drafts"
    expect cast.bo.post("/drafts", content([])).status() == 201
    expect cast.gus.delete(paths[0]).status() == 204
    expect cast.ed.post("/drafts", content([])).status() == 201
  })
}

// ## Previews

test "a preview compares the figures under every leader, and moves nobody" {
  with_server(() => {
    cast = set_up_flo_under_ed()
    path = add_draft(cast.ed, [transfer("flo", "gus"), open_vacancy("di")])
    reply = cast.ed.get("{path}/preview")
    expect comparisons(reply) == [
      "ada: 2 6 630.00 3 0 0.00 to 2 6 630.00 3 1 99.00",
      "bo: 2 3 140.00 2 0 0.00 to 2 2 120.00 1 1 99.00",
      "cy: 1 1 10.00 1 0 0.00 to 1 2 30.00 2 0 0.00",
      "di: 0 0 0.00 0 0 0.00 to 0 0 0.00 0 1 99.00",
      "ed: 1 1 20.00 1 0 0.00 to 0 0 0.00 0 0 0.00",
      "gus: 0 0 0.00 0 0 0.00 to 1 1 20.00 1 0 0.00",
    ]
    expect reply.json_at("approvals")
      == `[{"change":0,"person":"flo","approver":"ada"},{"change":1,"approver":"bo"}]`
    expect manager_of("flo") == "ed" and cast.cy.get("{path}/preview").status() == 404
  })
}

test "a preview can leave out the leaders who aren't affected" {
  with_server(() => {
    cast = set_up_flo_under_ed()
    path = add_draft(cast.bo, [transfer("flo", "di")])
    expect cast.bo.get("{path}/preview").int_at("leaders.size") == 5
    expect cast.bo.get("{path}/preview?changed_only=true").int_at("leaders.size") == 2
  })
}

test "a preview says how a draft's moves clash" {
  with_server(() => {
    cast = set_up_flo_under_ed()
    path = add_draft(cast.bo, [transfer("bo", "cy"), transfer("cy", "bo")])
    expect cast.bo.get("{path}/preview").body
      == `{"clashes":[{"kind":"reporting_loop","people":["bo","cy"]}],"approvals":[],"leaders":[]}`
  })
}
