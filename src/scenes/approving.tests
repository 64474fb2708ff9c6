// Submitting, approving and rejecting a draft.
import tasks
import server/scenarios
import /src/clients {
  add_draft, admin, approve, bad_field, conflict, content, progress, reject, submit, submitted,
  transfer, withdraw,
}
import /src/companies { set_up_fay_under_di, set_up_flo_under_ed }
import /src/main { with_server }

with scenarios

test "only its author submits a draft, and not if it's empty or has clashes" {
  with_server(() => {
    cast = set_up_flo_under_ed()
    expect conflict(submit(cast.ed, add_draft(cast.ed, []))) == "empty_draft"
    looped = add_draft(cast.ed, [transfer("ed", "flo")])
    expect conflict(submit(cast.ed, looped)) == "clash"
    path = add_draft(cast.ed, [transfer("flo", "di")])
    expect submit(cast.gus, path).status() == 403
    expect submit(cast.ed, path).status() == 200
    expect conflict(submit(cast.ed, path)) == "already_submitted"
  })
}

test "nobody can approve in the approver's place, however high they are" {
  with_server(() => {
    cast = set_up_flo_under_ed()
    path = submitted(cast.ed, [transfer("flo", "di")])
    for client in [cast.ed, cast.di, cast.gus, admin()] {
      expect approve(client, path).status() == 403
    }

    expect approve(cast.ada, path).status() == 404
    expect progress(path) == `pending 1 ["bo"]`
    expect cast.bo.get("/drafts?status=pending").int_at("items.size") == 1
    expect cast.ed.get("/drafts?status=approved").int_at("items.size") == 0
    expect approve(cast.bo, path).text_at("status") == "approved"
  })
}

test "approvals that arrive at once all count" {
  with_server(() => {
    cast = set_up_flo_under_ed()
    path = submitted(cast.ed, [transfer("flo", "di"), transfer("gus", "bo")])
    clients = [cast.ada, cast.bo]
    expect tasks.map_index(2, i => approve(clients[i], path).status()) == [200, 200]
    expect progress(path) == "approved 1 []"
  })
}

test "an edit voids the approvals, and one for the old text is refused" {
  with_server(() => {
    cast = set_up_flo_under_ed()
    path = submitted(cast.ed, [transfer("flo", "di")])
    _ = approve(cast.bo, path)
    expect cast.ed.put(path, content([transfer("di", "ed")])).json_at("approved_by") == "[]"
    _ = submit(cast.ed, path)
    expect conflict(approve(cast.bo, path)) == "old_round"
    expect progress(path) == `pending 2 ["bo"]`
  })
}

test "a draft can be rejected with a reason, submitted again and withdrawn" {
  with_server(() => {
    cast = set_up_flo_under_ed()
    path = submitted(cast.ed, [transfer("flo", "di"), transfer("gus", "bo")])
    _ = approve(cast.ada, path)
    expect reject(cast.ed, path).status() == 403
    expect reject(cast.bo, path, reason: "Not this quarter").text_at("rejected_by") == "bo"
    expect cast.ed.get(path).text_at("rejection_reason") == "Not this quarter"
    expect conflict(approve(cast.bo, path)) == "not_submitted"

    expect not submit(cast.ed, path).contains("reject")
    expect progress(path) == `pending 2 ["ada","bo"]`
    expect withdraw(cast.bo, path).status() == 403
    expect withdraw(cast.ed, path).text_at("status") == "editing"
    expect cast.bo.get(path).status() == 404
  })
}

test "a rejection's reason is 1 to 2,000 characters, and isn't blank" {
  with_server(() => {
    cast = set_up_fay_under_di()
    path = submitted(cast.bo, [transfer("ed", "cy")])
    expect bad_field(reject(cast.ada, path, reason: " ")) == "reason"
    expect bad_field(reject(cast.ada, path, reason: "é".repeat(2001))) == "reason"
    expect reject(cast.ada, path, reason: "é".repeat(2000)).text_at("status") == "rejected"
  })
}
