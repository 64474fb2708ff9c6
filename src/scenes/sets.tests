// Previewing and applying several drafts together.
import tasks
import server/scenarios { Reply, anonymous, set_peer, wait }
import server/test_db
import /src/clients {
  add_draft, admin, apply, apply_all, apply_rounds, approve, approved, close_vacancy, comparisons,
  conflict, content, figures_at, fill_vacancy, in_database, joint_preview, manager_of,
  many_vacancies, new_team, open_vacancy, overtaken, progress, race, reorganize, submit, submitted,
  transfer,
}
import /src/companies { set_up_fay_under_di, set_up_flo_under_ed }
import /src/main { with_server }

with scenarios

// The code of a reply that has to be a 409, and the path of the draft that it's about.
fn conflict_over(reply: Reply) -> Text { "{conflict(reply)} /drafts/{reply.text_at("field")}" }

fn figures_of(id: Str) -> Text {
  reply = admin().get("/leaders")
  places = List.filled_by(reply.int_at("leaders.size"), index => "leaders.{index}")
  figures_at(
    reply,
    places.first_where(at => reply.text_at("{at}.id") == id) else panic("they lead"),
  )
}

test "a set adds up its drafts, needs the approvals that each does alone, and is applied as shown" {
  with_server(() => {
    cast = set_up_fay_under_di(vacancies: [("di", 100_000)])
    a = approved(cast.bo, [transfer("di", "cy")], by: [cast.ada])
    b = approved(cast.bo, [transfer("ed", "di")])
    reply = cast.gus.get(joint_preview([b, a]))
    expect reply.json_at("approvals")
      == `[{"draft":2,"change":0,"person":"di","approver":"ada"},`
        + `{"draft":3,"change":0,"person":"ed","approver":"bo"}]`
    expect comparisons(reply).has("cy: 1 1 60000.00 1 0 0.00 to 2 4 300000.00 2 1 100000.00")
    expect cast.gus.get(joint_preview([a, b])).body == reply.body
    expect manager_of("di") == "bo"

    set_peer("sql", :slow(100ms))  // so that time passes while it's applied
    expect apply_all(cast.gus, [b, a]).body == `{"applied":[2,3]}`
    expect figures_of("cy") == "2 4 300000.00 2 1 100000.00"
    for path in [a, b] {
      expect progress(path) == "applied 1 []" and cast.gus.get(path).text_at("applied_by") == "gus"
    }

    expect cast.gus.get(a).text_at("applied_at") == cast.gus.get(b).text_at("applied_at")
  })
}

test "a joint preview takes drafts that aren't submitted, and can leave out unaffected leaders" {
  with_server(() => {
    bo = set_up_fay_under_di(vacancies: [("di", 100_000)]).bo
    both = joint_preview([add_draft(bo, [transfer("fay", "ed")]), add_draft(bo, [])])
    expect bo.get(both).int_at("leaders.size") == 5
    expect bo.get("{both}&changed_only=true").int_at("leaders.size") == 2
  })
}

test "a joint preview is for those who may see every draft, and doesn't say which one is hidden" {
  with_server(() => {
    cast = set_up_fay_under_di(vacancies: [("di", 100_000)])
    a = approved(cast.bo, [transfer("di", "cy")], by: [cast.ada])
    b = approved(cast.bo, [transfer("ed", "di")])
    expect cast.bo.get(joint_preview([a, b])).status() == 200
    hidden = cast.ada.get(joint_preview([a, b]))
    missing = cast.ada.get(joint_preview([a, "/drafts/99"]))
    expect hidden.status() == 404 and missing.status() == 404 and hidden.body == missing.body
    for paths in [[a, b], [a, a]] { expect cast.ed.get(joint_preview(paths)).status() == 403 }
    expect cast.bo.get(joint_preview([a, a])).status() == 400
    for paths in [[a, b], [a, a]] { expect apply_all(cast.bo, paths).status() == 403 }

    _ = apply(cast.gus, b)
    _ = apply(cast.gus, a)
    expect cast.ada.get(joint_preview([a, b])).status() == 404
    expect conflict_over(cast.gus.get(joint_preview([b, a]))) == "already_applied {a}"
  })
}

test "a set is 1 to 50 different drafts" {
  with_server(() => {
    cast = set_up_fay_under_di(vacancies: [("di", 100_000)])
    paths = List.filled_by(51, _ => add_draft(cast.bo, [open_vacancy("di")]))
    for size in [1, 50] {
      expect cast.gus.get(joint_preview(paths[..size])).status() == 200
    }

    for size in [0, 51] {
      expect cast.gus.get(joint_preview(paths[..size])).status() == 400
    }

    expect cast.gus.get("/joint/preview").status() == 400
    for list in ["2,", ",2", "2,,3", "two", "2.5", "2,02", "99,99", "2&drafts=3"] {
      expect cast.gus.get("/joint/preview?drafts={list}").status() == 400
    }

    for size in [1, 50] {
      expect conflict(apply_all(cast.gus, paths[..size])) == "not_submitted"
    }

    for size in [0, 51] { expect apply_all(cast.gus, paths[..size]).status() == 400 }
    expect apply_rounds(cast.gus, [("/drafts/99", 1), ("/drafts/99", 2)]).status() == 400
  })
}

test "drafts that are fine alone can make a loop together" {
  with_server(() => {
    cast = set_up_fay_under_di(vacancies: [("di", 100_000)])
    paths = [
      approved(cast.bo, [transfer("bo", "gus")], by: [cast.ada]),
      approved(cast.bo, [transfer("cy", "fay")], by: [cast.ada]),
      approved(cast.bo, [transfer("ed", "di")]),
    ]
    expect cast.gus.get(joint_preview(paths)).body
      == `{"clashes":[{"kind":"reporting_loop","people":["bo","gus","cy","fay","di"],`
        + `"drafts":[2,3]}],"approvals":[],"leaders":[]}`
    before = cast.gus.get("/people").body
    expect conflict(apply_all(cast.gus, paths)) == "clash"
    expect cast.gus.get("/people").body == before
    for path in paths { expect progress(path) == "approved 1 []" }
  })
}

test "the same transfer in two drafts is one move, which each needs approved" {
  with_server(() => {
    cast = set_up_fay_under_di(vacancies: [("di", 100_000)])
    a = approved(cast.bo, [transfer("ed", "cy")], by: [cast.ada])
    b = approved(cast.bo, [transfer("ed", "cy")], by: [cast.ada])
    c = approved(cast.bo, [fill_vacancy(1, "ed")], by: [cast.bo, cast.ada])
    expect cast.gus.get(joint_preview([a, c])).json_at("clashes")
      == `[{"kind":"moved_twice","people":["ed"],"drafts":[2,4]}]`
    reply = cast.gus.get(joint_preview([a, b]))
    expect reply.json_at("clashes") == "[]" and reply.int_at("approvals.size") == 2
    for index in 0..2 { expect reply.text_at("approvals.{index}.approver") == "ada" }
    expect apply_all(cast.gus, [a, b]).status() == 200
    expect figures_of("cy") == "2 2 140000.00 1 0 0.00"
    expect progress(c) == `pending 2 ["ada"]` and overtaken(c) == `["ed"]`
  })
}

test "a set can hold just 50,000 changes, counting a team's members and shared transfers" {
  set_time_limit(10m)
  with_server(() => {
    cast = set_up_fay_under_di(vacancies: [("di", 100_000)])
    paths = [10_000, 10_000, 10_000, 10_000, 9_999].map(
      size => add_draft(cast.bo, many_vacancies(size - 1) + [transfer("ed", "cy")])
    )
    one = add_draft(cast.bo, many_vacancies(1))
    two = add_draft(cast.bo, [new_team("di", ["gus"])])
    expect cast.gus.get(joint_preview(paths + [one])).status() == 200
    expect conflict(cast.gus.get(joint_preview(paths + [two]))) == "too_many_changes"
    expect conflict(cast.gus.get(joint_preview(paths + [two, "/drafts/1"]))) == "already_applied"
  })
}

test "a set is refused for its lowest draft that's in the wrong state" {
  with_server(() => {
    cast = set_up_fay_under_di(vacancies: [("di", 100_000)])
    a = approved(cast.bo, [transfer("gus", "bo")], by: [cast.ada])
    b = submitted(cast.bo, [fill_vacancy(1, "ed")])
    _ = approve(cast.bo, b)
    expect conflict_over(apply_all(cast.gus, [a, b])) == "not_approved {b}"
    expect manager_of("gus") == "cy"
    expect conflict_over(apply_rounds(cast.gus, [(b, 1), (a, 2)])) == "old_round {a}"
    expect conflict_over(apply_rounds(cast.gus, [(b, 2), (a, 1)])) == "old_round {b}"

    clashing = add_draft(cast.bo, [transfer("gus", "di")])
    expect conflict_over(apply_all(cast.gus, [a, clashing])) == "not_submitted {clashing}"
    _ = submit(cast.bo, clashing)
    expect conflict_over(apply_all(cast.gus, [a, clashing])) == "not_approved {clashing}"
    expect apply_all(cast.gus, [b, "/drafts/99"]).status() == 404

    _ = approve(cast.ada, b)
    expect apply_all(cast.gus, [a, b]).status() == 200
    expect manager_of("gus") == "bo" and cast.ed.get("/people/ed").json_at("salary") == "100000.00"
    expect conflict_over(cast.gus.get(joint_preview([a, b]))) == "already_applied {a}"
    expect conflict_over(apply_rounds(cast.gus, [(b, 1), (a, 2)])) == "already_applied {a}"
  })
}

test "a pending draft that has come to clash is refused for that alone, but as unapproved in a set" {
  with_server(() => {
    cast = set_up_fay_under_di(vacancies: [("di", 100_000), ("cy", 75_000), ("di", 80_000)])
    path = submitted(cast.bo, [transfer("bo", "gus")])
    reorganize(cast.bo, [transfer("cy", "di")], by: [cast.ada])
    expect progress(path) == `pending 1 ["ada"]`
    alone = apply(cast.gus, path)
    expect conflict(alone) == "clash" and not alone.contains(`"field"`)
    expect alone.text_at("error") == "the draft has clashes, which its preview lists"
    expect conflict_over(apply_all(cast.gus, [path])) == "not_approved {path}"
  })
}

test "other drafts are only looked at against the company that the whole set leaves" {
  is_whole = each(true, false)
  with_server(() => {
    cast = set_up_fay_under_di(vacancies: [("di", 100_000)])
    a = approved(cast.bo, [transfer("di", "cy")], by: [cast.ada])
    b = approved(cast.bo, [transfer("fay", "bo")])
    c = approved(cast.bo, [transfer("ed", "fay")])
    reply = if is_whole { apply_all(cast.gus, [a, b]) } else { apply(cast.gus, a) }
    expect reply.status() == 200
    expect progress(c) == if is_whole { "approved 1 []" } else { `pending 2 ["ada"]` }
  })
}

test "the quota on vacancies is for the whole set's result, and a set that's over it does nothing" {
  set_time_limit(10m)
  with_server(() => {
    cast = set_up_fay_under_di(vacancies: [("di", 100_000)])
    opening = approved(cast.bo, [open_vacancy("di"), transfer("ed", "di")])
    moving = approved(cast.bo, [transfer("fay", "bo")])
    closing = approved(cast.bo, [close_vacancy(1)])
    in_database("""
      insert into vacancy (title, manager, salary)
      select 'A', 'cy', 1 from generate_series(2, 100000)
      """)
    expect conflict(apply_all(cast.gus, [opening, moving])) == "too_many_vacancies"
    expect progress(moving) == "approved 1 []" and manager_of("ed") == "bo"
    expect apply_all(cast.gus, [opening, moving, closing]).status() == 200
  })
}

test "after a change made directly in the database, just the set's affected drafts go back" {
  with_server(() => {
    cast = set_up_fay_under_di(vacancies: [("di", 100_000)])
    paths = [
      approved(cast.bo, [transfer("gus", "bo")], by: [cast.ada]),
      approved(cast.bo, [transfer("ed", "di")]),
      approved(cast.bo, [open_vacancy("di")]),
    ]
    in_database("update person set manager = 'cy' where id = 'di'")
    expect conflict(apply_all(cast.gus, paths)) == "approvers_changed"
    expect paths.map(path => progress(path))
      == ["approved 1 []", `pending 2 ["ada"]`, `pending 2 ["cy"]`]
    expect manager_of("gus") == "cy"
  })
}

test "a set's retry under the same key gets the first reply, and its vacancies are in order of draft" {
  with_server(() => {
    cast = set_up_fay_under_di(vacancies: [("di", 100_000)])
    a = approved(cast.bo, [open_vacancy("ed")])
    b = approved(cast.bo, [open_vacancy("cy")], by: [cast.ada])
    keyed = cast.gus.with_header("idempotency-key", "once")
    for _ in 0..2 { expect apply_all(keyed, [b, a]).body == `{"applied":[2,3]}` }
    vacancies = cast.gus.get("/vacancies")
    expect vacancies.int_at("items.size") == 3 and vacancies.text_at("items.1.manager") == "ed"
  })
}

test "only personnel staff apply a set" {
  with_server(() => {
    cast = set_up_fay_under_di(vacancies: [("di", 100_000)])
    paths = ["ed", "fay"].map(id => approved(cast.bo, [transfer(id, "cy")], by: [cast.ada]))
    expect apply_all(anonymous(), paths).status() == 401
    for client in [cast.ada, cast.bo, cast.cy, cast.di, cast.ed] {
      expect apply_all(client, paths).status() == 403
    }

    expect manager_of("ed") == "bo" and apply_all(admin(), paths).status() == 200
  })
}

test "of two sets that share a draft, only one is applied, even at once" {
  with_server(() => {
    cast = set_up_fay_under_di(vacancies: [("di", 100_000)])
    common = approved(cast.bo, [open_vacancy("di")])
    others = ["ed", "fay"].map(id => approved(cast.bo, [transfer(id, "cy")], by: [cast.ada]))
    replies = tasks.map_index(2, i => apply_all(cast.gus, [others[i], common]))
    winner = replies.find_where(reply => reply.status() == 200) else panic("one is applied")
    expect conflict_over(replies[1 - winner]) == "already_applied {common}"
    expect progress(others[1 - winner]) == "approved 1 []"
    expect cast.gus.get("/people?manager=cy").int_at("items.size") == 2
    expect cast.gus.get("/vacancies").int_at("items.size") == 2
  })
}

test "an edit that races with applying a set either stops all of it, or is refused" {
  with_server(() => {
    cast = set_up_fay_under_di(vacancies: [("di", 100_000)])
    paths = [approved(cast.bo, [transfer("fay", "bo")]), approved(cast.bo, [transfer("ed", "di")])]
    (applying, editing) = race(
      () => apply_all(cast.gus, paths),
      () => cast.bo.put(paths[1], content([transfer("ed", "cy")])),
    )
    outcome = (applying.status(), editing.status(), manager_of("fay"), manager_of("ed"))
    expect outcome == (200, 409, "bo", "di") or outcome == (409, 200, "di", "bo")
  })
}

test "an approval that races with a set doesn't outlast being overtaken" {
  with_server(() => {
    cast = set_up_fay_under_di(vacancies: [("di", 100_000)])
    paths = [approved(cast.bo, [transfer("fay", "bo")]), approved(cast.bo, [transfer("ed", "di")])]
    late = submitted(cast.bo, [transfer("ed", "cy")])
    (applying, _) = race(() => apply_all(cast.gus, paths), () => approve(cast.ada, late))
    expect applying.status() == 200 and progress(late) == `pending 2 ["ada"]`
  })
}

test "whatever fails, a set is applied whole or not at all, and a retry doesn't repeat it" {
  set_time_limit(10m)
  with_server(() => {
    cast = set_up_flo_under_ed()
    paths = [transfer("di", "cy"), open_vacancy("cy")].map(change => approved(cast.ada, [change]))
    _ = approved(cast.ada, [transfer("di", "ada")])
    _ = simulate(() => apply_all(cast.gus, paths))

    parts_done = test_db.rows("""
      select (select count(*) from draft where status <> 'approved') + (select count(*) from vacancy)
        + (select count(*) from person where (id, manager) = ('di', 'cy'))
      """)[0][0]
    expect parts_done == "0" or parts_done == "5"

    wait(1m)
    is_applied = manager_of("di") == "cy"
    expect apply_all(cast.gus, paths).status() == if is_applied { 409 } else { 200 }
    expect cast.gus.get("/vacancies").int_at("items.size") == 1
  })
}
