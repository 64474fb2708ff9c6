// Applying one draft.
import error
import sql
import tasks
import server/scenarios { wait }
import server/test_db
import /src/clients {
  admin, apply, approve, approved, close_vacancy, conflict, content, disband_team, figures_at,
  fill_vacancy, in_database, make_top, manager_of, new_team, open_vacancy, progress, reorganize,
  submitted, transfer,
}
import /src/companies { set_up_flo_under_ed }
import /src/main { with_server }

with scenarios

test "only personnel staff apply a draft, once it has every approval, and only once" {
  with_server(() => {
    cast = set_up_flo_under_ed()
    path = submitted(cast.bo, [transfer("flo", "di"), transfer("gus", "bo")])
    _ = approve(cast.ada, path)
    expect conflict(apply(cast.gus, path)) == "not_approved"
    _ = approve(cast.bo, path)
    expect apply(cast.ada, path).status() == 403
    expect conflict(apply(cast.gus, path, round: 0)) == "old_round"
    expect manager_of("flo") == "ed" and manager_of("gus") == "cy"

    expect apply(cast.gus, path).text_at("applied_by") == "gus"
    expect manager_of("flo") == "di" and manager_of("gus") == "bo"
    for reply in [apply(cast.gus, path), cast.bo.put(path, content([])), cast.bo.delete(path)] {
      expect conflict(reply) == "already_applied"
    }

    // di has become a manager, and ed has stopped being one.
    expect cast.di.get("/leaders").status() == 200 and cast.ed.get("/leaders").status() == 403
  })
}

test "every kind of change is applied with the result that its preview showed" {
  with_server(() => {
    cast = set_up_flo_under_ed()
    reorganize(cast.ada, [open_vacancy("cy"), open_vacancy("bo"), new_team("cy")])
    path = submitted(cast.bo, [
      fill_vacancy(1, "di"),
      close_vacancy(2),
      new_team("ed", ["gus"], name: "Search"),
      disband_team("cy"),
      make_top("bo"),
      transfer("ada", "bo"),
      open_vacancy("ed"),
    ])
    for client in [cast.ada, cast.bo] { _ = approve(client, path) }
    promised = cast.bo.get("{path}/preview")
    expect apply(cast.gus, path).status() == 200

    actual = cast.bo.get("/leaders")
    expect actual.int_at("leaders.size") == 4 and promised.int_at("leaders.size") == 4
    for index in 0..4 {
      at = "leaders.{index}"
      expect actual.text_at("{at}.id") == promised.text_at("{at}.id")
      expect figures_at(actual, at) == figures_at(promised, "{at}.after")
    }

    expect figures_at(actual, "leaders.0") == "2 6 969.00 3 1 99.00"
    expect cast.bo.get("/people/ed").text_at("team") == "Search"
    expect cast.bo.get("/people/cy").json_at("team") == "null"
    expect cast.bo.get("/vacancies").json_at("items")
      == `[{"id":3,"title":"Analyst","manager":"ed","salary":99.00}]`
  })
}

test "applying a draft sends back just the drafts whose approvers it changes" {
  with_server(() => {
    cast = set_up_flo_under_ed()
    affected = approved(cast.bo, [transfer("flo", "di")])
    unaffected = approved(cast.bo, [open_vacancy("ed")])
    reorganize(cast.ada, [transfer("di", "cy")])
    expect progress(affected) == `pending 2 ["ada"]` and progress(unaffected) == "approved 1 []"

    expect conflict(apply(cast.gus, affected, round: 2)) == "not_approved"
    expect approve(cast.bo, affected, round: 2).status() == 403
    expect approve(cast.ada, affected, round: 2).status() == 200
    expect apply(cast.gus, affected, round: 2).status() == 200
    expect apply(cast.gus, unaffected).status() == 200
  })
}

test "a draft goes back if its approvers were changed directly in the database" {
  with_server(() => {
    cast = set_up_flo_under_ed()
    path = approved(cast.bo, [transfer("flo", "di")])
    in_database("update person set manager = 'cy' where id = 'di'")
    expect conflict(apply(cast.gus, path)) == "approvers_changed"
    expect progress(path) == `pending 2 ["ada"]` and manager_of("flo") == "ed"
  })
}

test "the database refuses to alter an applied draft, or to keep approvals through an edit" {
  with_server(() => {
    cast = set_up_flo_under_ed()
    done = approved(cast.bo, [transfer("flo", "di")])
    expect apply(cast.gus, done).status() == 200
    waiting = approved(cast.ada, [transfer("flo", "cy")])
    statements: List<sql.Statement> = [
      "update draft set status = 'approved' where id = 1",
      "delete from draft where id = 1",
      "update draft set changes = '[]' where id = 2",
    ]
    for statement in statements {
      expect in_database(statement) fails error.Error { status: 500, .. }
    }

    expect progress(done) == "applied 1 []" and apply(cast.gus, waiting).status() == 200
    expect manager_of("flo") == "cy"
  })
}

test "of two drafts that would make a loop together, only one is applied, even at once" {
  with_server(() => {
    cast = set_up_flo_under_ed()
    paths = [approved(cast.ada, [transfer("bo", "cy")]), approved(cast.ada, [transfer("cy", "bo")])]
    replies = tasks.map_index(2, i => apply(cast.gus, paths[i])).sorted_by(reply => reply.status())
    expect replies[0].status() == 200 and conflict(replies[1]) == "clash"
    expect cast.ada.get("/leaders").int_at("leaders.0.headcount") == 6
  })
}

test "an edit that races with applying can't slip in an unapproved move" {
  with_server(() => {
    cast = set_up_flo_under_ed()
    path = approved(cast.bo, [transfer("flo", "di")])
    applier = each(0, 1)
    statuses = tasks.map_index(2, i => {
      if i == applier { return apply(cast.gus, path).status() }
      cast.bo.put(path, content([transfer("flo", "cy")])).status()
    })

    expect statuses.sorted() == [200, 409]
    expect manager_of("flo") == if statuses[applier] == 200 { "di" } else { "ed" }
  })
}

test "whatever fails, a draft is applied whole or not at all, and a retry doesn't repeat it" {
  set_time_limit(10m)
  with_server(() => {
    cast = set_up_flo_under_ed()
    path = approved(cast.ada, [transfer("di", "cy"), transfer("gus", "bo"), open_vacancy("cy")])
    _ = simulate(() => apply(cast.gus, path))

    // The server carries on if its client is cut off, so this looks at everything in one statement.
    parts_done = test_db.rows("""
      select (select count(*) from draft where status = 'applied') + (select count(*) from vacancy)
        + (select count(*) from person where (id, manager) in (('di', 'cy'), ('gus', 'bo')))
      """)[0][0]
    expect parts_done == "0" or parts_done == "4"

    wait(1m)
    is_applied = admin().get(path).text_at("status") == "applied"
    expect (manager_of("di") == "cy") == is_applied and (manager_of("gus") == "bo") == is_applied
    expect apply(cast.gus, path).status() == if is_applied { 409 } else { 200 }
    expect cast.gus.get("/vacancies").int_at("items.size") == 1
  })
}
