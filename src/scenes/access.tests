// Who may do and see what, tried on every route.
import json
import tasks
import server/access_test { Customer }
import server/scenarios { Reply, anonymous, served_routes, wait }
import server/test_db
import server/two_worlds
import /src/clients {
  add_draft, admin, apply, apply_all, approve, approved, content, hire, hire_into, joint_preview,
  name_deputy, open_vacancy, reject, signed_in, submit, submitted, transfer,
}
import /src/companies { Cast, set_up_flo_under_ed }
import /src/main { with_server }

with scenarios

// ## Losing access
// A body that's over 3 s late is covered by the server library, which then signs its caller in
// again.

test "someone who is dismissed can't finish a write that they've held open" {
  with_server(() => {
    cast = set_up_flo_under_ed()
    statuses = tasks.map_index(2, i => {
      if i == 0 {
        return cast.gus.with_slow_body(2s).patch("/people/ada", `{"salary":0}`).status()
      }

      wait(1s)
      admin().delete("/people/gus").status()
    })

    expect statuses == [401, 204]
    expect cast.ada.get("/people/ada").json_at("salary") == "640.00"
  })
}

type Loss = revoked | replaced | demoted | dismissed

// The caller is checked before the body is read, so any body will do.
test "no route serves a request whose token ended while it was on its way" {
  loss = each(Loss.all)
  with_server(() => {
    cast = set_up_flo_under_ed()
    routes =
      served_routes().filter(((_, path)) => path != "/healthz" and not path.ends_with("/token"))
    expect routes.size > 0
    (statuses, ending) = tasks.all(
      () => tasks.map_index(routes.size, i => {
        (method, pattern) = routes[i]
        cast.gus.with_slow_body(2s)
          .call(method, pattern.replace(":id", "1"), `{"round":1}`)
          .status()
      }),
      () => {
        wait(1s)
        match loss {
          :revoked => admin().delete("/people/gus/token")
          :replaced => admin().post("/people/gus/token", `{"is_personnel":true}`)
          :demoted => admin().post("/people/gus/token", `{}`)
          :dismissed => admin().delete("/people/gus")
        }
      },
    )
    expect ending.status() < 300
    expect statuses == routes.map(_ => 401)
  })
}

// ## Secrets
// Each scene is played twice, with only the secret changed, and every route has to give the
// outsiders the same replies. So a total, an order or a refusal can't give the secret away.

test "nothing that's sent to someone who isn't a manager depends on anyone else's pay" {
  set_time_limit(10m)
  two_worlds.run(with_server, worlds => {
    // di has a vacancy but no reports, and ed has stopped being a manager since writing a draft.
    cast = set_up_flo_under_ed()
    _ = submitted(cast.ed, [transfer("gus", "bo")])
    _ = apply(cast.gus, approved(cast.bo, [transfer("flo", "bo"), open_vacancy("di")]))
    _ = worlds.secretly_either(
      owner: cast.gus,
      outsiders: [cast.di, cast.ed, anonymous()],
      () => set_pay_around_di_and_ed(cast, [9000, 700, 500, 300, 100], vacancy: 200),
      () => set_pay_around_di_and_ed(cast, [0, 2, 4, 6, 8], vacancy: 1),
    )
    for client in [cast.di, cast.ed, anonymous()] { _ = apply_all(client, ["/drafts/1"]) }
    worlds.also_get(["/people?manager=bo", "/people?limit=1", "/people/bo", "/people/flo"])
  })
}

fn set_pay_around_di_and_ed(cast: Cast, salaries: [Int; 5], vacancy: Int) -> Reply {
  for index, id in ["ada", "bo", "cy", "flo", "gus"] {
    details = json.object().put("salary", salaries[index]).finish()
    expect cast.gus.patch("/people/{id}", details).status() == 204
  }

  apply(cast.gus, approved(cast.bo, [open_vacancy("di", vacancy)]))
}

// ada is above its author and its approver, cy has a draft about flo too, and di is named in it.
test "nothing that's sent to anyone else depends on whether a draft is there" {
  set_time_limit(10m)
  two_worlds.run(with_server, worlds => {
    cast = set_up_flo_under_ed()
    known = submitted(cast.cy, [transfer("flo", "cy")])

    // Drafts are numbered in order, so both worlds use up the same numbers (NOTES.md).
    paths = List.filled_by(4, _ => add_draft(cast.ed, [transfer("flo", "di")]))
    _ = worlds.secretly_either(
      owner: cast.ed,
      outsiders: [cast.ada, cast.cy, cast.di, anonymous()],
      () => {
        for path in paths[1..] { expect submit(cast.ed, path).status() == 200 }
        expect approve(cast.bo, paths[2]).status() == 200
        reject(cast.bo, paths[3], reason: "Not yet")
      },
      () => {
        for path in paths[1..] { expect cast.ed.delete(path).status() == 204 }
        cast.ed.delete(paths[0])
      },
    )
    for client in [cast.ada, cast.cy, cast.di, anonymous()] { _ = apply_all(client, [paths[2]]) }
    worlds.also_get(["/drafts?limit=1", "/drafts?status=pending", "/drafts?status=editing"])
    worlds.also_get(paths + paths.map(path => "{path}/preview"))
    worlds.also_get(paths.map(path => joint_preview([known, path])))
  })
}

// ## Every route, for every role

fn with_top(scene: fn()) {
  with_server(() => {
    for (id, manager) in [("top", none), ("lead", some("top")), ("aide", some("lead"))] {
      _ = hire(admin(), id, manager)
    }

    _ = name_deputy(signed_in("lead"), "lead", "top")  // an arrangement that no head may change
    scene()
  })
}

fn set_up_department(name: Str) -> Customer {
  (head_id, worker_id, spare_id) = ("{name}-head", "{name}-worker", "{name}-spare")
  _ = hire(admin(), head_id, "top", 7_654_321)
  for id in [worker_id, spare_id] { _ = hire(admin(), id, head_id) }
  (head, worker) = (signed_in(head_id), signed_in(worker_id))
  _ = apply(admin(), approved(head, List.filled(4, open_vacancy(spare_id))))
  vacancies = head.get("/vacancies")
  newest = vacancies.int_at("items.{vacancies.int_at("items.size") - 1}.id")
  _ = hire_into(admin(), newest, "{name}-recruit")
  _ = head.get("/vacancies?after={head.get("/vacancies?limit=1").text_at("next")}")
  _ = approved(head, [transfer(worker_id, spare_id)])

  reworked = submitted(head, [transfer(spare_id, worker_id)])
  _ = reject(head, reworked, reason: "Not yet")
  _ = head.put(reworked, content([open_vacancy(worker_id)]))
  _ = head.get(joint_preview([reworked]))
  _ = name_deputy(head, head_id, "top")
  Customer {
    people: [head, worker],
    staff: [admin()],
    staff_only: ["POST /drafts/:id/apply"],
    refused: [
      (worker, "/* except /people/* /healthz"),
      (worker, "POST PATCH DELETE /people/*"),
      (head, "POST PATCH DELETE /people/*"),
      (head, "POST /vacancies/*"),
      (head, "POST /drafts/:id/apply"),
    ],
    never_changes: [
      ([head, worker], "select person::text from person order by id"),
      ([head, worker], "select * from vacancy order by id"),
      ([head], "select * from arrangement where manager <> {head_id} order by manager"),
      ([worker], "select * from arrangement order by manager"),
    ],
    never_sees: [([worker], "select salary from person where id = {head_id}")],
  }
}

// This finds each route by itself, including any that are added later.
test "managers can't change the company or reach each other's drafts, and reports see no other pay" {
  set_time_limit(10m)
  access_test.run(
    with_top,
    set_up_department,
    [
      :shared("/people/*"),
      :shared("/vacancies/*"),
      :shared("/leaders"),
      :shared_reply("GET /drafts/:id/preview"),
      :shared_reply("GET /joint/preview"),
      :untested("POST /joint/apply"),  // No manager may use it, so a scene tries it in each role.
    ],
    read_rows: test_db.rows,
  )
}
