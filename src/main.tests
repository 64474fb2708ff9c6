// These tests run the real server beside an empty database, on a simulated network and clock.
import json
import sql
import tasks
import server/access_test { Customer }
import server/db { Schema }
import server/scenarios { Reply, anonymous, served_routes, set_peer, start, wait }
import server/test_db
import server/two_worlds
import ./clients {
  add_draft, admin, admin_token, apply, apply_all, approve, approve_for, approved, by_deputy,
  content, fill_vacancy, hire, hire_into, is_not_an_approver, joint_preview, make_top, name_deputy,
  open_vacancy, overtaken, progress, reject, reorganize, set_salary, signed_in, submit, submitted,
  transfer, withdraw,
}
import ./companies { Cast, set_up_fay_under_di, set_up_flo_under_ed }
import ./series

with scenarios

pub fn with_server(scene: fn()) {
  test_db.run(main, database.Migrations.steps, settings: environment, scene)
}

const environment: List<Str> = ["ADMIN_TOKEN={admin_token}"]

// ## Upgrading from the first build with deputies

// What the build before the rule on raises left: its migrations, and four drafts that ask only bo.
const steps_before_raises = 10
const rows_before_raises: Sql = """
  insert into person (id, name, title, salary, manager)
  select id, 'Someone', 'Engineer', 80000, manager
  from (values ('ada', null), ('bo', 'ada'), ('di', 'bo'), ('ed', 'bo')) hired (id, manager);
  insert into vacancy (title, manager, salary) values ('Lead', 'di', 100000), ('Peer', 'di', 80000);
  insert into draft (author, title, changes, status, round, approvers, approved_by)
  select 'bo', 'A plan',
    jsonb_build_array(jsonb_build_object('type', 'fill_vacancy', 'vacancy', vacancy, 'person', 'ed')),
    status, 1, array['bo'], case status when 'approved' then array['bo'] else array[]::text[] end
  from (values (1, 'approved'), (1, 'pending'), (1, 'rejected'), (2, 'approved')) saved (vacancy, status)
  """

test "a raise that was submitted before the rule goes back as the server starts, and only once" {
  old_steps = database.Migrations.steps[..steps_before_raises]
  test_db.run(main, old_steps, settings: environment, inserts: [rows_before_raises], () => {
    for id in [1, 2] { expect progress("/drafts/{id}") == `pending 2 ["ada","bo"]` }
    expect progress("/drafts/3") == "rejected 1 []" and progress("/drafts/4") == "approved 1 []"

    expect approve(signed_in("ada"), "/drafts/1", round: 2).status() == 200
    start([])
    expect progress("/drafts/1") == `pending 2 ["bo"]`

    set_salary("ed", 75_000)
    expect progress("/drafts/4") == `pending 2 ["ada","bo"]`
  })
}

const steps_with_first_deputies = 16

// The people of `set_up_fay_under_di`, with four vacancies. bo is ada's deputy.
const company_with_first_deputies: Sql = """
  insert into person (id, name, title, salary, manager)
  select id, 'Someone', 'Engineer', salary, manager
  from (values ('ada', 200000, null), ('bo', 150000, 'ada'), ('cy', 150000, 'ada'),
    ('di', 90000, 'bo'), ('ed', 80000, 'bo'), ('fay', 70000, 'di'), ('gus', 60000, 'cy')
  ) hired (id, salary, manager);
  insert into vacancy (title, manager, salary)
  values ('A', 'di', 100000), ('B', 'cy', 75000), ('C', 'di', 80000), ('D', 'ed', 0);
  insert into arrangement values ('ada', 'bo')
  """

// One of bo's drafts in round 1, as that build saved it. Unless it's pending, it has every
// approval.
fn old_draft(
  changes: [Text],
  approvers: [Text],
  deputies: Str = `{}`,
  raises: [Int] = [],
  status: Str = "approved",
) -> Sql {
  listed = "[{changes.join(",")}]"
  approved_by = Set.of(approvers[..approvers.size - Int(status == "pending")])
  """
    insert into draft (author, title, changes, status, round, approvers, raises, approved_by, by_deputy)
    values ('bo', 'A plan', {listed}::jsonb, {status}, 1, {approvers}::text[], {raises}::int8[],
      {approved_by}::text[], {deputies}::jsonb)
    """
}

fn with_upgraded(drafts: [Sql], scene: fn()) {
  candidates: Sql =
    "insert into candidate select candidates_in(changes), id from draft where status <> 'applied'"
  old_steps = database.Migrations.steps[..steps_with_first_deputies]
  test_db.run(
    main,
    old_steps,
    settings: environment,
    inserts: [company_with_first_deputies] + drafts + [candidates],
    scene,
  )
}

fn old_raise(deputies: Str, status: Str = "approved") -> Sql {
  old_draft([fill_vacancy(1, "ed")], ["bo", "ada"], deputies, raises: [0], status: status)
}

test "a raise goes back as the server starts just if its approvals would now be refused" {
  refused = [`{"ada":"bo"}`, `{"ada":"cy","bo":"cy"}`].map(deputies => old_raise(deputies))
  drafts = refused + [
    old_raise(`{"bo":"ada"}`, "pending"),
    old_raise(`{"ada":"cy"}`),
    old_raise(`{}`, "pending"),
    old_raise(`{"ada":"bo"}`, "applied"),
  ]
  with_upgraded(drafts, () => {
    for _ in 0..2 {
      for id in 1..=3 { expect progress("/drafts/{id}") == `pending 2 ["ada","bo"]` }
      expect progress("/drafts/4") == "approved 1 []" and by_deputy("/drafts/4") == `{"ada":"cy"}`
      expect progress("/drafts/5") == `pending 1 ["ada"]`
      expect progress("/drafts/6") == "applied 1 []" and by_deputy("/drafts/6") == `{"ada":"bo"}`
      start([])
    }

    expect is_not_an_approver(approve_for(signed_in("bo"), "/drafts/5", "ada"))
    expect apply(admin(), "/drafts/4").status() == 200
  })
}

test "a cut goes back as the server starts just if it needs a further approval" {
  drafts = [
    old_draft([fill_vacancy(4, "di")], ["bo"]),
    old_draft([fill_vacancy(4, "di"), transfer("fay", "cy")], ["bo", "ada"]),
    old_draft([fill_vacancy(2, "di")], ["ada"], `{"ada":"bo"}`),
    old_draft([fill_vacancy(4, "di")], ["bo"], status: "applied"),
  ]
  with_upgraded(drafts, () => {
    for _ in 0..2 {
      for id in 1..=2 { expect progress("/drafts/{id}") == `pending 2 ["ada","bo"]` }
      expect progress("/drafts/3") == "approved 1 []" and progress("/drafts/4") == "applied 1 []"
      for id in 1..=3 { expect overtaken("/drafts/{id}") is none }
      start([])
    }

    expect apply(admin(), "/drafts/3").status() == 200
  })
}

test "of the drafts that a deputy approved alone, just those that went too far go back" {
  deposing: List<Text> = [make_top("cy"), transfer("ada", "gus")]
  drafts = [
    old_raise(`{"ada":"bo"}`),
    old_draft([fill_vacancy(4, "di")], ["bo"]),
    old_draft(deposing, ["ada", "ada"], `{"ada":"bo"}`),
    old_draft([transfer("fay", "cy")], ["ada"], `{"ada":"bo"}`),
    old_draft(deposing, ["ada", "ada"]),
    old_draft(deposing, ["ada", "ada"], `{"ada":"bo"}`, status: "applied"),
  ]
  with_upgraded(drafts, () => {
    for _ in 0..2 {
      for id in 1..=3 {
        reply = admin().get("/drafts/{id}")
        expect reply.text_at("status") == "pending" and reply.int_at("round") == 2
        expect reply.json_at("approved_by") == "[]" and not reply.contains("by_deputy")
      }

      for id in 4..=5 { expect progress("/drafts/{id}") == "approved 1 []" }
      for id in [4, 6] { expect by_deputy("/drafts/{id}") == `{"ada":"bo"}` }
      start([])
    }

    expect apply_all(admin(), ["/drafts/4", "/drafts/5"]).status() == 200
  })
}

// ## Losing access
// A body that's over 3 s late is covered by the server library, which then signs its caller in
// again.

test "someone who is dismissed can't finish a write that they've held open" {
  with_server(() => {
    cast = set_up_flo_under_ed()
    statuses = tasks.map_index(2, i => {
      if i == 0 {
        return cast.gus.with_slow_body(2s).patch("/people/ada", `{"salary":0}`).status()
      }

      wait(1s)
      admin().delete("/people/gus").status()
    })

    expect statuses == [401, 204]
    expect cast.ada.get("/people/ada").json_at("salary") == "640.00"
  })
}

type Loss = revoked | replaced | demoted | dismissed

// The caller is checked before the body is read, so any body will do.
test "no route serves a request whose token ended while it was on its way" {
  loss = each(Loss.all)
  with_server(() => {
    cast = set_up_flo_under_ed()
    routes =
      served_routes().filter(((_, path)) => path != "/healthz" and not path.ends_with("/token"))
    expect routes.size > 0
    (statuses, ending) = tasks.all(
      () => tasks.map_index(routes.size, i => {
        (method, pattern) = routes[i]
        cast.gus.with_slow_body(2s)
          .call(method, pattern.replace(":id", "1"), `{"round":1}`)
          .status()
      }),
      () => {
        wait(1s)
        match loss {
          :revoked => admin().delete("/people/gus/token")
          :replaced => admin().post("/people/gus/token", `{"is_personnel":true}`)
          :demoted => admin().post("/people/gus/token", `{}`)
          :dismissed => admin().delete("/people/gus")
        }
      },
    )
    expect ending.status() < 300
    expect statuses == routes.map(_ => 401)
  })
}

// ## Many drafts at once

test "the server agrees with a plain version, through drawn series of requests" {
  set_time_limit(10m)
  seed = each(0..series.count)
  with_server(() => series.play(seed))
}

test "no drawn series of pay changes and approvals does harm, or differs from the plain version" {
  set_time_limit(10m)
  seed = each(0..series.count_about_pay)
  with_server(() => series.play_about_pay(seed))
}

test "no drawn series of large drafts takes an author over their limit, or refuses one within it" {
  set_time_limit(10m)
  seed = each(0..4)
  with_server(() => series.play_large(seed))
}

type LongWrite = application | joint_application | departure | recruitment | new_salary

// A slow database stands in for a large company, since a statement takes none of a test's time.
test "a change to the company that takes seconds gets through while a manager keeps submitting" {
  write = each(LongWrite.all)
  with_server(() => {
    cast = set_up_flo_under_ed()
    reorganize(cast.ada, [open_vacancy("cy")])
    for _ in 0..20 { _ = submitted(cast.ada, [open_vacancy("cy")]) }
    _ = submitted(cast.ada, [fill_vacancy(1, "di")])
    set = List.filled_by(if write == :joint_application { 20 } else { 0 }, _ => approved(cast.bo, [
      open_vacancy("ed"),
    ]))
    busy = submitted(cast.ada, [open_vacancy("bo")])
    path = approved(cast.bo, [transfer("flo", "di")])
    set_peer("sql", :slow(100ms))
    (reply, _) = tasks.all(
      () => match write {
        :application => apply(cast.gus, path)
        :joint_application => apply_all(cast.gus, set)
        :departure => cast.gus.delete("/people/flo")
        :recruitment => hire_into(cast.gus, 1, "hal")
        :new_salary => cast.gus.patch("/people/di", `{"salary":100}`)
      },
      () => {
        for _ in 0..20 {
          expect withdraw(cast.ada, busy).status() == 200
          expect submit(cast.ada, busy).status() == 200
        }
      },
    )

    expect reply.status() < 300
  })
}

// Makes a change that holds other writes for seconds, while `crowd` of them wait. Every route that
// reads has to answer before it ends, including any that are added later.
fn read_behind_crowd(write: LongWrite, crowd: Int) {
  cast = set_up_fay_under_di(vacancies: [("di", 100_000), ("cy", 75_000), ("di", 80_000)])
  waiting = List.filled_by(80, _ => submitted(cast.ada, [fill_vacancy(2, "fay")]))
  path = approved(cast.bo, [transfer("ed", "di")])
  reads = served_routes().filter(((method, _)) => method == "GET").map(((_, pattern)) => {
    pattern
      .replace("/people/:id", "/people/fay")
      .replace("/drafts/:id", waiting[0])
      .replace("/joint/preview", joint_preview(waiting[..1]))
  })

  set_peer("sql", :slow(100ms))
  (changed_at, written_at, read_at) = tasks.all(
    () => success_time(match write {
      :application => apply(cast.gus, path)
      :joint_application => apply_all(cast.gus, [path])
      :departure => cast.gus.delete("/people/ed")
      :recruitment => hire_into(cast.gus, 1, "hal")
      :new_salary => cast.gus.patch("/people/fay", `{"salary":71000}`)
    }),
    () => {
      wait(3s)
      tasks.map_index(crowd, i => success_time(match i % 3 {
        0 => [cast.bo, cast.cy, cast.di][i / 3 % 3].post("/drafts", content([]))
        1 => name_deputy(cast.ada, "ada", "cy")
        else => cast.gus.patch("/people/bo", "\{\"title\":\"Grade {i}\"}")
      }))
    },
    () => {
      wait(5s)
      times = tasks.map_index(reads.size, i => success_time(cast.ada.get(reads[i])))
      set_peer("sql", :ok)
      times
    },
  )

  expect reads.size >= 9 and read_at.all(time => time < changed_at)
  expect written_at.all(time => read_at.all(earlier => earlier < time))
}

fn success_time(reply: Reply) -> MonotonicTime {
  expect reply.status() < 300
  Clock.monotonic()
}

test "no read waits for any kind of change to the company, and the writes that do wait succeed" {
  set_time_limit(10m)
  write = each(LongWrite.all)
  with_server(() => read_behind_crowd(write, crowd: 60))
}

// That's more than the 512 requests that the server runs at once.
test "no read waits behind hundreds of writes" {
  set_time_limit(10m)
  with_server(() => read_behind_crowd(:departure, crowd: 800))
}

test "writes whose bodies are slow to arrive hold up no other write" {
  with_server(() => {
    cast = set_up_flo_under_ed()
    (slow_at, quick_at) = tasks.all(
      () => tasks.map_index(40, i => {
        slow = cast.bo.with_slow_body(2s)
        success_time(
          if i % 2 == 0 { slow.post("/drafts", content([])) } else { name_deputy(slow, "bo", "cy") }
        )
      }),
      () => {
        wait(1s)
        success_time(name_deputy(cast.ada, "ada", "cy"))
      },
    )
    expect slow_at.all(time => quick_at < time)
  })
}

// JSON may have any amount of white space.
test "a body is at most 64 KiB, or 2 MiB for a draft, and that's refused after 401 and 403" {
  with_server(() => {
    cast = set_up_flo_under_ed()
    for (client, method, path, body, limit) in [
      (cast.gus, "PATCH", "/people/di", `{"title":"Lead"}`, 65_536),
      (cast.bo, "POST", "/drafts", `{"title":"A plan","changes":[]}`, 2 << 20),
    ] {
      expect client.call(method, path, body.pad_end(limit)).status() < 300
      expect client.call(method, path, body.pad_end(limit + 1)).status() == 413
      expect anonymous().call(method, path, body.pad_end(limit + 1)).status() == 401
    }

    expect cast.bo.patch("/people/di", " ".repeat(3 << 20)).status() == 403
  })
}

// ## Secrets
// Each scene is played twice, with only the secret changed, and every route has to give the
// outsiders the same replies. So a total, an order or a refusal can't give the secret away.

test "nothing that's sent to someone who isn't a manager depends on anyone else's pay" {
  set_time_limit(10m)
  two_worlds.run(with_server, worlds => {
    // di has a vacancy but no reports, and ed has stopped being a manager since writing a draft.
    cast = set_up_flo_under_ed()
    _ = submitted(cast.ed, [transfer("gus", "bo")])
    _ = apply(cast.gus, approved(cast.bo, [transfer("flo", "bo"), open_vacancy("di")]))
    _ = worlds.secretly_either(
      owner: cast.gus,
      outsiders: [cast.di, cast.ed, anonymous()],
      () => set_pay_around_di_and_ed(cast, [9000, 700, 500, 300, 100], vacancy: 200),
      () => set_pay_around_di_and_ed(cast, [0, 2, 4, 6, 8], vacancy: 1),
    )
    for client in [cast.di, cast.ed, anonymous()] { _ = apply_all(client, ["/drafts/1"]) }
    worlds.also_get(["/people?manager=bo", "/people?limit=1", "/people/bo", "/people/flo"])
  })
}

fn set_pay_around_di_and_ed(cast: Cast, salaries: [Int; 5], vacancy: Int) -> Reply {
  for index, id in ["ada", "bo", "cy", "flo", "gus"] {
    details = json.object().put("salary", salaries[index]).finish()
    expect cast.gus.patch("/people/{id}", details).status() == 204
  }

  apply(cast.gus, approved(cast.bo, [open_vacancy("di", vacancy)]))
}

// ada is above its author and its approver, cy has a draft about flo too, and di is named in it.
test "nothing that's sent to anyone else depends on whether a draft is there" {
  set_time_limit(10m)
  two_worlds.run(with_server, worlds => {
    cast = set_up_flo_under_ed()
    known = submitted(cast.cy, [transfer("flo", "cy")])

    // Drafts are numbered in order, so both worlds use up the same numbers (NOTES.md).
    paths = List.filled_by(4, _ => add_draft(cast.ed, [transfer("flo", "di")]))
    _ = worlds.secretly_either(
      owner: cast.ed,
      outsiders: [cast.ada, cast.cy, cast.di, anonymous()],
      () => {
        for path in paths[1..] { expect submit(cast.ed, path).status() == 200 }
        expect approve(cast.bo, paths[2]).status() == 200
        reject(cast.bo, paths[3], reason: "Not yet")
      },
      () => {
        for path in paths[1..] { expect cast.ed.delete(path).status() == 204 }
        cast.ed.delete(paths[0])
      },
    )
    for client in [cast.ada, cast.cy, cast.di, anonymous()] { _ = apply_all(client, [paths[2]]) }
    worlds.also_get(["/drafts?limit=1", "/drafts?status=pending", "/drafts?status=editing"])
    worlds.also_get(paths + paths.map(path => "{path}/preview"))
    worlds.also_get(paths.map(path => joint_preview([known, path])))
  })
}

// ## Every route, for every role

fn with_top(scene: fn()) {
  with_server(() => {
    for (id, manager) in [("top", none), ("lead", some("top")), ("aide", some("lead"))] {
      _ = hire(admin(), id, manager)
    }

    _ = name_deputy(signed_in("lead"), "lead", "top")  // an arrangement that no head may change
    scene()
  })
}

fn set_up_department(name: Str) -> Customer {
  (head_id, worker_id, spare_id) = ("{name}-head", "{name}-worker", "{name}-spare")
  _ = hire(admin(), head_id, "top", 7_654_321)
  for id in [worker_id, spare_id] { _ = hire(admin(), id, head_id) }
  (head, worker) = (signed_in(head_id), signed_in(worker_id))
  _ = apply(admin(), approved(head, List.filled(4, open_vacancy(spare_id))))
  vacancies = head.get("/vacancies")
  newest = vacancies.int_at("items.{vacancies.int_at("items.size") - 1}.id")
  _ = hire_into(admin(), newest, "{name}-recruit")
  _ = head.get("/vacancies?after={head.get("/vacancies?limit=1").text_at("next")}")
  _ = approved(head, [transfer(worker_id, spare_id)])

  reworked = submitted(head, [transfer(spare_id, worker_id)])
  _ = reject(head, reworked, reason: "Not yet")
  _ = head.put(reworked, content([open_vacancy(worker_id)]))
  _ = head.get(joint_preview([reworked]))
  _ = name_deputy(head, head_id, "top")
  Customer {
    people: [head, worker],
    staff: [admin()],
    staff_only: ["POST /drafts/:id/apply"],
    refused: [
      (worker, "/* except /people/* /healthz"),
      (worker, "POST PATCH DELETE /people/*"),
      (head, "POST PATCH DELETE /people/*"),
      (head, "POST /vacancies/*"),
      (head, "POST /drafts/:id/apply"),
    ],
    never_changes: [
      ([head, worker], "select person::text from person order by id"),
      ([head, worker], "select * from vacancy order by id"),
      ([head], "select * from arrangement where manager <> {head_id} order by manager"),
      ([worker], "select * from arrangement order by manager"),
    ],
    never_sees: [([worker], "select salary from person where id = {head_id}")],
  }
}

// This finds each route by itself, including any that are added later.
test "managers can't change the company or reach each other's drafts, and reports see no other pay" {
  set_time_limit(10m)
  access_test.run(
    with_top,
    set_up_department,
    [
      :shared("/people/*"),
      :shared("/vacancies/*"),
      :shared("/leaders"),
      :shared_reply("GET /drafts/:id/preview"),
      :shared_reply("GET /joint/preview"),
      :untested("POST /joint/apply"),  // No manager may use it, so a scene tries it in each role.
    ],
    read_rows: test_db.rows,
  )
}
