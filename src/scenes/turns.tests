// What waits for a long change to the company, and what doesn't. Also the limits on a body, which
// decide when it's read.
import tasks
import server/scenarios { Reply, anonymous, served_routes, set_peer, wait }
import /src/clients {
  apply, apply_all, approved, content, fill_vacancy, hire_into, joint_preview, name_deputy,
  open_vacancy, reorganize, submit, submitted, transfer, withdraw,
}
import /src/companies { set_up_fay_under_di, set_up_flo_under_ed }
import /src/main { with_server }

with scenarios

fn success_time(reply: Reply) -> MonotonicTime {
  expect reply.status() < 300
  Clock.monotonic()
}

// ## Long changes

type LongWrite = application | joint_application | departure | recruitment | new_salary

// A slow database stands in for a large company, since a statement takes none of a test's time.
test "a change to the company that takes seconds gets through while a manager keeps submitting" {
  write = each(LongWrite.all)
  with_server(() => {
    cast = set_up_flo_under_ed()
    reorganize(cast.ada, [open_vacancy("cy")])
    for _ in 0..20 { _ = submitted(cast.ada, [open_vacancy("cy")]) }
    _ = submitted(cast.ada, [fill_vacancy(1, "di")])
    set = List.filled_by(if write == :joint_application { 20 } else { 0 }, _ => approved(cast.bo, [
      open_vacancy("ed"),
    ]))
    busy = submitted(cast.ada, [open_vacancy("bo")])
    path = approved(cast.bo, [transfer("flo", "di")])
    set_peer("sql", :slow(100ms))
    (reply, _) = tasks.all(
      () => match write {
        :application => apply(cast.gus, path)
        :joint_application => apply_all(cast.gus, set)
        :departure => cast.gus.delete("/people/flo")
        :recruitment => hire_into(cast.gus, 1, "hal")
        :new_salary => cast.gus.patch("/people/di", `{"salary":100}`)
      },
      () => {
        for _ in 0..20 {
          expect withdraw(cast.ada, busy).status() == 200
          expect submit(cast.ada, busy).status() == 200
        }
      },
    )

    expect reply.status() < 300
  })
}

// Makes a change that holds other writes for seconds, while `crowd` of them wait. Every route that
// reads has to answer before it ends, including any that are added later.
fn read_behind_crowd(write: LongWrite, crowd: Int) {
  cast = set_up_fay_under_di(vacancies: [("di", 100_000), ("cy", 75_000), ("di", 80_000)])
  waiting = List.filled_by(80, _ => submitted(cast.ada, [fill_vacancy(2, "fay")]))
  path = approved(cast.bo, [transfer("ed", "di")])
  reads = served_routes().filter(((method, _)) => method == "GET").map(((_, pattern)) => {
    pattern
      .replace("/people/:id", "/people/fay")
      .replace("/drafts/:id", waiting[0])
      .replace("/joint/preview", joint_preview(waiting[..1]))
  })

  set_peer("sql", :slow(100ms))
  (changed_at, written_at, read_at) = tasks.all(
    () => success_time(match write {
      :application => apply(cast.gus, path)
      :joint_application => apply_all(cast.gus, [path])
      :departure => cast.gus.delete("/people/ed")
      :recruitment => hire_into(cast.gus, 1, "hal")
      :new_salary => cast.gus.patch("/people/fay", `{"salary":71000}`)
    }),
    () => {
      wait(3s)
      tasks.map_index(crowd, i => success_time(match i % 3 {
        0 => [cast.bo, cast.cy, cast.di][i / 3 % 3].post("/drafts", content([]))
        1 => name_deputy(cast.ada, "ada", "cy")
        else => cast.gus.patch("/people/bo", "\{\"title\":\"Grade {i}\"}")
      }))
    },
    () => {
      wait(5s)
      times = tasks.map_index(reads.size, i => success_time(cast.ada.get(reads[i])))
      set_peer("sql", :ok)
      times
    },
  )

  expect reads.size >= 9 and read_at.all(time => time < changed_at)
  expect written_at.all(time => read_at.all(earlier => earlier < time))
}

test "no read waits for any kind of change to the company, and the writes that do wait succeed" {
  set_time_limit(10m)
  write = each(LongWrite.all)
  with_server(() => read_behind_crowd(write, crowd: 60))
}

// That's more than the 512 requests that the server runs at once.
test "no read waits behind hundreds of writes" {
  set_time_limit(10m)
  with_server(() => read_behind_crowd(:departure, crowd: 800))
}

// ## Bodies

test "writes whose bodies are slow to arrive hold up no other write" {
  with_server(() => {
    cast = set_up_flo_under_ed()
    (slow_at, quick_at) = tasks.all(
      () => tasks.map_index(40, i => {
        slow = cast.bo.with_slow_body(2s)
        success_time(
          if i % 2 == 0 { slow.post("/drafts", content([])) } else { name_deputy(slow, "bo", "cy") }
        )
      }),
      () => {
        wait(1s)
        success_time(name_deputy(cast.ada, "ada", "cy"))
      },
    )
    expect slow_at.all(time => quick_at < time)
  })
}

// JSON may have any amount of white space.
test "a body is at most 64 KiB, or 2 MiB for a draft, and that's refused after 401 and 403" {
  with_server(() => {
    cast = set_up_flo_under_ed()
    for (client, method, path, body, limit) in [
      (cast.gus, "PATCH", "/people/di", `{"title":"Lead"}`, 65_536),
      (cast.bo, "POST", "/drafts", `{"title":"A plan","changes":[]}`, 2 << 20),
    ] {
      expect client.call(method, path, body.pad_end(limit)).status() < 300
      expect client.call(method, path, body.pad_end(limit + 1)).status() == 413
      expect anonymous().call(method, path, body.pad_end(limit + 1)).status() == 401
    }

    expect cast.bo.patch("/people/di", " ".repeat(3 << 20)).status() == 403
  })
}
