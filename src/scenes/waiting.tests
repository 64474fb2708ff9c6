// The limit on an author's waiting changes. test/waiting.py tries it with transfers.
import tasks
import server/scenarios
import /src/clients {
  add_draft, admin, apply, approve, approved, conflict, hire, in_database, many_vacancies, new_team,
  progress, reject, reorganize, submit, submitted, transfer, withdraw,
}
import /src/companies { Fate, set_up_flo_under_ed }
import /src/main { with_server }

with scenarios

test "an author can have just 20,000 changes waiting, counting a team's members" {
  with_server(() => {
    cast = set_up_flo_under_ed()
    largest = submitted(cast.ed, many_vacancies(10_000))
    _ = submitted(cast.ed, many_vacancies(9_998))
    pair = add_draft(cast.ed, [new_team("di", ["ed", "gus"])])
    expect conflict(submit(cast.ed, pair)) == "too_many_waiting"
    expect progress(pair) == "editing 0 []"
    _ = submitted(cast.ed, [new_team("di", ["gus"])])

    // bo is an approver of all of those, but didn't write them.
    _ = submitted(cast.bo, many_vacancies(10_000))
    expect reject(cast.bo, largest).status() == 200
    expect submit(cast.ed, pair).status() == 200

    expect conflict(submit(cast.ed, largest)) == "too_many_waiting"
    expect cast.ed.get(largest).text_at("rejection_reason") == "No"
  })
}

test "an approved draft counts as waiting until it's deleted or has another status" {
  set_time_limit(10m)
  with_server(() => {
    cast = set_up_flo_under_ed()
    for count in [10_000, 9_999] { _ = submitted(cast.bo, many_vacancies(count)) }
    next = add_draft(cast.bo, many_vacancies(1))
    for fate in Fate.all {
      _ = hire(admin(), fate.name, "bo")
      path = approved(cast.bo, [transfer(fate.name, "di")])
      expect conflict(submit(cast.bo, next)) == "too_many_waiting"
      cast.end_wait(path, fate, mover: fate.name)
      expect submit(cast.bo, next).status() == 200
      _ = withdraw(cast.bo, next)
    }
  })
}

test "of several drafts that are submitted at once, only as many as fit get in" {
  with_server(() => {
    bo = set_up_flo_under_ed().bo
    for count in [10_000, 9_998] { _ = submitted(bo, many_vacancies(count)) }
    paths = List.filled_by(4, _ => add_draft(bo, many_vacancies(1)))
    statuses = tasks.map_index(4, i => submit(bo, paths[i]).status())
    expect statuses.sorted() == [200, 200, 409, 409]
  })
}

test "an author who was over the limit already keeps their drafts, and gets other refusals first" {
  with_server(() => {
    cast = set_up_flo_under_ed()
    _ = submitted(cast.bo, many_vacancies(10_000))
    moving = approved(cast.bo, [transfer("flo", "di")])
    in_database("""
      insert into draft (author, title, changes, status, round, approvers)
      select author, title, changes, status, round, approvers from draft, generate_series(1, 2)
      where id = 1
      """)

    for (path, code) in [
      (copy moving, "already_submitted"),
      (add_draft(cast.bo, []), "empty_draft"),
      (add_draft(cast.bo, [transfer("ed", "flo")]), "clash"),
      (add_draft(cast.bo, many_vacancies(1)), "too_many_waiting"),
    ] {
      expect conflict(submit(cast.bo, path)) == code
    }

    reorganize(cast.ada, [transfer("di", "cy")])
    expect progress(moving) == `pending 2 ["ada"]`
    _ = approve(cast.ada, moving, round: 2)
    expect apply(cast.gus, moving, round: 2).status() == 200
  })
}
