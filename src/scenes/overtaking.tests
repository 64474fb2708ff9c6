// Drafts that are overtaken by another draft, or by an increase in salary.
import tasks
import server/scenarios { TestClient }
import /src/clients {
  add_draft, admin, apply, approve, approved, conflict, fill_vacancy, make_top, manager_of,
  new_team, open_vacancy, overtaken, progress, race, reject, reorganize, salary_of, set_salary,
  submit, submitted, transfer,
}
import /src/companies { set_up_fay_under_di }
import /src/main { with_server }

with scenarios

test "a draft goes back when another moves its person, but not when they only go along" {
  with_server(() => {
    cast = set_up_fay_under_di(vacancies: [("di", 100_000)])
    first = approved(cast.bo, [transfer("di", "ed")])
    second = approved(cast.bo, [transfer("di", "cy")], by: [cast.ada])
    third = approved(cast.bo, [transfer("fay", "cy")], by: [cast.ada])
    expect apply(cast.gus, first).status() == 200 and overtaken(first) is none
    expect progress(second) == `pending 2 ["ada"]` and overtaken(second) == `["di"]`
    expect progress(third) == "approved 1 []" and overtaken(third) is none
    expect conflict(apply(cast.gus, second)) == "old_round"
    expect conflict(apply(cast.gus, second, round: 2)) == "not_approved"

    expect approve(cast.ada, second, round: 2).json_at("overtaken") == `["di"]`
    expect not apply(cast.gus, second, round: 2).contains("overtaken")
    expect progress(second) == "applied 2 []" and overtaken(second) is none
  })
}

test "any kind of move is overtaken, and a change that only names the person isn't" {
  with_server(() => {
    cast = set_up_fay_under_di(vacancies: [("di", 100_000)])
    moving = [
      approved(cast.bo, [transfer("gus", "ada")], by: [cast.ada]),
      approved(cast.bo, [fill_vacancy(1, "gus")], by: [cast.ada]),
      approved(cast.bo, [make_top("gus"), transfer("ada", "gus")], by: [cast.ada]),
      approved(cast.bo, [new_team("bo", ["gus"])], by: [cast.ada]),
    ]
    naming = approved(cast.bo, [transfer("ed", "gus")], by: [cast.ada])
    reorganize(cast.bo, [transfer("gus", "ada")], by: [cast.ada])
    for path in moving {
      expect progress(path) == `pending 2 ["ada"]` and overtaken(path) == `["gus"]`
    }

    expect progress(naming) == "approved 1 []"
  })
}

// fay is an engineer under di already, and earns 70,000.
test "a new title or salary is enough to overtake a draft, and a move that changes nothing isn't" {
  (title, salary) = (each("Engineer", "Analyst"), each(70_000, 69_999))
  with_server(() => {
    cast = set_up_fay_under_di(vacancies: [("di", 100_000)])
    reorganize(cast.bo, [open_vacancy("di", salary).replace("Analyst", title)])
    path = approved(cast.bo, [transfer("fay", "cy")], by: [cast.ada])
    approvers: List<TestClient> = if salary == 70_000 { [cast.di] } else { [cast.di, cast.bo] }
    reorganize(cast.bo, [fill_vacancy(2, "fay"), new_team("fay")], by: approvers)
    is_same_job = title == "Engineer" and salary == 70_000
    expect progress(path) == if is_same_job { "approved 1 []" } else { `pending 2 ["ada"]` }
  })
}

test "a new title overtakes nothing, and nor does an increase that a draft wouldn't undo" {
  with_server(() => {
    cast = set_up_fay_under_di(vacancies: [("di", 100_000)])
    path = approved(cast.bo, [fill_vacancy(1, "ed")], by: [cast.bo, cast.ada])
    expect cast.gus.patch("/people/ed", `{"title":"Lead","salary":81000}`).status() == 204
    expect progress(path) == "approved 1 []" and overtaken(path) is none

    moving = approved(cast.bo, [transfer("ed", "cy"), fill_vacancy(1, "gus")], by: [cast.ada])
    set_salary("ed", 200_000)
    expect progress(moving) == "approved 1 []" and overtaken(path) == `["ed"]`
  })
}

test "a draft is overtaken each time that its person's salary is increased above its vacancy's" {
  with_server(() => {
    cast = set_up_fay_under_di(vacancies: [("di", 100_000), ("cy", 75_000), ("di", 80_000)])
    path = approved(cast.bo, [fill_vacancy(2, "fay")], by: [cast.ada])
    set_salary("fay", 75_000)
    expect progress(path) == "approved 1 []"
    set_salary("fay", 85_000)
    expect progress(path) == `pending 2 ["ada"]` and overtaken(path) == `["fay"]`
    expect cast.bo.get(path).json_at("approved_by") == "[]"
    expect conflict(apply(cast.gus, path)) == "old_round"

    _ = approve(cast.ada, path, round: 2)
    for _ in 0..2 { set_salary("fay", 80_000) }
    expect cast.gus.patch("/people/fay", `{"title":"Lead"}`).status() == 204
    expect progress(path) == "approved 2 []"
    set_salary("fay", 80_000.01)
    expect progress(path) == `pending 3 ["ada"]`
    _ = approve(cast.ada, path, round: 3)
    expect apply(cast.gus, path, round: 3).status() == 200 and salary_of("fay") == "75000.00"
  })
}

test "an increase doesn't overtake a draft that's being edited, or has been rejected" {
  with_server(() => {
    cast = set_up_fay_under_di(vacancies: [("di", 100_000), ("cy", 75_000), ("di", 80_000)])
    editing = add_draft(cast.bo, [fill_vacancy(2, "fay")])
    rejected = submitted(cast.bo, [fill_vacancy(2, "fay")])
    expect reject(cast.ada, rejected).status() == 200
    set_salary("fay", 85_000)
    expect progress(editing) == "editing 0 []" and overtaken(editing) is none
    expect progress(rejected) == "rejected 1 []" and overtaken(rejected) is none
    _ = submit(cast.bo, rejected)
    expect progress(rejected) == `pending 2 ["ada"]` and overtaken(rejected) is none
  })
}

test "an increase that races with approving and applying is never undone" {
  with_server(() => {
    cast = set_up_fay_under_di(vacancies: [("di", 100_000), ("cy", 75_000), ("di", 80_000)])
    path = submitted(cast.bo, [fill_vacancy(2, "fay")])
    (applying, increase) = race(
      () => {
        _ = approve(cast.ada, path)
        apply(cast.gus, path)
      },
      () => admin().patch("/people/fay", `{"salary":85000}`),
    )

    outcome = (applying.status(), progress(path))
    expect outcome == (200, "applied 1 []") or outcome == (409, `pending 2 ["ada"]`)
    expect increase.status() == 204 and salary_of("fay") == "85000.00"
  })
}

test "a draft goes back once for all its reasons, and lists its people until it's submitted again" {
  with_server(() => {
    cast = set_up_fay_under_di(vacancies: [("di", 100_000)])
    changes = [transfer("gus", "bo"), transfer("fay", "bo"), fill_vacancy(1, "ed")]
    path = approved(cast.bo, changes, by: [cast.bo, cast.ada])
    reorganize(cast.bo, [transfer("gus", "ada"), transfer("fay", "cy")], by: [cast.ada])
    expect progress(path) == `pending 2 ["ada","bo"]` and overtaken(path) == `["fay","gus"]`
    set_salary("ed", 100_000)
    expect progress(path) == `pending 3 ["ada","bo"]` and overtaken(path) == `["fay","gus"]`
    reorganize(cast.bo, [transfer("ed", "cy"), transfer("gus", "cy")], by: [cast.ada])
    expect progress(path) == `pending 4 ["ada"]` and overtaken(path) == `["ed","fay","gus"]`

    expect reject(cast.ada, path, round: 4).status() == 200
    expect overtaken(path) is none
    _ = submit(cast.bo, path)
    expect progress(path) == `pending 5 ["ada"]` and overtaken(path) is none
  })
}

test "becoming outdated comes before being overtaken" {
  with_server(() => {
    cast = set_up_fay_under_di(vacancies: [("di", 100_000)])
    path = approved(cast.bo, [fill_vacancy(1, "ed")], by: [cast.bo, cast.ada])
    reorganize(cast.bo, [fill_vacancy(1, "ed")], by: [cast.bo, cast.ada])
    expect progress(path) == "outdated 1 []" and overtaken(path) is none
  })
}

test "of two drafts that move the same person, only one is applied, even at once" {
  with_server(() => {
    cast = set_up_fay_under_di(vacancies: [("di", 100_000)])
    managers = ["cy", "gus"]
    paths = managers.map(manager => approved(cast.bo, [transfer("ed", manager)], by: [cast.ada]))
    replies = tasks.map_index(2, i => apply(cast.gus, paths[i]))
    winner = replies.find_where(reply => reply.status() == 200) else panic("one is applied")
    expect conflict(replies[1 - winner]) == "old_round" and manager_of("ed") == managers[winner]
  })
}
