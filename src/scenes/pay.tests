// Drafts that change pay, whether by a raise or by a cut.
import server/scenarios { Reply, set_peer }
import /src/clients {
  add_draft, admin, apply, apply_all, approvals, approve, approve_for, approved, conflict,
  fill_vacancy, in_database, is_not_an_approver, joint_preview, name_deputy, open_vacancy,
  overtaken, progress, race, reject, reorganize, salary_of, set_salary, submit, submitted, transfer,
  withdraw,
}
import /src/companies { set_up_fay_under_di }
import /src/main { with_server }
import /src/records { Money }

with scenarios

// ## The further approval

test "a manager can't grant a raise alone, by opening a vacancy and having a report fill it" {
  with_server(() => {
    cast = set_up_fay_under_di(vacancies: [("di", 100_000), ("di", 80_000)])
    reorganize(cast.bo, [open_vacancy("di", 1_000_000)])
    path = submitted(cast.bo, [fill_vacancy(3, "ed")])
    _ = approve(cast.bo, path)
    expect conflict(apply(cast.gus, path)) == "not_approved"
    expect progress(path) == `pending 1 ["ada"]`
    expect cast.ed.get("/people/ed").json_at("salary") == "80000.00"
  })
}

test "a manager can't cut someone's pay to nothing alone" {
  with_server(() => {
    cast = set_up_fay_under_di()
    reorganize(cast.bo, [open_vacancy("di", 0)])
    path = submitted(cast.bo, [fill_vacancy(1, "ed")])
    _ = approve(cast.bo, path)
    expect conflict(apply(cast.gus, path)) == "not_approved" and salary_of("ed") == "80000.00"
  })
}

test "a raise is listed after its move, and is applied once both are approved" {
  with_server(() => {
    cast = set_up_fay_under_di(vacancies: [("di", 100_000), ("di", 80_000)])
    path = submitted(cast.bo, [fill_vacancy(1, "ed")])
    expect approvals(path) == [
      `{"change":0,"person":"ed","approver":"bo"}`,
      `{"change":0,"person":"ed","approver":"ada","raise":true}`,
    ]
    expect progress(path) == `pending 1 ["ada","bo"]`
    for client in [cast.bo, cast.ada] { expect approve(client, path).status() == 200 }
    expect apply(cast.gus, path).status() == 200
    expect cast.ed.get("/people/ed").json_at("salary") == "100000.00"
  })
}

test "the same pay isn't a raise, and a cent more is" {
  with_server(() => {
    cast = set_up_fay_under_di(vacancies: [("di", 100_000), ("di", 80_000)])
    expect progress(submitted(cast.bo, [fill_vacancy(2, "ed")])) == `pending 1 ["bo"]`
    set_salary("ed", 79_999.99)
    expect progress(submitted(cast.bo, [fill_vacancy(2, "ed")])) == `pending 1 ["ada","bo"]`
  })
}

test "a raise needs nothing more if the top approves its move" {
  with_server(() => {
    cast = set_up_fay_under_di(vacancies: [("di", 100_000), ("di", 80_000)])
    path = add_draft(cast.bo, [fill_vacancy(2, "gus")])
    expect approvals(path) == [`{"change":0,"person":"gus","approver":"ada"}`]
  })
}

test "a cut of a cent needs what a raise does, and nothing more if the top approves its move" {
  with_server(() => {
    cast = set_up_fay_under_di(vacancies: [("di", 100_000), ("cy", 75_000), ("di", 80_000)])
    expect approvals(add_draft(cast.bo, [fill_vacancy(2, "di")]))
      == [`{"change":0,"person":"di","approver":"ada"}`]

    set_salary("ed", 80_000.01)
    path = submitted(cast.bo, [fill_vacancy(3, "ed")])
    expect approvals(path) == [
      `{"change":0,"person":"ed","approver":"bo"}`,
      `{"change":0,"person":"ed","approver":"ada","cut":true}`,
    ]
    expect cast.gus.get(joint_preview([path])).json_at("approvals.1.cut") == "true"
    _ = approve(cast.bo, path)
    expect conflict(apply(cast.gus, path)) == "not_approved"
    _ = name_deputy(cast.ada, "ada", "bo")
    expect is_not_an_approver(approve_for(cast.bo, path, "ada"))
    _ = approve(cast.ada, path)
    expect apply(cast.gus, path).status() == 200 and salary_of("ed") == "80000.00"
  })
}

test "a set shows each draft's raise or cut after its move, and applies both" {
  with_server(() => {
    cast = set_up_fay_under_di(vacancies: [("di", 100_000), ("cy", 75_000), ("di", 80_000)])
    set_salary("ed", 120_000)
    cut = approved(cast.bo, [fill_vacancy(1, "ed")], by: [cast.bo, cast.ada])
    raise = approved(cast.bo, [fill_vacancy(3, "fay")], by: [cast.di, cast.bo])
    expect cast.gus.get(joint_preview([raise, cut])).json_at("approvals")
      == `[{"draft":2,"change":0,"person":"ed","approver":"bo"},`
        + `{"draft":2,"change":0,"person":"ed","approver":"ada","cut":true},`
        + `{"draft":3,"change":0,"person":"fay","approver":"di"},`
        + `{"draft":3,"change":0,"person":"fay","approver":"bo","raise":true}]`
    expect apply_all(cast.gus, [raise, cut]).status() == 200
    expect salary_of("ed") == "100000.00" and salary_of("fay") == "80000.00"
  })
}

test "a raise's approver sees and rejects the draft, and has to approve even their own" {
  with_server(() => {
    cast = set_up_fay_under_di(vacancies: [("di", 100_000), ("di", 80_000)])
    path = submitted(cast.di, [fill_vacancy(2, "fay")])
    expect cast.bo.get(path).status() == 200 and cast.ada.get(path).status() == 404
    expect reject(cast.bo, path).text_at("status") == "rejected"
    expect progress(submitted(cast.bo, [fill_vacancy(2, "fay")])) == `pending 1 ["bo","di"]`
  })
}

// ## Going back when that approval changes

test "a raise goes back when its move's approver gets another manager" {
  with_server(() => {
    cast = set_up_fay_under_di(vacancies: [("di", 100_000), ("di", 80_000)])
    path = submitted(cast.di, [fill_vacancy(2, "fay")])
    for client in [cast.di, cast.bo] { _ = approve(client, path) }
    expect progress(path) == "approved 1 []"
    reorganize(cast.ada, [transfer("di", "cy")])
    expect progress(path) == `pending 2 ["cy","di"]`
  })
}

test "a draft goes back if one change loses a raise and another gains one, with the same names" {
  with_server(() => {
    cast = set_up_fay_under_di(vacancies: [("di", 100_000), ("di", 80_000)])
    reorganize(cast.bo, [open_vacancy("di", 80_000)])
    path = submitted(cast.di, [fill_vacancy(2, "fay"), fill_vacancy(1, "gus")])
    other = submitted(cast.di, [fill_vacancy(3, "fay"), transfer("gus", "bo")])
    for client in [cast.di, cast.bo, cast.ada] {
      for draft in [path, other] { expect approve(client, draft).status() == 200 }
    }

    expect apply(cast.gus, other).status() == 200
    expect approvals(path) == [
      `{"change":0,"person":"fay","approver":"di"}`,
      `{"change":1,"person":"gus","approver":"bo"}`,
      `{"change":1,"person":"gus","approver":"ada","raise":true}`,
    ]
    expect progress(path) == `pending 2 ["ada","bo","di"]`
  })
}

test "a draft goes back when it becomes a raise or stops being one, but not when the raise shrinks" {
  with_server(() => {
    cast = set_up_fay_under_di(vacancies: [("di", 100_000), ("di", 80_000)])
    path = approved(cast.bo, [fill_vacancy(2, "ed")])
    set_salary("ed", 75_000)
    expect progress(path) == `pending 2 ["ada","bo"]`
    expect cast.ada.get(path).json_at("approved_by") == "[]"
    _ = approve(cast.bo, path, round: 2)
    set_salary("ed", 76_000)
    expect progress(path) == `pending 2 ["ada"]`
    set_salary("ed", 80_000)
    expect progress(path) == `pending 3 ["bo"]` and cast.ada.get(path).status() == 404
  })
}

test "a draft goes back when it becomes a cut, and when that turns into a raise" {
  with_server(() => {
    cast = set_up_fay_under_di(vacancies: [("di", 100_000), ("cy", 75_000), ("di", 80_000)])
    path = approved(cast.bo, [fill_vacancy(3, "ed")])
    set_salary("ed", 85_000)
    expect progress(path) == `pending 2 ["ada","bo"]` and overtaken(path) == `["ed"]`
    set_salary("ed", 75_000)
    expect progress(path) == `pending 3 ["ada","bo"]`
    _ = approve(cast.bo, path, round: 3)
    set_salary("ed", 76_000)
    expect progress(path) == `pending 3 ["ada"]`

    // That's both a turn and an overtaking, and adds one round.
    set_salary("ed", 85_000)
    expect progress(path) == `pending 4 ["ada","bo"]`
    set_salary("ed", 80_000)
    expect progress(path) == `pending 5 ["bo"]`
  })
}

test "a draft goes back if it became a raise by a change made directly in the database" {
  with_server(() => {
    cast = set_up_fay_under_di(vacancies: [("di", 100_000), ("di", 80_000)])
    path = approved(cast.bo, [fill_vacancy(2, "ed")])
    in_database("update person set salary = 1 where id = 'ed'")
    expect conflict(apply(cast.gus, path)) == "approvers_changed"
    expect progress(path) == `pending 2 ["ada","bo"]`
  })
}

// ## A new salary, beside other requests

// Lowers ed's salary to 75,000, so that putting him in a vacancy of 80,000 becomes a raise.
fn race_with_lower_salary(request: concurrent fn() -> Reply) -> Reply {
  (reply, lowering) = race(request, () => admin().patch("/people/ed", `{"salary":75000}`))
  expect lowering.status() == 204
  reply
}

test "a draft that becomes a raise while it's being submitted asks for the further approval" {
  with_server(() => {
    cast = set_up_fay_under_di(vacancies: [("di", 100_000), ("di", 80_000)])
    path = add_draft(cast.bo, [fill_vacancy(2, "ed")])
    expect race_with_lower_salary(() => submit(cast.bo, path)).status() == 200
    expect cast.bo.get(path).json_at("waiting_for") == `["ada","bo"]`
  })
}

test "a lower salary that races with applying is never undone by an unapproved raise" {
  with_server(() => {
    cast = set_up_fay_under_di(vacancies: [("di", 100_000), ("di", 80_000)])
    path = approved(cast.bo, [fill_vacancy(2, "ed")])
    outcome = (race_with_lower_salary(() => apply(cast.gus, path)).status(), progress(path))
    expect outcome == (200, "applied 1 []") or outcome == (409, `pending 2 ["ada","bo"]`)
    expect cast.ed.get("/people/ed").json_at("salary") == "75000.00"
  })
}

// Only the trips to the database take any of a test's time, so this counts them. Each of the four
// cores makes extra ones the first time, so it returns the fewest of five tries.
fn trips_to_set_salary(id: Str) -> Int {
  set_peer("sql", :slow(1s))
  trips = List.filled_by(5, cents => {
    started = Clock.monotonic()
    set_salary(id, Money.units(cents))
    (Clock.monotonic() - started).seconds()
  })

  set_peer("sql", :ok)
  trips.sorted()[0]
}

test "only a submitted draft that puts someone in a vacancy slows a change of their salary" {
  with_server(() => {
    cast = set_up_fay_under_di(vacancies: [("di", 100_000), ("di", 80_000)])
    usual = trips_to_set_salary("ed")
    filling: List<Text> = [fill_vacancy(1, "ed")]
    _ = submitted(cast.bo, [transfer("ed", "di"), fill_vacancy(1, "fay")])
    expect withdraw(cast.bo, submitted(cast.bo, filling)).status() == 200
    expect cast.bo.delete(submitted(cast.bo, filling)).status() == 204
    _ = add_draft(cast.bo, filling)
    expect trips_to_set_salary("ed") == usual

    _ = submitted(cast.bo, filling)
    expect trips_to_set_salary("ed") > usual
  })
}
