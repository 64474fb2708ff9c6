// The companies that scenes start from.
import server/scenarios { TestClient }
import ./clients {
  admin, apply, approve, content, hire, many_vacancies, open_vacancy, reject, signed_in, submitted,
  withdraw,
}

pub data Cast {
  ada: TestClient,
  bo: TestClient,
  cy: TestClient,
  di: TestClient,
  ed: TestClient,
  gus: TestClient,
}

// In both of these companies, ada leads bo and cy, bo leads di and ed, and cy leads gus, who is
// personnel staff.

// Each salary is twice the next, so a payroll shows just who is counted in it.
pub fn set_up_flo_under_ed() -> Cast {
  hire_cast([
    ("ada", none, 640),
    ("bo", "ada", 320),
    ("cy", "ada", 160),
    ("di", "bo", 80),
    ("ed", "bo", 40),
    ("flo", "ed", 20),
    ("gus", "cy", 10),
  ])
}

// Each vacancy is a manager and a salary. They're numbered from 1, and draft 1 opens them.
pub fn set_up_fay_under_di(vacancies: [(Str, Int)] = []) -> Cast {
  cast = hire_cast([
    ("ada", none, 200_000),
    ("bo", "ada", 150_000),
    ("cy", "ada", 150_000),
    ("di", "bo", 90_000),
    ("ed", "bo", 80_000),
    ("fay", "di", 70_000),
    ("gus", "cy", 60_000),
  ])
  if vacancies.is_empty() { return cast }

  path = submitted(cast.bo, vacancies.map(((manager, salary)) => open_vacancy(manager, salary)))
  for client in [cast.ada, cast.bo] { _ = approve(client, path) }
  expect apply(cast.gus, path).status() == 200
  cast
}

fn hire_cast(people: [(Str, Str?, Int)]) -> Cast {
  for (id, manager, salary) in people { expect hire(admin(), id, manager, salary).status() == 201 }

  Cast {
    ada: signed_in("ada"),
    bo: signed_in("bo"),
    cy: signed_in("cy"),
    di: signed_in("di"),
    ed: signed_in("ed"),
    gus: signed_in("gus", is_personnel: true),
  }
}

pub type Fate = edited | withdrawn | rejected | outdated | applied | deleted

// Stops a draft from waiting. `path` is an approved draft of bo's, which moves `mover`.
pub fn Cast.end_wait(self, path: Str, fate: Fate, mover: Str) {
  reply = match fate {
    :edited => @bo.put(path, content(many_vacancies(1)))
    :withdrawn => withdraw(@bo, path)
    :rejected => reject(@gus, path)
    :outdated => @gus.delete("/people/{mover}")
    :applied => apply(@gus, path)
    :deleted => @bo.delete(path)
  }

  expect reply.status() < 300
}
