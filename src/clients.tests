// The callers and requests that the scenes in main.tests are made of.
import json
import sql
import server/db
import server/scenarios { Reply, TestClient, as_user }
import server/test_db
import ./records { Money }

pub const admin_token: Str = "the admin's token for tests"

pub fn with_token(name: Str, token: Str) -> TestClient {
  as_user(name).with_header("authorization", "Bearer {token}")
}

pub fn admin() -> TestClient { with_token("admin", admin_token) }

pub fn signed_in(id: Str, is_personnel: Bool = false) -> TestClient {
  grant = json.object().put("is_personnel", is_personnel).finish()
  with_token(id, admin().post("/people/{id}/token", grant).text_at("token"))
}

pub fn hire(client: TestClient, id: Str, manager: Str?, salary: Int = 1) -> Reply {
  var person = json.object().put("id", id).put("name", "Someone").put("title", "Engineer")
  if manager is some(manager_id) { person = person.put("manager", manager_id) }
  client.post("/people", "\{\"people\":[{person.put("salary", salary).finish()}]}")
}

pub fn hire_into(client: TestClient, vacancy: Int, id: Str) -> Reply {
  recruit = json.object().put("id", id).put("name", "Someone").finish()
  client.post("/vacancies/{vacancy}/hire", recruit)
}

// Runs a statement on the scene's database, without the server's knowing.
pub fn in_database(statement: sql.Statement) {
  with db.Pool = db.new_pool(), db.Db = test_db.of_scene() { _ = db.execute(statement) }
}

pub fn set_salary(id: Str, salary: Money) {
  expect admin().patch("/people/{id}", "\{\"salary\":{salary}}").status() == 204
}

pub data Cast {
  ada: TestClient,
  bo: TestClient,
  cy: TestClient,
  di: TestClient,
  ed: TestClient,
  gus: TestClient,
}

// In both of these companies, ada leads bo and cy, bo leads di and ed, and cy leads gus, who is
// personnel staff.

// Each salary is twice the next, so a payroll shows just who is counted in it.
pub fn set_up_flo_under_ed() -> Cast {
  hire_cast([
    ("ada", none, 640),
    ("bo", "ada", 320),
    ("cy", "ada", 160),
    ("di", "bo", 80),
    ("ed", "bo", 40),
    ("flo", "ed", 20),
    ("gus", "cy", 10),
  ])
}

// Each vacancy is a manager and a salary. They're numbered from 1, and draft 1 opens them.
pub fn set_up_fay_under_di(vacancies: [(Str, Int)] = []) -> Cast {
  cast = hire_cast([
    ("ada", none, 200_000),
    ("bo", "ada", 150_000),
    ("cy", "ada", 150_000),
    ("di", "bo", 90_000),
    ("ed", "bo", 80_000),
    ("fay", "di", 70_000),
    ("gus", "cy", 60_000),
  ])
  if vacancies.is_empty() { return cast }

  path = submitted(cast.bo, vacancies.map(((manager, salary)) => open_vacancy(manager, salary)))
  for client in [cast.ada, cast.bo] { _ = approve(client, path) }
  expect apply(cast.gus, path).status() == 200
  cast
}

fn hire_cast(people: [(Str, Str?, Int)]) -> Cast {
  for (id, manager, salary) in people { expect hire(admin(), id, manager, salary).status() == 201 }

  Cast {
    ada: signed_in("ada"),
    bo: signed_in("bo"),
    cy: signed_in("cy"),
    di: signed_in("di"),
    ed: signed_in("ed"),
    gus: signed_in("gus", is_personnel: true),
  }
}

// The code of a reply that has to be a 409.
pub fn conflict(reply: Reply) -> Text {
  expect reply.status() == 409
  reply.text_at("code")
}

pub fn manager_of(id: Str) -> Text { admin().get("/people/{id}").text_at("manager") }

pub fn salary_of(id: Str) -> Text { admin().get("/people/{id}").json_at("salary") }

pub fn name_deputy(client: TestClient, manager: Str, deputy: Str) -> Reply {
  client.put("/people/{manager}/deputy", json.object().put("deputy", deputy).finish())
}

pub fn deputy_of(id: Str) -> Text? {
  reply = admin().get("/people/{id}")
  expect reply.status() == 200
  if reply.contains("deputy") { reply.text_at("deputy") } else { none }
}

pub fn transfer(person: Str, to: Str) -> Text {
  json.object().put("type", "transfer").put("person", person).put("to", to).finish()
}

pub fn make_top(person: Str) -> Text {
  json.object().put("type", "make_top").put("person", person).finish()
}

pub fn content(changes: [Text]) -> Text {
  "\{\"title\":\"A plan\",\"changes\":[{changes.join(",")}]}"
}

// Returns the new draft's path.
pub fn add_draft(author: TestClient, changes: [Text]) -> Text {
  "/drafts/{author.post("/drafts", content(changes)).int_at("id")}"
}

pub fn open_vacancy(manager: Str, salary: Int = 99) -> Text {
  json.object()
    .put("type", "open_vacancy")
    .put("title", "Analyst")
    .put("manager", manager)
    .put("salary", salary)
    .finish()
}

pub fn fill_vacancy(vacancy: Int, person: Str) -> Text {
  json.object().put("type", "fill_vacancy").put("vacancy", vacancy).put("person", person).finish()
}

pub fn close_vacancy(vacancy: Int) -> Text {
  json.object().put("type", "close_vacancy").put("vacancy", vacancy).finish()
}

// With no members, it leaves that field out.
pub fn new_team(leader: Str, members: [Text] = [], name: Str = "Search") -> Text {
  team = json.object().put("type", "new_team").put("name", name).put("leader", leader)
  if members.is_empty() { team.finish() } else { team.put("members", members).finish() }
}

pub fn disband_team(leader: Str) -> Text {
  json.object().put("type", "disband_team").put("leader", leader).finish()
}

// Returns the path of a new draft, which is in its first round.
pub fn submitted(author: TestClient, changes: [Text]) -> Text {
  path = add_draft(author, changes)
  expect submit(author, path).text_at("status") == "pending"
  path
}

pub fn submit(client: TestClient, path: Str) -> Reply { client.post("{path}/submit", "") }

pub fn withdraw(client: TestClient, path: Str) -> Reply { client.post("{path}/withdraw", "") }

pub fn reject(client: TestClient, path: Str, round: Int = 1, reason: Str = "No") -> Reply {
  client.post("{path}/reject", json.object().put("round", round).put("reason", reason).finish())
}

pub fn approve(client: TestClient, path: Str, round: Int = 1) -> Reply {
  client.post("{path}/approve", json.object().put("round", round).finish())
}

pub fn approve_for(client: TestClient, path: Str, approver: Str, round: Int = 1) -> Reply {
  client.post("{path}/approve", json.object().put("round", round).put("for", approver).finish())
}

// A draft's field `by_deputy`, as JSON, if it has one.
pub fn by_deputy(path: Str) -> Text? {
  reply = admin().get(path)
  if reply.contains("by_deputy") { reply.json_at("by_deputy") } else { none }
}

pub fn apply(client: TestClient, path: Str, round: Int = 1) -> Reply {
  client.post("{path}/apply", json.object().put("round", round).finish())
}

// Returns the path of a new draft that has all its approvals. `by` is its approvers, if they aren't
// just its author.
pub fn approved(author: TestClient, changes: [Text], by: [TestClient] = []) -> Text {
  path = submitted(author, changes)
  replies = if by.is_empty() {
    [approve(author, path)]
  } else {
    by.map(each => approve(each, path))
  }

  expect replies.all(reply => reply.status() == 200)
  last = replies[replies.size - 1]
  expect last.text_at("status") == "approved" and last.int_at("round") == 1
  path
}

// Changes the company by a new draft, whose approvers are as for `approved`.
pub fn reorganize(author: TestClient, changes: [Text], by: [TestClient] = []) {
  expect apply(admin(), approved(author, changes, by)).status() == 200
}

// A draft's field `overtaken`, as JSON, if it has one.
pub fn overtaken(path: Str) -> Text? {
  reply = admin().get(path)
  if reply.contains("overtaken") { reply.json_at("overtaken") } else { none }
}

// A draft's status and round, and who it's waiting for.
pub fn progress(path: Str) -> Text {
  reply = admin().get(path)
  "{reply.text_at("status")} {reply.int_at("round")} {reply.json_at("waiting_for")}"
}

pub fn id_of(path: Str) -> Text { path.trim_prefix("/drafts/") }

pub fn joint_preview(paths: [Text]) -> Text {
  "/joint/preview?drafts={paths.map(path => id_of(path)).join(",")}"
}

// The code of a reply that has to be a 409, and the path of the draft that it's about.
pub fn conflict_over(reply: Reply) -> Text { "{conflict(reply)} /drafts/{reply.text_at("field")}" }

// Gives round 1 for each draft.
pub fn apply_all(client: TestClient, paths: [Text]) -> Reply {
  apply_rounds(client, paths.map(path => (copy path, 1)))
}

pub fn apply_rounds(client: TestClient, drafts: [(Text, Int)]) -> Reply {
  listed = drafts.map(((path, round)) => "\{\"id\":{id_of(path)},\"round\":{round}}")
  client.post("/joint/apply", "\{\"drafts\":[{listed.join(",")}]}")
}
