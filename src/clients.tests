// The callers and requests that scenes on more than one subject are made of.
import json
import sql
import tasks
import server/db
import server/scenarios { Reply, TestClient, as_user, set_peer, wait }
import server/test_db
import ./records { Money }

// ## Callers

pub const admin_token: Str = "the admin's token for tests"

pub fn with_token(name: Str, token: Str) -> TestClient {
  as_user(name).with_header("authorization", "Bearer {token}")
}

pub fn admin() -> TestClient { with_token("admin", admin_token) }

pub fn signed_in(id: Str, is_personnel: Bool = false) -> TestClient {
  grant = json.object().put("is_personnel", is_personnel).finish()
  with_token(id, admin().post("/people/{id}/token", grant).text_at("token"))
}

// ## People

pub fn hire(client: TestClient, id: Str, manager: Str?, salary: Int = 1) -> Reply {
  hire_all(client, [newcomer(id, manager, salary)])
}

pub fn hire_all(client: TestClient, people: [Text]) -> Reply {
  client.post("/people", "\{\"people\":[{people.join(",")}]}")
}

pub fn newcomer(id: Str, manager: Str?, salary: Int = 1) -> Text {
  var person = json.object().put("id", id).put("name", "Someone").put("title", "Engineer")
  if manager is some(manager_id) { person = person.put("manager", manager_id) }
  person.put("salary", salary).finish()
}

pub fn hire_into(client: TestClient, vacancy: Int, id: Str) -> Reply {
  recruit = json.object().put("id", id).put("name", "Someone").finish()
  client.post("/vacancies/{vacancy}/hire", recruit)
}

pub fn set_salary(id: Str, salary: Money) {
  expect admin().patch("/people/{id}", "\{\"salary\":{salary}}").status() == 204
}

pub fn name_deputy(client: TestClient, manager: Str, deputy: Str) -> Reply {
  client.put("/people/{manager}/deputy", json.object().put("deputy", deputy).finish())
}

pub fn manager_of(id: Str) -> Text { admin().get("/people/{id}").text_at("manager") }

pub fn salary_of(id: Str) -> Text { admin().get("/people/{id}").json_at("salary") }

// ## Changes, as JSON

pub fn transfer(person: Str, to: Str) -> Text {
  json.object().put("type", "transfer").put("person", person).put("to", to).finish()
}

pub fn make_top(person: Str) -> Text {
  json.object().put("type", "make_top").put("person", person).finish()
}

pub fn open_vacancy(manager: Str, salary: Int = 99) -> Text {
  json.object()
    .put("type", "open_vacancy")
    .put("title", "Analyst")
    .put("manager", manager)
    .put("salary", salary)
    .finish()
}

pub fn fill_vacancy(vacancy: Int, person: Str) -> Text {
  json.object().put("type", "fill_vacancy").put("vacancy", vacancy).put("person", person).finish()
}

pub fn close_vacancy(vacancy: Int) -> Text {
  json.object().put("type", "close_vacancy").put("vacancy", vacancy).finish()
}

// With no members, it leaves that field out.
pub fn new_team(leader: Str, members: [Text] = [], name: Str = "Search") -> Text {
  team = json.object().put("type", "new_team").put("name", name).put("leader", leader)
  if members.is_empty() { team.finish() } else { team.put("members", members).finish() }
}

pub fn disband_team(leader: Str) -> Text {
  json.object().put("type", "disband_team").put("leader", leader).finish()
}

// Vacancies make a large draft without a large company.
pub fn many_vacancies(count: Int) -> List<Text> { List.filled(count, open_vacancy("di")) }

pub fn content(changes: [Text]) -> Text {
  "\{\"title\":\"A plan\",\"changes\":[{changes.join(",")}]}"
}

// ## Requests about drafts
// A scene knows a draft by its path, such as /drafts/1.

pub fn id_of(path: Str) -> Text { path.trim_prefix("/drafts/") }

pub fn submit(client: TestClient, path: Str) -> Reply { client.post("{path}/submit", "") }

pub fn withdraw(client: TestClient, path: Str) -> Reply { client.post("{path}/withdraw", "") }

pub fn reject(client: TestClient, path: Str, round: Int = 1, reason: Str = "No") -> Reply {
  client.post("{path}/reject", json.object().put("round", round).put("reason", reason).finish())
}

pub fn approve(client: TestClient, path: Str, round: Int = 1) -> Reply {
  client.post("{path}/approve", json.object().put("round", round).finish())
}

pub fn approve_for(client: TestClient, path: Str, approver: Str, round: Int = 1) -> Reply {
  client.post("{path}/approve", json.object().put("round", round).put("for", approver).finish())
}

pub fn apply(client: TestClient, path: Str, round: Int = 1) -> Reply {
  client.post("{path}/apply", json.object().put("round", round).finish())
}

pub fn joint_preview(paths: [Text]) -> Text {
  "/joint/preview?drafts={paths.map(path => id_of(path)).join(",")}"
}

// Gives round 1 for each draft.
pub fn apply_all(client: TestClient, paths: [Text]) -> Reply {
  apply_rounds(client, paths.map(path => (copy path, 1)))
}

pub fn apply_rounds(client: TestClient, drafts: [(Text, Int)]) -> Reply {
  listed = drafts.map(((path, round)) => "\{\"id\":{id_of(path)},\"round\":{round}}")
  client.post("/joint/apply", "\{\"drafts\":[{listed.join(",")}]}")
}

// ## New drafts, at each stage

// Returns the new draft's path.
pub fn add_draft(author: TestClient, changes: [Text]) -> Text {
  "/drafts/{author.post("/drafts", content(changes)).int_at("id")}"
}

// Returns the path of a new draft, which is in its first round.
pub fn submitted(author: TestClient, changes: [Text]) -> Text {
  path = add_draft(author, changes)
  expect submit(author, path).text_at("status") == "pending"
  path
}

// Returns the path of a new draft that has all its approvals. `by` is its approvers, if they aren't
// just its author.
pub fn approved(author: TestClient, changes: [Text], by: [TestClient] = []) -> Text {
  path = submitted(author, changes)
  replies = if by.is_empty() {
    [approve(author, path)]
  } else {
    by.map(each => approve(each, path))
  }

  expect replies.all(reply => reply.status() == 200)
  last = replies[replies.size - 1]
  expect last.text_at("status") == "approved" and last.int_at("round") == 1
  path
}

// Changes the company by a new draft, whose approvers are as for `approved`.
pub fn reorganize(author: TestClient, changes: [Text], by: [TestClient] = []) {
  expect apply(admin(), approved(author, changes, by)).status() == 200
}

// ## What a draft shows

// A draft's status and round, and who it's waiting for.
pub fn progress(path: Str) -> Text {
  reply = admin().get(path)
  "{reply.text_at("status")} {reply.int_at("round")} {reply.json_at("waiting_for")}"
}

// A draft's field `overtaken`, as JSON, if it has one.
pub fn overtaken(path: Str) -> Text? {
  reply = admin().get(path)
  if reply.contains("overtaken") { reply.json_at("overtaken") } else { none }
}

// A draft's field `by_deputy`, as JSON, if it has one.
pub fn by_deputy(path: Str) -> Text? {
  reply = admin().get(path)
  if reply.contains("by_deputy") { reply.json_at("by_deputy") } else { none }
}

pub fn approvals(path: Str) -> List<Text> {
  reply = admin().get("{path}/preview")
  List.filled_by(reply.int_at("approvals.size"), index => reply.json_at("approvals.{index}"))
}

// Whether the client can list, show and preview a draft, which have to agree.
pub fn sees(client: TestClient, path: Str) -> Bool {
  is_listed = client.get("/drafts").contains("\"id\":{id_of(path)},")
  for route in [copy path, "{path}/preview", joint_preview([path])] {
    expect client.get(route).status() == if is_listed { 200 } else { 404 }
  }

  is_listed
}

// ## Reading replies

// The code of a reply that has to be a 409.
pub fn conflict(reply: Reply) -> Text {
  expect reply.status() == 409
  reply.text_at("code")
}

// The field of a reply that has to be a 400.
pub fn bad_field(reply: Reply) -> Text {
  expect reply.status() == 400
  reply.text_at("field")
}

pub fn is_not_an_approver(reply: Reply) -> Bool {
  reply.status() == 403 and reply.text_at("code") == "not_an_approver"
}

pub fn figures_at(reply: Reply, path: Str) -> Text {
  fields = ["direct_reports", "headcount", "payroll", "layers", "vacancies", "vacancy_payroll"]
  fields.map(field => reply.json_at("{path}.{field}")).join(" ")
}

pub fn comparisons(reply: Reply) -> List<Text> {
  List.filled_by(reply.int_at("leaders.size"), index => {
    at = "leaders.{index}"
    "{reply.text_at("{at}.id")}: {figures_at(reply, "{at}.before")} to {figures_at(reply, "{at}.after")}"
  })
}

// ## The database

// Runs a statement on the scene's database, without the server's knowing.
pub fn in_database(statement: sql.Statement) {
  with db.Pool = db.new_pool(), db.Db = test_db.of_scene() { _ = db.execute(statement) }
}

// The database is slow, so that `other` can land between any two of the request's statements.
pub fn race(request: concurrent fn() -> Reply, other: concurrent fn() -> Reply) -> (Reply, Reply) {
  set_peer("sql", :slow(100ms))
  tasks.all(
    () => {
      wait(1s)
      request()
    },
    () => {
      wait(100ms * each(0..20))
      other()
    },
  )
}
