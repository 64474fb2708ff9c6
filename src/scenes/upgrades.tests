// Starting the server on a database that an older build left.
import json { Json }
import sql
import server/scenarios { start }
import /src/clients {
  admin, apply, apply_all, approve, approve_for, by_deputy, fill_vacancy, is_not_an_approver,
  make_top, overtaken, progress, set_salary, signed_in, transfer,
}
import /src/main { with_server_on }

with scenarios

// Older builds, by how many of today's migrations they had.
table Build           | migrations: Size {
  before_raises       | 10
  first_with_deputies | 16
  first_with_cuts     | 19
}

// Starts today's server on a database that `build` left, with these drafts, numbered from 1. It has
// the people of `set_up_fay_under_di` and four vacancies. If it has deputies, bo is ada's.
fn with_upgraded(build: Build, drafts: [OldDraft], scene: fn()) {
  company: Sql = """
    insert into person (id, name, title, salary, manager)
    select id, 'Someone', 'Engineer', salary, manager
    from (values ('ada', 200000, null), ('bo', 150000, 'ada'), ('cy', 150000, 'ada'),
      ('di', 90000, 'bo'), ('ed', 80000, 'bo'), ('fay', 70000, 'di'), ('gus', 60000, 'cy')
    ) hired (id, salary, manager);
    insert into vacancy (title, manager, salary)
    values ('A', 'di', 100000), ('B', 'cy', 75000), ('C', 'di', 80000), ('D', 'ed', 0)
    """
  later_tables: Sql = """
    insert into arrangement values ('ada', 'bo');
    insert into candidate select candidates_in(changes), id from draft where status <> 'applied'
    """
  var rows: List<Sql> = [company]
  for index, draft in drafts { rows.push(draft.insertion(id: index + 1)) }
  if build != :before_raises { rows.push(later_tables) }
  with_server_on(build.migrations, rows, scene)
}

// A draft's row. A build only saves the fields that it has columns for.
data OldDraft is Json {
  id: Int = 0,
  author: Text = "bo",
  title: Text = "A plan",
  changes: json.Tree,
  status: Text,
  round: Int = 1,
  approvers: List<Text>,
  approved_by: Set<Text>,
  raises: List<Int>,
  cuts: List<Int> = [],
  pairs: Map<Text, Text> = Map(),
  moved_top: Text? = none,
  overtaken: List<Text> = [],
  by_deputy: json.Tree,
}

fn OldDraft.insertion(self, id: Int) -> Sql {
  fields = json.encode_deep(OldDraft { ..self, id })
  "insert into draft select * from jsonb_populate_record(null::draft, {fields}::jsonb)"
}

// One of bo's drafts in round 1. If it's pending, it only lacks its last approval.
fn old_draft(
  changes: [Text],
  approvers: [Text],
  deputies: Str = `{}`,
  raises: [Int] = [],
  status: Str = "approved",
) -> OldDraft {
  given = match status {
    "pending" => approvers.size - 1
    "rejected" => 0
    else => approvers.size
  }

  OldDraft {
    changes: json.decode<json.Tree>("[{changes.join(",")}]"),
    status,
    approvers,
    approved_by: Set.of(approvers[..given]),
    raises,
    by_deputy: json.decode<json.Tree>(deputies),
  }
}

fn old_raise(deputies: Str, status: Str = "approved") -> OldDraft {
  old_draft([fill_vacancy(1, "ed")], ["bo", "ada"], deputies, raises: [0], status: status)
}

test "a raise that was submitted before the rule goes back as the server starts, and only once" {
  drafts = [
    old_draft([fill_vacancy(1, "ed")], ["bo"]),
    old_draft([fill_vacancy(1, "ed")], ["bo"], status: "pending"),
    old_draft([fill_vacancy(1, "ed")], ["bo"], status: "rejected"),
    old_draft([fill_vacancy(3, "ed")], ["bo"]),
  ]
  with_upgraded(:before_raises, drafts, () => {
    for id in [1, 2] { expect progress("/drafts/{id}") == `pending 2 ["ada","bo"]` }
    expect progress("/drafts/3") == "rejected 1 []" and progress("/drafts/4") == "approved 1 []"

    expect approve(signed_in("ada"), "/drafts/1", round: 2).status() == 200
    start([])
    expect progress("/drafts/1") == `pending 2 ["bo"]`

    set_salary("ed", 75_000)
    expect progress("/drafts/4") == `pending 2 ["ada","bo"]`
  })
}

test "a raise goes back as the server starts just if its approvals would now be refused" {
  refused = [`{"ada":"bo"}`, `{"ada":"cy","bo":"cy"}`].map(deputies => old_raise(deputies))
  drafts = refused + [
    old_raise(`{"bo":"ada"}`, "pending"),
    old_raise(`{"ada":"cy"}`),
    old_raise(`{}`, "pending"),
    old_raise(`{"ada":"bo"}`, "applied"),
  ]
  with_upgraded(:first_with_deputies, drafts, () => {
    for _ in 0..2 {
      for id in 1..=3 { expect progress("/drafts/{id}") == `pending 2 ["ada","bo"]` }
      expect progress("/drafts/4") == "approved 1 []" and by_deputy("/drafts/4") == `{"ada":"cy"}`
      expect progress("/drafts/5") == `pending 1 ["ada"]`
      expect progress("/drafts/6") == "applied 1 []" and by_deputy("/drafts/6") == `{"ada":"bo"}`
      start([])
    }

    expect is_not_an_approver(approve_for(signed_in("bo"), "/drafts/5", "ada"))
    expect apply(admin(), "/drafts/4").status() == 200
  })
}

test "a cut goes back as the server starts just if it needs a further approval" {
  drafts = [
    old_draft([fill_vacancy(4, "di")], ["bo"]),
    old_draft([fill_vacancy(4, "di"), transfer("fay", "cy")], ["bo", "ada"]),
    old_draft([fill_vacancy(2, "di")], ["ada"], `{"ada":"bo"}`),
    old_draft([fill_vacancy(4, "di")], ["bo"], status: "applied"),
  ]
  with_upgraded(:first_with_deputies, drafts, () => {
    for _ in 0..2 {
      for id in 1..=2 { expect progress("/drafts/{id}") == `pending 2 ["ada","bo"]` }
      expect progress("/drafts/3") == "approved 1 []" and progress("/drafts/4") == "applied 1 []"
      for id in 1..=3 { expect overtaken("/drafts/{id}") is none }
      start([])
    }

    expect apply(admin(), "/drafts/3").status() == 200
  })
}

test "of the drafts that a deputy approved alone, just those that went too far go back" {
  deposing: List<Text> = [make_top("cy"), transfer("ada", "gus")]
  drafts = [
    old_raise(`{"ada":"bo"}`),
    old_draft([fill_vacancy(4, "di")], ["bo"]),
    old_draft(deposing, ["ada", "ada"], `{"ada":"bo"}`),
    old_draft([transfer("fay", "cy")], ["ada"], `{"ada":"bo"}`),
    old_draft(deposing, ["ada", "ada"]),
    old_draft(deposing, ["ada", "ada"], `{"ada":"bo"}`, status: "applied"),
  ]
  with_upgraded(:first_with_deputies, drafts, () => {
    for _ in 0..2 {
      for id in 1..=3 {
        reply = admin().get("/drafts/{id}")
        expect reply.text_at("status") == "pending" and reply.int_at("round") == 2
        expect reply.json_at("approved_by") == "[]" and not reply.contains("by_deputy")
      }

      for id in 4..=5 { expect progress("/drafts/{id}") == "approved 1 []" }
      for id in [4, 6] { expect by_deputy("/drafts/{id}") == `{"ada":"bo"}` }
      start([])
    }

    expect apply_all(admin(), ["/drafts/4", "/drafts/5"]).status() == 200
  })
}

test "drafts that were saved under today's rules keep their rounds, approvals and bars" {
  pairs: Map<Text, Text> = Map.of_pairs([("bo", "ada")])
  drafts = [
    OldDraft { ..old_raise(`{"ada":"cy"}`), pairs },
    OldDraft {
      ..old_draft([fill_vacancy(4, "di")], ["bo", "ada"], status: "pending"),
      cuts: [0],
      pairs,
    },
    OldDraft { ..old_draft([make_top("ada")], ["ada"], status: "pending"), moved_top: "ada" },
  ]
  with_upgraded(:first_with_cuts, drafts, () => {
    // A departure has every submitted draft compared with what it would need now.
    expect admin().delete("/people/gus").status() == 204
    expect progress("/drafts/1") == "approved 1 []" and by_deputy("/drafts/1") == `{"ada":"cy"}`
    for id in 2..=3 {
      expect progress("/drafts/{id}") == `pending 1 ["ada"]`
      expect is_not_an_approver(approve_for(signed_in("bo"), "/drafts/{id}", "ada"))
    }

    expect apply(admin(), "/drafts/1").status() == 200
  })
}
