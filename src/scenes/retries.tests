// Writes that are sent again under the same idempotency key.
import server/scenarios { served_routes }
import server/test_db
import /src/clients { add_draft, content, open_vacancy, submitted, transfer, withdraw }
import /src/companies { set_up_flo_under_ed }
import /src/main { with_server }

with scenarios

test "a retry with the same key doesn't add a second draft" {
  with_server(() => {
    ed = set_up_flo_under_ed().ed.with_header("idempotency-key", "once")
    first = add_draft(ed, [transfer("flo", "cy")])
    expect add_draft(ed, [transfer("flo", "cy")]) == first
    expect ed.get("/drafts").int_at("items.size") == 1
  })
}

// What the database keeps for each idempotency key, for a day.
fn kept_sizes() -> List<Int> {
  test_db.rows("select octet_length(acted_once::text) from acted_once")
    .map(row => row[0]?.to_int() else panic("a size is a number"))
}

test "small requests with new keys don't each store a copy of a large draft" {
  with_server(() => {
    cast = set_up_flo_under_ed()
    path = add_draft(cast.ed, List.filled(1000, open_vacancy("flo")))
    for key in 0..10 {
      expect withdraw(cast.ed.with_header("idempotency-key", "{key}"), path).status() == 200
    }

    expect kept_sizes().sum() < 10_000
  })
}

test "any write that a manager makes can be retried, and keeps little for that" {
  with_server(() => {
    ada = set_up_flo_under_ed().ada
    changes = List.filled(100, open_vacancy("bo"))
    bodies: List<Text> = [`{"round":1}`, `{"round":1,"reason":"No"}`, content(changes)]
    var worked = Set<Text>(), key = 0
    for (method, pattern) in served_routes() {
      if method == "GET" or not pattern.starts_with("/drafts") { continue }
      for body in bodies {
        for draft in [add_draft(ada, changes), submitted(ada, changes)] {
          key += 1
          keyed = ada.with_header("idempotency-key", "{key}")
          path = pattern.replace("/drafts/:id", draft)
          first = keyed.call(method, path, body)
          if first.status() >= 300 { continue }
          worked.add("{method} {pattern}")
          retry = keyed.call(method, path, body)
          expect retry.status() == first.status() and retry.body == first.body
        }
      }
    }

    expect worked.size >= 7
    expect kept_sizes().max() is some(largest) and largest < 1000
  })
}
