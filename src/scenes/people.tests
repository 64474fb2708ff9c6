// Hiring people, their details and tokens, and their leaving.
import json
import tasks
import server/scenarios { anonymous }
import /src/clients {
  admin, apply, approved, bad_field, conflict, disband_team, figures_at, fill_vacancy, hire,
  hire_all, hire_into, manager_of, newcomer, open_vacancy, progress, reorganize, signed_in,
  transfer, with_token,
}
import /src/companies { set_up_fay_under_di, set_up_flo_under_ed }
import /src/main { with_server }

with scenarios

// ## Hiring and the directory

test "the directory starts empty, and is closed to strangers" {
  with_server(() => {
    expect admin().get("/people").int_at("items.size") == 0
    expect anonymous().get("/people").status() == 401
    expect with_token("eve", "a guess at the admin's token").get("/people").status() == 401
  })
}

test "personnel staff hire people, but only into the one tree" {
  with_server(() => {
    cast = set_up_flo_under_ed()
    expect hire(cast.ada, "hal", "bo").status() == 403
    expect conflict(hire(cast.gus, "hal", none)) == "several_tops"
    expect conflict(hire(cast.gus, "hal", "zed")) == "unknown_manager"
    expect conflict(hire(cast.gus, "hal", "hal")) == "reporting_loop"
    expect conflict(hire(cast.gus, "di", "cy")) == "id_taken"
    expect hire(cast.gus, "service:admin", "bo").status() == 400
    expect hire(cast.gus, "hal", "bo", -1).status() == 400
    expect hire(cast.gus, "hal", "bo").status() == 201
    expect cast.di.get("/people?manager=bo").int_at("items.size") == 3
  })
}

test "a list of hires may be in any order, and is taken whole or not at all" {
  with_server(() => {
    cast = set_up_fay_under_di()
    people = [newcomer("ida", "hal"), newcomer("hal", "bo"), newcomer("jo", "zed")]
    refusal = hire_all(cast.gus, people)
    expect conflict(refusal) == "unknown_manager" and refusal.text_at("field") == "jo"
    expect cast.gus.get("/people/hal").status() == 404
    reply = hire_all(cast.gus, people[..2])
    expect reply.status() == 201 and reply.body == `{"hired":2}`
  })
}

test "someone can be hired as the leader of a team, which a draft can then disband" {
  with_server(() => {
    cast = set_up_flo_under_ed()
    hal = `{"id":"hal","name":"Hal","title":"Lead","salary":1,"manager":"bo","team":"Search"}`
    expect hire_all(cast.gus, [hal]).status() == 201
    expect cast.di.get("/people/hal").text_at("team") == "Search"
    reorganize(cast.bo, [disband_team("hal")])
    expect cast.di.get("/people/hal").json_at("team") == "null"
  })
}

test "of two people who are hired as the top at once, only one gets in" {
  with_server(() => {
    statuses = tasks.map_index(2, i => hire(admin(), "top{i}", none).status())
    expect statuses.sorted() == [201, 409]
  })
}

test "a salary is shown only to its earner and to personnel staff" {
  with_server(() => {
    cast = set_up_flo_under_ed()
    for client in [cast.di, cast.gus] {
      expect client.get("/people/di").json_at("salary") == "80.00"
    }

    for path in ["/people", "/people/bo"] { expect not cast.di.get(path).contains("salary") }
  })
}

test "personnel staff change someone's details, but not their manager" {
  with_server(() => {
    cast = set_up_flo_under_ed()
    expect cast.bo.patch("/people/di", `{"salary":90.5}`).status() == 403
    expect cast.gus.patch("/people/di", `{"salary":90.5}`).status() == 204
    expect cast.gus.patch("/people/di", `{"manager":"cy"}`).status() == 400
    expect cast.di.get("/people/di").json_at("salary") == "90.50" and manager_of("di") == "bo"
  })
}

test "a name is at most 200 bytes, and a salary at most 10,000,000,000 in whole cents" {
  with_server(() => {
    gus = set_up_fay_under_di().gus
    longest = "é".repeat(100)
    expect gus.patch("/people/ed", json.object().put("name", longest).finish()).status() == 204
    too_long = json.object().put("name", "{longest}x").finish()
    expect bad_field(gus.patch("/people/ed", too_long)) == "name"

    expect gus.patch("/people/ed", `{"salary":10000000000}`).status() == 204
    for details in [`{"salary":10000000000.01}`, `{"salary":1.001}`] {
      expect bad_field(gus.patch("/people/ed", details)) == "salary"
    }
  })
}

test "only the admin hands out tokens, and a replaced or revoked token stops working" {
  with_server(() => {
    cast = set_up_flo_under_ed()
    expect cast.gus.post("/people/ada/token", `{}`).status() == 403
    expect cast.gus.delete("/people/ada/token").status() == 403
    renewed = signed_in("ada")
    expect cast.ada.get("/people").status() == 401 and renewed.get("/people").status() == 200
    expect admin().delete("/people/ada/token").status() == 204
    expect renewed.get("/people").status() == 401
  })
}

test "managers and personnel staff see the figures under every leader" {
  with_server(() => {
    cast = set_up_flo_under_ed()
    for path in ["/leaders", "/vacancies"] { expect cast.di.get(path).status() == 403 }
    for client in [cast.ed, cast.gus] {
      reply = client.get("/leaders")
      expect reply.int_at("leaders.size") == 4 and reply.text_at("leaders.0.id") == "ada"
      expect reply.int_at("leaders.0.headcount") == 6 and reply.int_at("leaders.0.layers") == 3
      expect reply.json_at("leaders.0.payroll") == "630.00"
    }
  })
}

// ## Joining and leaving

test "someone can leave once nothing is under them, and loses their token and their id" {
  with_server(() => {
    cast = set_up_flo_under_ed()
    reorganize(cast.bo, [open_vacancy("di")])
    for id in ["ada", "ed", "di"] {
      expect conflict(cast.gus.delete("/people/{id}")) == "still_leads"
    }

    expect cast.ed.delete("/people/flo").status() == 403
    for id in ["flo", "ed"] { expect cast.gus.delete("/people/{id}").status() == 204 }

    expect cast.ed.get("/people").status() == 401 and cast.gus.get("/people/ed").status() == 404
    expect admin().post("/people/ed/token", `{}`).status() == 404
    expect conflict(hire(cast.gus, "ed", "bo")) == "id_taken"
    expect conflict(hire(cast.gus, "hal", "ed")) == "unknown_manager"
    expect figures_at(cast.gus.get("/leaders"), "leaders.0") == "2 4 570.00 2 1 99.00"
  })
}

test "the last person can't leave, and can still draft" {
  with_server(() => {
    _ = hire(admin(), "ada", none)
    expect conflict(admin().delete("/people/ada")) == "still_leads"
    expect apply(admin(), approved(signed_in("ada"), [open_vacancy("ada")])).status() == 200
  })
}

test "a draft is outdated when its vacancy is filled from outside, or its person leaves" {
  with_server(() => {
    cast = set_up_flo_under_ed()
    reorganize(cast.ada, [open_vacancy("cy")])
    filling = approved(cast.ada, [fill_vacancy(1, "di")])
    moving = approved(cast.ada, [transfer("flo", "cy")])

    expect conflict(hire_into(cast.gus, 1, "di")) == "id_taken"
    expect hire_into(cast.gus, 1, "hal").status() == 201
    expect hire_into(cast.gus, 1, "ida").status() == 404
    expect manager_of("hal") == "cy" and cast.gus.get("/people/hal").json_at("salary") == "99.00"
    expect progress(filling) == "outdated 1 []" and progress(moving) == "approved 1 []"

    expect cast.gus.delete("/people/flo").status() == 204
    expect progress(moving) == "outdated 1 []"
    expect conflict(apply(cast.gus, moving)) == "not_submitted"
  })
}

test "nobody is moved under someone who leaves at the same moment" {
  with_server(() => {
    cast = set_up_flo_under_ed()
    path = approved(cast.bo, [transfer("flo", "di")])
    applier = each(0, 1)
    statuses = tasks.map_index(2, i => {
      if i == applier {
        apply(cast.gus, path).status()
      } else {
        cast.gus.delete("/people/di").status()
      }
    })

    outcome = (statuses[applier], statuses[1 - applier], manager_of("flo"))
    expect outcome == (200, 409, "di") or outcome == (409, 204, "ed")
  })
}
