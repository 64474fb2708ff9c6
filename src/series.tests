// Takes the real server and the plain one through the same drawn series of requests, with several
// drafts open at once, and compares them after each.
import format
import json { Json }
import random { Rng }
import server/scenarios { Reply, TestClient }
import server/test_db
import ./approvers { Requirement }
import ./changes { Change, CloseVacancy, DisbandTeam, FillVacancy, MakeTop, NewTeam }
import ./clients {
  admin, apply, apply_rounds, approve, approve_for, content, hire_into, joint_preview, name_deputy,
  reject, signed_in, submit, withdraw,
}
import ./figures { Figures }
import ./main { with_server }
import ./plain { PlainCompany }
import ./plain_service { Action, InRound, PlainDraft, PlainService, Request }
import ./records { Money, Opening, Person, PersonId, Salary }
import ./review { Status }
import ./samples { employee, generated_chart, numbered, transfer }
import ./witness { Witness }

// The seeds from 0 up to these are played. Raise them for a longer search.
const count = 24
const count_about_pay = 8
const length = 210

test "the server agrees with a plain version, through drawn series of requests" with scenarios {
  set_time_limit(10m)
  seed = each(0..count)
  with_server(() => play(seed, draw_request))
}

test "no drawn series of pay changes and approvals does harm, or differs from the plain version"
    with scenarios {
  set_time_limit(10m)
  seed = each(0..count_about_pay)
  with_server(() => play(seed, draw_about_pay))
}

test "no drawn series of large drafts takes an author over their limit, or refuses one within it"
    with scenarios {
  set_time_limit(10m)
  seed = each(0..4)
  with_server(() => play_large(seed))
}

fn play(seed: Int, draw: fn(edit Rng, PlainService) -> (Text, Request)) {
  var rng = random.new(seed)
  var plain = draw_start(edit rng), clients = Map<Text, TestClient>(), witness = Witness()
  clients["admin"] = admin()
  expect admin().post("/people", "\{\"people\":{json.encode(plain.company.people)}}").status()
    == 201
  for _ in 0..length {
    for person in plain.company.people {
      if clients.has(person.id) { continue }
      clients[person.id] = signed_in(person.id, is_personnel: plain.personnel.has(person.id))
    }

    (caller, request) = draw(edit rng, plain)
    company_before = copy plain.company
    reply = send(clients[caller], request)
    expect reply.status() == plain.answer(caller, request)
    compare_company(plain.company)
    if reply.status() < 300 { witness.see(caller, request, company_before, plain) }
    compare_drafts(plain)
    if request is :name_deputy(_, _) | :end_deputy(_) | :depart(_) { compare_deputies(plain) }
    if request is :on_draft(id, :preview) and reply.status() == 200 {
      compare_preview(reply, plain, [id])
    }

    if request is :preview_set(ids) and reply.status() == 200 { compare_preview(reply, plain, ids) }

    // These two are slow, so they're left out after a request that shouldn't affect them.
    if plain.company != company_before { compare_leaders(plain.company) }
    if reply.status() < 300
        and request is not :on_draft(_, :show | :preview | :approve(_) | :approve_for(_, _))
          | :preview_set(_) {
      compare_lists(plain, clients)
    }
  }
}

// Two managers each have six drafts, whose sizes can add up to just under, at or over their limit
// on waiting changes. Those are too large to read back each time, so this compares their statuses.
fn play_large(seed: Int) {
  var rng = random.new(seed)
  people = generated_chart([0, 0, 1, 1, 1, 1]).people
  var plain = PlainService {
    company: PlainCompany { people, vacancies: Map() },
    personnel: ["admin"],
  }

  expect admin().post("/people", "\{\"people\":{json.encode(people)}}").status() == 201
  var clients = Map<Text, TestClient>()
  clients["admin"] = admin()
  for author in ["p0", "p1"] {
    clients[author] = signed_in(author)
    for size in [10_000, 9_998, 9_999, 1, 2, 3] {
      request = Request.write(draw_sized(edit rng, size))
      expect send(clients[author], request).status() == plain.answer(author, request)
    }
  }

  var refusals = 0
  for _ in 0..60 {
    id = pick(edit rng, plain.drafts.keys())
    draft = copy plain.drafts[id]
    (caller, action): (Text, Action) = if draft.is_submitted() {
      draw_decision(edit rng, draft)
    } else {
      (draft.author, :submit)
    }

    reply = send(clients[caller], :on_draft(id, action))
    expect reply.status() == plain.answer(caller, :on_draft(id, action))
    compare_lists(plain, clients)
    expect plain.waiting_changes(draft.author) <= 20_000
    refusals += Int(reply.status() == 409 and reply.text_at("code") == "too_many_waiting")
  }

  expect refusals > 0
}

// ## What the series reach
// A series can only find a fault in a state that it reaches, so these play the plain version alone
// and look for the events that matter.

data Step { caller: Text, request: Request, status: Int, before: PlainService, after: PlainService }

fn events_reached(
  seeds: Int,
  draw: fn(edit Rng, PlainService) -> (Text, Request),
  note: fn(Step, edit Set<Text>),
) -> Set<Text> {
  var events = Set<Text>()
  for seed in 0..seeds {
    var rng = random.new(seed)
    var plain = draw_start(edit rng)
    for _ in 0..length {
      (caller, request) = draw(edit rng, plain)
      before = copy plain
      status = plain.answer(caller, request)
      note(Step { caller, request, status, before, after: plain }, edit events)
    }
  }

  events
}

test "the series that are played do reach the states that matter" {
  events = events_reached(count, draw_request, note_events)
  for event in [
    "approved to applied",
    "approved to pending",
    "pending to pending",
    "approved to pending by a salary",
    "pending to pending by a salary",
    "approved to editing",
    "approved to rejected",
    "approved to outdated",
    "approved to outdated by a hire",
    "approved to outdated by a departure",
    "outdated to editing",
    "rejected to pending",
    "approved and only overtaken",
    "pending and only overtaken",
    "pending to pending by a set",
    "a set fits",
    "a set clashes",
    "a set gets 200",
    "a set gets 409",
    "a deputy gets 200",
    "a deputy gets 403",
    "a deputy gets 404",
    "a deputy's own move",
    "a deputy's approval, then applied",
    "a deputy's approval, then pending",
    "a departure ends an arrangement",
  ] {
    expect events.has(event)
  }
}

fn note_events(step: Step, edit events: Set<Text>) {
  Step { caller, request, status, before, after } = step
  if request is :on_draft(id, :approve_for(approver, _))
      and after.deputies.get(approver) == caller {
    is_own_move = status == 403
      and after.stands_in(caller, approver)
      and before.drafts[id].requirements.any(
        needed => needed.approver == approver and needed.person == caller
      )
    events.add(if is_own_move { "a deputy's own move" } else { "a deputy gets {status}" })
  }

  if request is :depart(_) and after.deputies.size < before.deputies.size {
    events.add("a departure ends an arrangement")
  }

  if request is :apply_set(listed) and listed.size > 1 { events.add("a set gets {status}") }
  if request is :preview_set(ids) and ids.size > 1 and status == 200 {
    events.add(if after.joint_outcome(ids) is none { "a set clashes" } else { "a set fits" })
  }

  for id, was in before.drafts {
    now = after.drafts.get(id) else continue
    if now == was { continue }
    cause = match request {
      :on_draft(_, _) => ""
      :apply_set(_) => " by a set"
      :hire_into(_, _) => " by a hire"
      :set_salary(_, _) => " by a salary"
      else => " by a departure"
    }

    if now.round > was.round or now.status != was.status {
      events.add("{was.status} to {now.status}{cause}")
    }

    if not was.by_deputy.is_empty() and (now.by_deputy.is_empty() or now.status == :applied) {
      events.add("a deputy's approval, then {now.status}")
    }

    if now.overtaken.size > was.overtaken.size and now.requirements == was.requirements {
      events.add("{was.status} and only overtaken")
    }
  }
}

test "the series about pay do reach the states that matter" {
  events = events_reached(count_about_pay, draw_about_pay, note_events_about_pay)
  for event in [
    "a deputy for a top who is moved",
    "one of a pair for the other",
    "a deputy for both of a pair",
    "a raise with a deputy",
    "a cut with a deputy",
    "a raise to a cut",
    "a cut to a raise",
    "neither to a cut",
    "a cut to neither",
    "only overtaken",
  ] {
    expect events.has(event)
  }
}

fn note_events_about_pay(step: Step, edit events: Set<Text>) {
  Step { caller, request, status, before, after } = step
  if request is :on_draft(id, :approve_for(approver, _)) and status == 403 {
    draft = before.drafts[id]
    if draft.requirements.any(needed => needed.person == approver and needed.approver == approver) {
      events.add("a deputy for a top who is moved")
    }

    for other in draft.partners_of(approver) {
      if other == caller { events.add("one of a pair for the other") }
      if draft.by_deputy.get(other) == caller { events.add("a deputy for both of a pair") }
    }
  }

  for id, was in before.drafts {
    now = after.drafts.get(id) else continue
    (kind, kind_now) = (pay_change(was), pay_change(now))
    if now.status == :applied and not now.by_deputy.is_empty() {
      events.add("{kind} with a deputy")
    }

    if request is not :set_salary(_, _) or now.round == was.round { continue }
    events.add("{kind} to {kind_now}")
    if was.status == :approved and now.requirements == was.requirements {
      events.add("only overtaken")
    }
  }
}

fn pay_change(draft: PlainDraft) -> Text {
  if draft.requirements.any(needed => needed.pay?.direction == :raise) { return "a raise" }
  if draft.requirements.any(needed => needed.pay?.direction == :cut) { "a cut" } else { "neither" }
}

// ## Sending requests

fn send(client: TestClient, request: Request) -> Reply {
  match request {
    :write(changes) => client.post("/drafts", body_for(changes))
    :on_draft(id, action) => act(client, "/drafts/{id}", action)
    :preview_set(ids) => client.get(joint_preview(ids.map(id => "/drafts/{id}")))
    :apply_set(listed) =>
      apply_rounds(client, listed.map(given => ("/drafts/{given.id}", given.round)))
    :hire(person) => client.post("/people", "\{\"people\":[{json.encode(person)}]}")
    :hire_into(vacancy, id) => hire_into(client, vacancy, id)
    :depart(id) => client.delete("/people/{id}")
    :set_salary(id, salary) => client.patch("/people/{id}", "\{\"salary\":{salary}}")
    :name_deputy(manager, deputy) => name_deputy(client, manager, deputy)
    :end_deputy(manager) => client.delete("/people/{manager}/deputy")
  }
}

fn act(client: TestClient, path: Str, action: Action) -> Reply {
  match action {
    :show => client.get(path)
    :preview => client.get("{path}/preview")
    :replace(changes) => client.put(path, body_for(changes))
    :submit => submit(client, path)
    :withdraw => withdraw(client, path)
    :delete => client.delete(path)
    :approve(round) => approve(client, path, round)
    :approve_for(approver, round) => approve_for(client, path, approver, round)
    :reject(round) => reject(client, path, round)
    :apply(round) => apply(client, path, round)
  }
}

fn body_for(changes: [Change]) -> Text { content(changes.map(change => json.encode(change))) }

// ## Comparing

data Vacancy is Json { id: Int, opening: format.Flat<Opening> }

fn compare_company(company: PlainCompany) {
  saved = test_db.rows("select json_agg(person order by id) from person where not has_left")[0][0]
  expect json.decode<List<Person>>(saved else "[]")
    == company.people.sorted_by(person => person.id[..])
  expect admin().get("/vacancies").json_at("items")
    == json.encode(company.vacancies.map((id, opening) => Vacancy {
      id,
      opening: format.Flat(opening),
    }))
}

data Profile is Json { deputy: Text? }

fn compare_deputies(plain: PlainService) {
  for person in plain.company.people {
    expect json.decode<Profile>(admin().get("/people/{person.id}").body).deputy
      == plain.deputies.get(person.id)
  }
}

fn compare_leaders(company: PlainCompany) {
  reply = admin().get("/leaders")
  leaders = company.people.filter(person => is_leader(company, person.id))
  expect reply.int_at("leaders.size") == leaders.size
  for index in 0..leaders.size {
    id = reply.text_at("leaders.{index}.id")
    expect leaders.any(leader => leader.id == id)
    expect json.decode<Figures>(reply.json_at("leaders.{index}")) == company.figures(id)
  }
}

fn is_leader(company: PlainCompany, id: Str) -> Bool {
  under = company.figures(id)
  under.headcount + under.vacancies > 0
}

data ShownDraft is Json {
  status: Status,
  round: Int,
  approved_by: List<Text>,
  by_deputy: Map<Text, Text>?,
  waiting_for: List<Text>,
  overtaken: List<Text>?,
  changes: List<Change>,
}

fn compare_drafts(plain: PlainService) {
  for id, draft in plain.drafts {
    if draft.status == :applied { continue }
    expect json.decode<ShownDraft>(admin().get("/drafts/{id}").body) == ShownDraft {
      status: draft.status,
      round: draft.round,
      approved_by: draft.approved_by.keys().sorted(),
      by_deputy: if draft.by_deputy.is_empty() { none } else { draft.by_deputy },
      waiting_for: draft.waiting_for(),
      overtaken: draft.shown_overtaken(),
      changes: draft.changes,
    }
  }
}

data Listed is Json { id: Int, status: Status }

fn compare_lists(plain: PlainService, clients: Map<Text, TestClient>) {
  for caller, client in clients {
    if plain.departed.has(caller) or not plain.may_plan(caller) { continue }
    visible = plain.drafts.filter((_, draft) => plain.may_see(caller, draft))
    expect json.decode<List<Listed>>(client.get("/drafts").json_at("items"))
      == visible.map((id, draft) => Listed { id, status: draft.status })
  }
}

data ShownApproval is Json {
  change: Int,
  person: Text?,
  approver: Text,
  raise: Bool? = none,
  cut: Bool? = none,
}

fn as_shown(needed: Requirement) -> ShownApproval {
  shown = ShownApproval { change: needed.change, person: needed.person, approver: needed.approver }
  match needed.pay?.direction {
    some(:raise) => ShownApproval { ..shown, raise: true }
    some(:cut) => ShownApproval { ..shown, cut: true }
    none => shown
  }
}

data Comparison is Json { id: Text, before: Figures, after: Figures }

fn compare_preview(reply: Reply, plain: PlainService, ids: [Int]) {
  after = plain.joint_outcome(ids) else {
    expect reply.int_at("clashes.size") > 0
    return
  }

  today = plain.company
  expect reply.int_at("clashes.size") == 0
  requirements = ids.sorted()
    .flat_map(id => today.requirements(plain.drafts[id].changes) else panic("it doesn't clash"))
  expect json.decode<List<ShownApproval>>(reply.json_at("approvals"))
    == requirements.map(needed => as_shown(needed))
  leaders =
    today.people.map(person => person.id).filter(id => is_leader(today, id) or is_leader(after, id))
  expect json.decode<List<Comparison>>(reply.json_at("leaders")).sorted_by(leader => leader.id[..])
    == leaders.sorted()
      .map(id => Comparison { id, before: today.figures(id), after: after.figures(id) })
}

// ## Drawing requests
// Requests that were all drawn blindly would hardly ever get a draft applied. So most take a
// draft its next step, and the rest try anything, as anyone.

const open_drafts = 5

fn draw_start(edit rng: Rng) -> PlainService {
  var shape: [u8; 6] = [0; 6]
  for edit choice in shape { choice = u8(rng.below(60)) }
  people = generated_chart(shape).people
  PlainService { company: PlainCompany { people, vacancies: Map() }, personnel: ["admin", "p6"] }
}

fn draw_request(edit rng: Rng, plain: PlainService) -> (Text, Request) {
  open = plain.drafts.filter((_, draft) => draft.status != :applied).keys()
  if open.size < open_drafts {
    return (draw_person(edit rng, plain), :write(draw_changes(edit rng, plain)))
  }

  if rng.below(7) == 0 { return draw_about_deputy(edit rng, plain, open) }

  if rng.below(6) == 0 and draw_close_salary(edit rng, plain) is some(request) {
    return ("admin", request)
  }

  if rng.below(6) == 0 { return draw_joint(edit rng, plain, open) }

  match rng.below(10) {
    0 => (
      if rng.below(4) == 0 { draw_person(edit rng, plain) } else { "admin" },
      draw_staffing(edit rng, plain),
    )
    1..=3 => {
      id = if rng.below(4) == 0 { 1 + rng.below(plain.next_draft) } else { pick(edit rng, open) }
      draft = plain.drafts.get(id) else return ("admin", :on_draft(id, :show))
      callers: List<Text> =
        [draw_person(edit rng, plain), "admin", draft.author] + draft.approvers().first_items(1)
      (pick(edit rng, callers), :on_draft(id, draw_action(edit rng, plain, draft)))
    }
    else => {
      id = pick(edit rng, open)
      (caller, action) = next_step(edit rng, plain, plain.drafts[id])
      (caller, :on_draft(id, action))
    }
  }
}

// Two drafts are open at once, and mostly fill vacancies. Salaries change while they wait, and
// deputies try to give most of their approvals.
fn draw_about_pay(edit rng: Rng, plain: PlainService) -> (Text, Request) {
  open = plain.drafts.filter((_, draft) => draft.status != :applied).keys()
  if open.size < 2 {
    return (plain.company.top(), :write(draw_filling(edit rng, plain)))
  }

  if rng.below(8) == 0 and draw_close_salary(edit rng, plain) is some(request) {
    return ("admin", request)
  }

  id = pick(edit rng, open)
  draft = plain.drafts[id]
  if draft.status != :pending and plain.outcome(draft) is none {
    return ("admin", :on_draft(id, :delete))
  }

  if draft.status == :pending and rng.below(4) > 0 {
    approver = pick(edit rng, draft.approvers())
    if plain.deputies.get(approver) is some(deputy) and rng.below(5) > 0 {
      return (deputy, :on_draft(id, :approve_for(approver, draft.round)))
    }

    return (approver, :name_deputy(approver, pick(edit rng, managers(plain))))
  }

  (caller, action) = next_step(edit rng, plain, draft)
  (caller, :on_draft(id, action))
}

// It opens a vacancy and, if it can, fills another from below the top's own reports.
fn draw_filling(edit rng: Rng, plain: PlainService) -> List<Change> {
  (people, top) = (plain.company.people, plain.company.top())
  juniors = people.filter(each => each.id != top and each.manager != top)
  person = rng.choice(juniors)?.id else top
  (manager, salary) = (pick(edit rng, people).manager else top, pick(edit rng, people).salary)
  opening = Change.open_vacancy(Opening { title: "Analyst", manager, salary })
  if rng.below(10) == 0 {
    return [:make_top(MakeTop { person }), transfer(top, person)]
  }

  vacancy = rng.choice(plain.company.vacancies.keys()) else return List.filled(3, opening)
  [opening, :fill_vacancy(FillVacancy { vacancy, person })]
}

fn managers(plain: PlainService) -> List<PersonId> {
  plain.company.people.map(person => person.id).filter(id => plain.is_manager(id))
}

// Mostly, a manager names another, or an approver's deputy tries something on a draft.
fn draw_about_deputy(edit rng: Rng, plain: PlainService, open: [Int]) -> (Text, Request) {
  id = pick(edit rng, open)
  draft = plain.drafts[id]
  if rng.choice(draft.approvers()) is some(approver)
      and plain.deputies.get(approver) is some(deputy) {
    action: Action = if rng.below(3) == 0 {
      draw_action(edit rng, plain, draft)
    } else {
      :approve_for(approver, draft.round)
    }

    return (deputy, :on_draft(id, action))
  }

  (manager, anyone) = (pick(edit rng, managers(plain)), draw_person(edit rng, plain))
  match rng.below(10) {
    0 => (anyone, :name_deputy(manager, pick(edit rng, managers(plain))))
    1 => (manager, :name_deputy(manager, anyone))
    2 => (anyone, :end_deputy(manager))
    3 => ("admin", :end_deputy(anyone))
    else => (manager, :name_deputy(manager, pick(edit rng, managers(plain))))
  }
}

// Mostly, this applies all the approved drafts, if there are several.
fn draw_joint(edit rng: Rng, plain: PlainService, open: [Int]) -> (Text, Request) {
  var ids = open.filter(id => plain.drafts[id].status == :approved)
  is_ready = ids.size > 1 and rng.below(4) > 0
  if not is_ready {
    ids = List.filled_by(1 + rng.below(3), _ => pick(edit rng, open))
  }

  if rng.below(10) == 0 { ids.push(1 + rng.below(plain.next_draft)) }
  rng.shuffle(edit ids)

  caller: Text = if rng.below(4) == 0 { draw_person(edit rng, plain) } else { "admin" }
  if not is_ready and rng.below(3) > 0 { return (caller, :preview_set(ids)) }
  listed = ids.map(id => InRound {
    id,
    round: (plain.drafts.get(id)?.round else 1) - Int(rng.below(12) == 0),
  })

  (caller, :apply_set(listed))
}

fn next_step(edit rng: Rng, plain: PlainService, draft: PlainDraft) -> (Text, Action) {
  is_sound = plain.outcome(draft) is not none
  match draft.status {
    :pending => (pick(edit rng, draft.waiting_for()), :approve(draft.round))
    :approved if rng.below(2) == 0 => ("admin", :apply(draft.round))
    :approved if rng.below(12) == 0 => ("admin", :reject(draft.round))
    :approved if is_sound => ("admin", :preview)  // It waits, so that others overtake it.
    _ if not plain.may_plan(draft.author) or plain.departed.has(draft.author) => ("admin", :delete)
    _ if is_sound and not draft.changes.is_empty() => (draft.author, :submit)
    else => (draft.author, :replace(draw_changes(edit rng, plain)))
  }
}

fn draw_action(edit rng: Rng, plain: PlainService, draft: PlainDraft) -> Action {
  round = draft.round - Int(rng.below(4) == 0)
  match rng.below(12) {
    0 => :show
    1 => :replace(draw_changes(edit rng, plain))
    2 => :submit
    3 => :withdraw
    4 => :delete
    5 => :reject(round)
    6 => :approve(round)
    7 => if rng.choice(draft.approvers()) is some(approver) and rng.below(2) == 0 {
      :approve_for(approver, round)
    } else {
      :approve(round)
    }
    8 | 9 => :apply(round)
    else => :preview
  }
}

fn draw_decision(edit rng: Rng, submitted: PlainDraft) -> (Text, Action) {
  match rng.below(8) {
    0 => (submitted.author, :withdraw)
    1 => ("admin", :reject(submitted.round))
    else => (pick(edit rng, submitted.approvers()), :approve(submitted.round))
  }
}

// A new team and some vacancies, which count as `size` changes.
fn draw_sized(edit rng: Rng, size: Int) -> List<Change> {
  members = List.filled_by(rng.below(min(size, 4)), index => numbered(4 + index))
  opening = Change.open_vacancy(Opening { title: "Analyst", manager: "p3", salary: 1 })
  [Change.new_team(NewTeam { name: "Search", leader: "p3", members })]
    + List.filled(size - 1 - members.size, opening)
}

fn draw_staffing(edit rng: Rng, plain: PlainService) -> Request {
  (person, unused) = (draw_person(edit rng, plain), numbered(everyone(plain).size))
  recruit = if rng.below(5) == 0 { person } else { unused }
  match rng.below(7) {
    0 => :hire(employee(recruit, draw_person(edit rng, plain), draw_salary(edit rng)))
    1 | 2 => :hire_into(draw_vacancy(edit rng, plain), recruit)
    3 => :set_salary(person, draw_salary(edit rng))
    4 => :depart(person)
    else => :depart(
      pick(
        edit rng,
        plain.company.people.filter(each => plain.company.figures(each.id).headcount == 0),
      ).id
    )
  }
}

// Pays someone within a cent of the vacancy that a submitted draft has them fill.
fn draw_close_salary(edit rng: Rng, plain: PlainService) -> Request? {
  fills = plain.drafts.values()
    .filter(draft => draft.is_submitted())
    .flat_map(draft => draft.changes)
    .filter_map(change => if change is :fill_vacancy(fill) { some(fill) } else { none })
  chosen = try rng.choice(fills)
  salary = plain.company.vacancies[chosen.vacancy].salary + Money.units(rng.below(3) - 1)
  :set_salary(chosen.person, try Salary.of(salary))
}

// It has a second try if the first clashes, so that most drafts are sound.
fn draw_changes(edit rng: Rng, plain: PlainService) -> List<Change> {
  var changes = List<Change>()
  for _ in 0..2 {
    changes = []
    for _ in 0..=rng.below(3) { changes.append(draw_change(edit rng, plain)) }
    if plain.company.after(changes, plain.next_vacancy) is not none { break }
  }

  changes
}

fn draw_change(edit rng: Rng, plain: PlainService) -> List<Change> {
  (person, other) = (draw_person(edit rng, plain), draw_person(edit rng, plain))
  match rng.below(12) {
    0 => [:make_top(MakeTop { person }), transfer(plain.company.top(), person)]
    1 | 2 => [
      :open_vacancy(Opening { title: "Analyst", manager: person, salary: draw_salary(edit rng) }),
    ]
    3 | 4 => [:fill_vacancy(FillVacancy { vacancy: draw_vacancy(edit rng, plain), person })]
    5 => [:close_vacancy(CloseVacancy { vacancy: draw_vacancy(edit rng, plain) })]
    6 => [:new_team(NewTeam { name: "Search", leader: person, members: [other] })]
    7 => {
      leader = plain.company.people.first_where(each => each.team is not none)?.id else person
      [:disband_team(DisbandTeam { leader })]
    }
    else => [transfer(person, other)]
  }
}

// That includes those who have left.
fn everyone(plain: PlainService) -> List<PersonId> {
  List.filled_by(plain.company.people.size + plain.departed.size, number => numbered(number))
}

fn draw_person(edit rng: Rng, plain: PlainService) -> PersonId {
  if rng.below(8) == 0 {
    pick(edit rng, everyone(plain))
  } else {
    pick(edit rng, plain.company.people).id
  }
}

fn draw_vacancy(edit rng: Rng, plain: PlainService) -> Int {
  rng.choice(plain.company.vacancies.keys()) else 1
}

fn draw_salary(edit rng: Rng) -> Money { Money.units(rng.below(1_000_000)) }

fn pick<T: Copy>(edit rng: Rng, choices: [T]) -> T {
  rng.choice(choices) else panic("there's something to choose")
}
