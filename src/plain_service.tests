// A plain version of the whole service, from README.md and NOTES.md. It keeps everything in memory,
// and mustn't call the code that it checks.
import ./approvers { Requirement }
import ./changes { Change }
import ./plain { PlainCompany, together }
import ./records { Person, PersonId, Salary }
import ./review { Status }

pub type Request =
  | write(List<Change>)
  | on_draft(id: Int, Action)
  | preview_set(ids: List<Int>)
  | apply_set(List<InRound>)
  | hire(Person)
  | hire_into(vacancy: Int, PersonId)
  | depart(PersonId)
  | set_salary(PersonId, Salary)
  | name_deputy(manager: PersonId, deputy: PersonId)
  | end_deputy(manager: PersonId)

pub data InRound { id: Int, round: Int }

pub type Action =
  | show
  | preview
  | replace(List<Change>)
  | submit
  | withdraw
  | delete
  | approve(round: Int)
  | approve_for(approver: Text, round: Int)
  | reject(round: Int)
  | apply(round: Int)

pub data PlainDraft {
  author: Text,
  changes: List<Change>,
  status: Status = :editing,
  round: Int = 0,
  requirements: List<Requirement> = [],
  approved_by: Set<Text> = Set(),
  by_deputy: Map<Text, Text> = Map(),
  overtaken: List<Text> = [],  // since it was last submitted, with any repeats
}

pub fn PlainDraft.is_submitted(self) -> Bool { @status is :pending | :approved }

pub fn PlainDraft.approvers(self) -> List<Text> { @requirements.map(needed => needed.approver) }

// The other managers whom a raise or a cut needs as well as this one.
pub fn PlainDraft.partners_of(self, manager: Str) -> List<PersonId> {
  @requirements.filter(needed => needed.pay is not none).flat_map(further => {
    both =
      @requirements.filter(needed => needed.change == further.change).map(needed => needed.approver)
    both.filter(other => other != manager and both.any(each => each == manager))
  })
}

pub fn PlainDraft.waiting_for(self) -> List<Text> {
  if @status != :pending { return [] }
  Set.of(@approvers().filter(approver => not @approved_by.has(approver))).keys().sorted()
}

pub fn PlainDraft.shown_overtaken(self) -> List<Text>? {
  if not @is_submitted() or @overtaken.is_empty() { return none }
  Set.of(@overtaken).keys().sorted()
}

fn PlainDraft.size(self) -> Int {
  @changes.sum(change => if change is :new_team(team) { 1 + team.members.size } else { 1 })
}

fn PlainDraft.ask(edit self, requirements: [Requirement]) {
  @round += 1
  @requirements = requirements
  @void_approvals(:pending)
}

fn PlainDraft.add_approval(edit self, approver: Str, caller: Str) {
  if caller != approver and not @approved_by.has(approver) { @by_deputy[approver] = caller }
  @approved_by.add(approver)
  if @waiting_for().is_empty() { @status = :approved }
}

fn PlainDraft.void_approvals(edit self, status: Status) {
  @status = status
  @approved_by = Set()
  @by_deputy = Map()
  if status == :editing { @requirements = [] }
}

pub data PlainService {
  company: PlainCompany,
  personnel: List<Text>,  // "admin" is the admin
  departed: List<Text> = [],
  deputies: Map<Text, Text> = Map(),  // by manager
  drafts: Map<Int, PlainDraft> = Map(),
  next_draft: Int = 1,
  next_vacancy: Int = 1,
}

pub fn PlainService.is_manager(self, id: Str) -> Bool {
  @company.top() == id or @company.people.any(person => person.manager == id)
}

pub fn PlainService.may_plan(self, caller: Str) -> Bool {
  @personnel.has(caller) or @is_manager(caller)
}

pub fn PlainService.may_see(self, caller: Str, draft: PlainDraft) -> Bool {
  @personnel.has(caller)
    or draft.author == caller
    or draft.approvers().has(caller)
    or (draft.is_submitted() and draft.approvers().any(approver => @stands_in(caller, approver)))
}

pub fn PlainService.stands_in(self, caller: Str, manager: Str) -> Bool {
  @deputies.get(manager) == caller and @is_manager(caller)
}

fn PlainService.may_approve(self, caller: Str, approver: Str, draft: PlainDraft) -> Bool {
  asked = draft.requirements.filter(needed => needed.approver == approver)
  if asked.is_empty() { return false }
  if caller == approver { return true }
  moves = draft.changes.flat_map(change => @company.moves(change))
  if approver == @company.top() and moves.any(((person, _)) => person == approver) { return false }
  @stands_in(caller, approver)
    and asked.all(needed => needed.person != caller)
    and draft.partners_of(approver)
      .all(other => other != caller and draft.by_deputy.get(other) != caller)
}

// Carries out a request, and returns the status of its reply.
pub fn PlainService.answer(edit self, caller: Str, request: Request) -> Int {
  if @departed.has(caller) { return 401 }
  is_allowed = match request {
    :write(_) => @is_manager(caller)
    :on_draft(_, action) => if action is :apply(_) {
      @personnel.has(caller)
    } else {
      @may_plan(caller)
    }
    :preview_set(_) => @may_plan(caller)
    :apply_set(_) => @personnel.has(caller)
    :hire(_) | :hire_into(_, _) | :depart(_) | :set_salary(_, _) => @personnel.has(caller)
    :name_deputy(manager, _) => caller == manager and @is_manager(caller)
    :end_deputy(manager) => caller == manager or @personnel.has(caller)
  }

  if not is_allowed { return 403 }

  before = copy @company.people
  var increased: PersonId? = none
  status = match request {
    :write(changes) => {
      @drafts[@next_draft] = PlainDraft { author: caller, changes }
      @next_draft += 1
      201
    }
    :on_draft(id, action) => @act_on_draft(caller, id, action)
    :preview_set(ids) => @look_at_set(caller, ids)
    :apply_set(listed) => @apply_set(caller, listed)
    :hire(person) => @hire(person)
    :hire_into(vacancy, id) => @hire_into(vacancy, id)
    :depart(id) => @depart(id)
    :set_salary(id, salary) => {
      edit person = @company.people.first_where(each => each.id == id) else return 404
      if salary > person.salary { increased = id }
      person.salary = salary
      204
    }
    :name_deputy(manager, deputy) => {
      if deputy == manager or not @is_manager(deputy) { return 400 }
      @deputies[manager] = deputy
      204
    }
    :end_deputy(manager) => {
      if not @company.has(manager) { return 404 }
      @deputies.retain((other, _) => other != manager)
      204
    }
  }

  // The real service only looks after the writes that it expects to matter.
  is_applying = request is :on_draft(_, :apply(_)) | :apply_set(_)
  @send_drafts_back(if is_applying { @changed_since(before) } else { [] }, increased)
  status
}

fn PlainService.act_on_draft(edit self, caller: Str, id: Int, action: Action) -> Int {
  var draft = copy @drafts.get(id) else return 404
  if not @may_see(caller, draft) { return 404 }

  // An author only has their rights while they are a manager.
  is_author = draft.author == caller and @is_manager(caller)
  is_personnel = @personnel.has(caller)
  is_allowed = match action {
    :replace(_) | :submit | :withdraw => is_author
    :delete => is_author or is_personnel
    :reject(_) => draft.approvers().has(caller) or is_personnel
    :show | :preview | :approve(_) | :approve_for(_, _) | :apply(_) => true
  }

  if not is_allowed { return 403 }
  if draft.status == :applied and action is not :show { return 409 }

  match action {
    :show | :preview => {}
    :replace(changes) => {
      draft.changes = changes
      draft.void_approvals(:editing)
    }
    :withdraw => draft.void_approvals(:editing)
    :delete => {
      @drafts.retain((other, _) => other != id)
      return 204
    }
    :submit => {
      if draft.is_submitted() or draft.changes.is_empty() or @outcome(draft) is none { return 409 }
      if @waiting_changes(draft.author) + draft.size() > 20_000 { return 409 }
      draft.ask(@company.requirements(draft.changes) else panic("it doesn't clash"))
      draft.overtaken = []
    }
    :approve(round) => return @act_on_draft(caller, id, :approve_for(caller, round))
    :approve_for(approver, round) => {
      if not draft.is_submitted() or round != draft.round { return 409 }
      if not @may_approve(caller, approver, draft) { return 403 }
      draft.add_approval(approver, caller)
    }
    :reject(round) => {
      if not draft.is_submitted() or round != draft.round { return 409 }
      draft.void_approvals(:rejected)
    }
    :apply(round) => {
      if draft.status != :approved or round != draft.round { return 409 }
      @company = @outcome(draft) else return 409
      @next_vacancy += draft.changes.count(change => change is :open_vacancy(_))
      draft.status = :applied
    }
  }

  @drafts[id] = draft
  200
}

fn PlainService.look_at_set(self, caller: Str, ids: [Int]) -> Int {
  if ids.is_empty() or ids.size > 50 or Set.of(ids).size < ids.size { return 400 }
  if not ids.all(id => @drafts.get(id) is some(draft) and @may_see(caller, draft)) { return 404 }
  if ids.any(id => @drafts[id].status == :applied) { return 409 }
  if ids.sum(id => @drafts[id].size()) > 50_000 { return 409 }
  200
}

fn PlainService.apply_set(edit self, caller: Str, listed: [InRound]) -> Int {
  ids = listed.map(each => each.id)
  status = @look_at_set(caller, ids)
  if status != 200 { return status }
  for given in listed {
    if @drafts[given.id].status != :approved or @drafts[given.id].round != given.round {
      return 409
    }
  }

  @company = @joint_outcome(ids) else return 409
  for id in ids {
    @next_vacancy += @drafts[id].changes.count(change => change is :open_vacancy(_))
    @drafts[id].status = :applied
  }

  200
}

pub fn PlainService.joint_outcome(self, ids: [Int]) -> PlainCompany? {
  @company.after(together(ids.sorted().map(id => @drafts[id].changes)), @next_vacancy)
}

pub fn PlainService.waiting_changes(self, author: Str) -> Int {
  var total = 0
  for _, draft in @drafts {
    if draft.author == author and draft.is_submitted() { total += draft.size() }
  }

  total
}

pub fn PlainService.outcome(self, draft: PlainDraft) -> PlainCompany? {
  @company.after(draft.changes, @next_vacancy)
}

// Those who have another manager, title or salary than they had.
fn PlainService.changed_since(self, before: [Person]) -> List<PersonId> {
  @company.people
    .filter(now => not before.any(was => Person { ..was, name: now.name, team: now.team } == now))
    .map(person => person.id)
}

fn PlainService.send_drafts_back(edit self, changed: [PersonId], increased: PersonId?) {
  for _, edit draft in @drafts {
    if not draft.is_submitted() { continue }
    match @company.requirements(draft.changes) {
      some(needed) => {
        moves = draft.changes.flat_map(change => @company.moves(change))
        lowered = draft.changes.filter_map(change => @company.whose_pay_is_cut(change))
        overtaken = changed.filter(id => moves.any(((person, _)) => person == id))
          + lowered.filter(id => id == increased)
        for id in overtaken { draft.overtaken.push(id) }
        if needed != draft.requirements or overtaken.size > 0 { draft.ask(needed) }
      }
      none => draft.void_approvals(:outdated)
    }
  }
}

fn PlainService.hire(edit self, person: Person) -> Int {
  has_manager = person.manager is some(manager) and @company.has(manager)
  if @company.has(person.id) or @departed.has(person.id) or not has_manager { return 409 }
  @company.people.push(person)
  201
}

fn PlainService.hire_into(edit self, vacancy: Int, id: PersonId) -> Int {
  opening = copy @company.vacancies.get(vacancy) else return 404
  status = @hire(Person {
    id,
    name: "Someone",
    title: opening.title,
    salary: opening.salary,
    manager: opening.manager,
  })

  if status == 201 { @company.vacancies.retain((other, _) => other != vacancy) }
  status
}

fn PlainService.depart(edit self, id: PersonId) -> Int {
  if not @company.has(id) { return 404 }
  if @is_manager(id) or @company.vacancies.any((_, opening) => opening.manager == id) { return 409 }
  @company.people.retain(person => person.id != id)
  @departed.push(id)
  @deputies.retain((manager, deputy) => manager != id and deputy != id)
  204
}
