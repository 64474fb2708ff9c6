// Who is calling, and which rows they may reach. A statement takes each table from one of these
// functions, so a handler can't forget the rule.
import error
import keys
import sql { Row }
import server/auth
import server/db { Tx }
import server/http { SignedIn }
import server/row_ids
import server/tables
import server/verbs
import ./records { PersonId }

// ## Callers

// In order of rank, since the library knows a role by its number.
pub type Role = employee | personnel | admin

// The admin isn't in the reporting tree. No person's id has a colon.
const admin_id: Str = "service:admin"

// Whose token a request came with. The admin's has no hash, since it's a setting.
pub type Bearer { id: Text, token_hash: [u8; 32]? }

pub type Admin = verbs.HasRole<Bearer, 2>
expect Int(Role.admin) == 2

data TokenOwner is Row { id: Text, is_personnel: Bool }

// The admin's token is a setting. Every other is stored, as its hash.
pub fn sign_in(request: http.SignInRequest, admin_token: keys.Key) -> auth.SignIn<Bearer> {
  proof = auth.verify_key("ADMIN_TOKEN", request.bearer(), admin_token) catch e {
    return auth.key_unavailable(e)
  }

  if proof is not none {
    admin = Bearer { id: admin_id, token_hash: none }
    return auth.by_proof_lookup_with_id(
      proof,
      _ => :found(admin, Int(Role.admin)),
      bearer => bearer.id,
    )
  }

  auth.by_hash_with_id(
    request.bearer(),
    hash => {
      owner = People.whole().find_by_token<TokenOwner>("token_hash", hash) else return :unknown
      role: Role = if owner.is_personnel { :personnel } else { :employee }
      :found(Bearer { id: owner.id, token_hash: hash }, Int(role))
    },
    bearer => bearer.id,
  )
}

// Anyone who works here, or the admin.
pub check Employee { pub readonly id: Text, is_personnel: Bool }

pub Employee is verbs.Caller<Bearer> {
  checks = ["token hasn't ended"]

  // A token can end while its request is on its way, so it's looked up again in the transaction.
  // A role only changes along with a token.
  fn admit(take by: SignedIn<Bearer>, _given: (), edit tx: Tx) -> Employee {
    if by.id.token_hash is some(hash) {
      owner = tx.one<Text>("select id from {people()} where token_hash = {hash}")
      if owner is none { fail error.new(401, "sign in to do this") }
    }

    Employee { id: by.id.id, is_personnel: by.role >= Int(Role.personnel) }
  }
}

// One of the personnel staff, or the admin.
pub check Personnel { pub readonly id: Text }

pub Personnel is verbs.Caller<Bearer> {
  checks = ["token hasn't ended"]
  role = Int(Role.personnel)

  fn admit(take by: SignedIn<Bearer>, _given: (), edit tx: Tx) -> Personnel {
    Personnel { id: Employee.admit(by, (), edit tx).id }
  }
}

// The server itself, before it takes any request. package.stet lets only main use this.
pub fn at_startup() -> Personnel { Personnel { id: "service:startup" } }

// A manager, or one of the personnel staff. The person at the top is always a manager.
pub check Planner { pub readonly id: Text, is_manager: Bool, is_personnel: Bool }

pub Planner is verbs.Caller<Bearer> {
  checks = ["token hasn't ended", "manager or personnel"]

  fn admit(take by: SignedIn<Bearer>, _given: (), edit tx: Tx) -> Planner {
    Employee { id, is_personnel } = Employee.admit(by, (), edit tx)
    planner = Planner { id, is_manager: is_manager(edit tx, id), is_personnel }
    if not planner.is_manager and not is_personnel {
      fail error.forbidden("only managers and personnel staff may do this")
    }

    planner
  }
}

pub fn is_manager(edit tx: Tx, id: Str) -> Bool {
  tx.one<Text>("""
    select id from {people()}
    where manager = {id} or (id = {id} and manager is null) limit 1
    """)
    is not none
}

pub fn Planner.check_is_manager(self) {
  if not @is_manager { fail error.forbidden("only a manager may do this") }
}

pub fn Planner.check_is_author(self, author: Str) {
  if @id != author { fail error.forbidden("only the draft's author may do this") }
  @check_is_manager()
}

// Personnel staff can clear away a draft, since its author may have left.
pub fn Planner.check_may_delete(self, author: Str) {
  if not @is_personnel { @check_is_author(author) }
}

pub fn Planner.check_may_reject(self, approvers: [Text]) {
  if not @is_personnel and not approvers.has(@id) {
    fail error.forbidden("only the draft's approvers and personnel staff may do this")
  }
}

// If so, the arrangement can't end before this transaction does. Without the lock, an approval
// could still be saved after the manager had been told that it had ended.
pub fn Planner.is_deputy_of(self, edit tx: Tx, manager: Str) -> Bool {
  if not @is_manager { return false }
  tx.one<Text>("select deputy from {arrangement_of(manager)} where deputy = {@id} for share")
    is not none
}

// ## Tables

pub type People {}

People is tables.Shared {
  name = "person"
  fixed = ["id"]
}

// Someone who has left keeps their row, so that their id is never given to anyone else.
fn employed() -> sql.Writable<People, sql.Everyone> { People.rows().where("not has_left") }

pub fn people() -> sql.Rows<People> { employed().read_only() }

// The people whose salaries the caller may see.
pub fn salaries(caller: Employee) -> sql.Rows<People> {
  if caller.is_personnel { people() } else { people().where("id = {caller.id}") }
}

// For adding people and changing their details. Of those, only a new salary can affect a draft's
// approvers, so that goes inside `sending_back.around_salary_change`.
pub fn people_for_staff(_: Personnel) -> sql.Writable<People, sql.Everyone> { employed() }

// For moving people and recording that they've left. Claims in main.stet say where that's allowed.
pub fn places_for_staff(_: Personnel) -> sql.Writable<People, sql.Everyone> { employed() }

pub fn people_for_admin(_: Admin) -> sql.Writable<People, sql.Everyone> { employed() }

// Returns one of `ids` that's someone's, even if they've left.
pub fn used_id(_: Personnel, edit tx: Tx, ids: [PersonId]) -> Text? {
  tx.one<Text>("select id from {People.rows()} where id = any({ids}) order by id limit 1")
}

pub type Vacancies {}
Vacancies is tables.Shared { name = "vacancy" }

pub fn vacancies() -> sql.Rows<Vacancies> { Vacancies.rows().read_only() }

pub fn vacancies_for_staff(_: Personnel) -> sql.Writable<Vacancies, sql.Everyone> {
  Vacancies.rows()
}

// Each row has a manager and the deputy whom they've named.
pub type Arrangements {}

Arrangements is tables.Shared {
  name = "arrangement"
  fixed = ["manager"]
}

pub fn arrangements() -> sql.Rows<Arrangements> { Arrangements.rows().read_only() }

fn arrangement_of(manager: Str) -> sql.Writable<Arrangements, sql.Everyone> {
  Arrangements.rows().restrict_to("manager = {manager}")
}

pub fn arrangement_to_make(
  caller: Planner,
  manager: Str,
) -> sql.Writable<Arrangements, sql.Everyone> {
  if caller.id != manager {
    fail error.forbidden("a manager names only their own deputy")
  }

  caller.check_is_manager()
  arrangement_of(manager)
}

pub fn arrangement_to_end(
  caller: Employee,
  manager: Str,
) -> sql.Writable<Arrangements, sql.Everyone> {
  if caller.id != manager and not caller.is_personnel {
    fail error.forbidden("only that person and personnel staff may do this")
  }

  arrangement_of(manager)
}

// Those that end when `leaver` leaves.
pub fn arrangements_with(
  _: Personnel,
  leaver: PersonId,
) -> sql.Writable<Arrangements, sql.Everyone> {
  Arrangements.rows().where("manager = {leaver} or deputy = {leaver}")
}

pub type Drafts {}

Drafts is tables.Shared {
  name = "draft"
  fixed = ["author"]
}

pub Drafts is row_ids.Table {
  Key = Int
  fn column() -> row_ids.Column { Drafts.whole().ids_in("id") }
}

// The drafts that the caller may see. One that's being edited has no approvers yet.
pub fn drafts(caller: Planner) -> sql.Writable<Drafts, sql.Everyone> {
  if caller.is_personnel { return Drafts.rows() }

  // The caller is a manager, as a deputy has to be. Postgres runs each subquery on `as_deputy` just
  // once, where a join would look up every approver of every draft, whoever is calling.
  as_deputy = arrangements().where("deputy = {caller.id}")
  Drafts.rows().where("""
    author = {caller.id} or {caller.id} = any(approvers) or (
      status in ('pending', 'approved')
      and exists (select 1 from {as_deputy})
      and (select bool_or(approver in (select manager from {as_deputy}))
        from unnest(draft.approvers) approver))
    """)
}

pub fn drafts_for_staff(_: Personnel) -> sql.Writable<Drafts, sql.Everyone> { Drafts.rows() }

// Whom each submitted draft puts in a vacancy. The database keeps this up to date itself.
pub type Candidates {}
Candidates is tables.Shared { name = "candidate" }

pub fn candidates(_: Personnel) -> sql.Rows<Candidates> { Candidates.rows().read_only() }

pub type Rechecks {}
Rechecks is tables.Shared { name = "recheck" }

pub fn rechecks(_: Personnel) -> sql.Writable<Rechecks, sql.Everyone> { Rechecks.rows() }

// Has every other write to these tables wait until this transaction ends. Reads don't wait.
pub fn hold_other_writes(_: Personnel, edit tx: Tx) {
  tx.execute("lock table arrangement, person, draft in share row exclusive mode")
}
