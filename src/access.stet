// Who is calling, and which rows they may reach. A statement takes each table from one of these
// functions, so a handler can't forget the rule.
import error
import keys
import sql { Row }
import server/auth
import server/db { Tx }
import server/http { MaybeStaff, SignedIn, Staff }
import server/row_ids
import server/tables
import server/verbs
import ./records { PersonId }

// ## Callers

// In order of rank, since the library knows a role by its number.
pub type Role = employee | personnel | admin

// The admin isn't in the reporting tree. No person's id has a colon.
const admin_id: Str = "service:admin"

pub type Admin = verbs.HasRole<Text, 2>
expect Int(Role.admin) == 2

data TokenOwner is Row { id: Text, is_personnel: Bool }

// The admin's token is a setting. Every other is stored, as its hash.
pub fn sign_in(request: http.SignInRequest, admin_token: keys.Key) -> auth.SignIn<Text> {
  proof = auth.verify_key("ADMIN_TOKEN", request.bearer(), admin_token) catch e {
    return auth.key_unavailable(e)
  }

  if proof is not none {
    return auth.by_proof_lookup(proof, _ => :found(copy admin_id, Int(Role.admin)))
  }

  auth.by_hash(request.bearer(), hash => {
    owner = People.whole().find_by_token<TokenOwner>("token_hash", hash) else return :unknown
    :found(owner.id, Int(if owner.is_personnel { Role.personnel } else { Role.employee }))
  })
}

// A manager, or one of the personnel staff. The person at the top is always a manager.
pub check Planner { pub readonly id: Text, is_manager: Bool, is_personnel: Bool }

pub Planner is verbs.Caller<Text> {
  checks = ["manager or personnel"]

  fn admit(take by: SignedIn<Text>, _given: (), edit tx: Tx) -> Planner {
    is_manager = tx.one<Text>("""
      select id from {people()}
      where manager = {by.id} or (id = {by.id} and manager is null) limit 1
      """)
      is not none
    is_personnel = by.role >= Int(Role.personnel)
    if not is_manager and not is_personnel {
      fail error.forbidden("only managers and personnel staff may do this")
    }

    Planner { id: by.id, is_manager, is_personnel }
  }
}

pub fn Planner.check_is_manager(self) {
  if not @is_manager { fail error.forbidden("only a manager may do this") }
}

pub fn Planner.check_is_author(self, author: Str) {
  if @id != author { fail error.forbidden("only the draft's author may do this") }
}

// Personnel staff can clear away a draft, since its author may have left.
pub fn Planner.check_may_delete(self, author: Str) {
  if not @is_personnel { @check_is_author(author) }
}

pub fn Planner.check_may_reject(self, approvers: [Text]) {
  if not @is_personnel and not approvers.has(@id) {
    fail error.forbidden("only the draft's approvers and personnel staff may do this")
  }
}

// ## Tables

pub type People {}

People is tables.Shared {
  name = "person"
  fixed = ["id"]
}

// Someone who has left keeps their row, so that their id is never given to anyone else.
fn employed() -> sql.Writable<People, sql.Everyone> { People.rows().where("not has_left") }

pub fn people() -> sql.Rows<People> { employed().read_only() }

// The people whose salaries the caller may see.
pub fn salaries(user: MaybeStaff<Text>) -> sql.Rows<People> {
  if user.staff is none { people().where("id = {user.caller.id}") } else { people() }
}

// For adding people and changing their details, neither of which can affect a draft's approvers.
pub fn people_for_staff(_: Staff<Text>) -> sql.Writable<People, sql.Everyone> { employed() }

// For moving people and recording that they've left. Claims in main.stet say where that's allowed.
pub fn places_for_staff(_: Staff<Text>) -> sql.Writable<People, sql.Everyone> { employed() }

pub fn people_for_admin(_: Admin) -> sql.Writable<People, sql.Everyone> { employed() }

// Returns one of `ids` that's someone's, even if they've left.
pub fn used_id(_: Staff<Text>, edit tx: Tx, ids: [PersonId]) -> Text? {
  tx.one<Text>("select id from {People.rows()} where id = any({ids}) order by id limit 1")
}

pub type Vacancies {}
Vacancies is tables.Shared { name = "vacancy" }

pub fn vacancies() -> sql.Rows<Vacancies> { Vacancies.rows().read_only() }

pub fn vacancies_for_staff(_: Staff<Text>) -> sql.Writable<Vacancies, sql.Everyone> {
  Vacancies.rows()
}

pub type Drafts {}

Drafts is tables.Shared {
  name = "draft"
  fixed = ["author"]
}

pub Drafts is row_ids.Table {
  Key = Int
  fn column() -> row_ids.Column { Drafts.whole().ids_in("id") }
}

// The drafts that the caller may see. One that's being edited has no approvers yet.
pub fn drafts(caller: Planner) -> sql.Writable<Drafts, sql.Everyone> {
  if caller.is_personnel { return Drafts.rows() }
  Drafts.rows().where("author = {caller.id} or {caller.id} = any(approvers)")
}

pub fn drafts_for_staff(_: Staff<Text>) -> sql.Writable<Drafts, sql.Everyone> { Drafts.rows() }
