// Who is calling, and which rows they may reach. A statement takes each table from one of these
// functions, so a handler can't forget the rule.
import keys
import sql { Row }
import server/auth
import server/http { SignedIn }
import server/tables

// ## Callers

// In order of rank, since the library knows a role by its number.
pub type Role = employee | personnel | admin

// The admin isn't in the reporting tree. No person's id has a colon.
const admin_id: Str = "service:admin"

pub fn sign_in(request: http.SignInRequest, admin_token: keys.Key) -> auth.SignIn<Text> {
  proof = auth.verify_key("ADMIN_TOKEN", request.bearer(), admin_token) catch e {
    return auth.key_unavailable(e)
  }

  auth.by_proof_lookup(proof, _ => :found(copy admin_id, Int(Role.admin)))
}

// ## Tables

pub type People {}

People is tables.Shared {
  name = "person"
  fixed = ["id"]
}

// Someone who has left keeps their row, so that their id is never given to anyone else.
fn employed() -> sql.Writable<People, sql.Everyone> { People.rows().where("not has_left") }

pub fn people() -> sql.Rows<People> { employed().read_only() }
