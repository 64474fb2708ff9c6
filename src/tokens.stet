// The admin hands out tokens. Personnel staff can't, or they could approve in a manager's name.
import json { Json }
import server/auth
import server/db { Tx }
import server/http
import server/verbs { Verbs }
import ./access { Admin, Bearer }
import ./records { PersonId }

pub fn add_writes(edit router: http.Router<Bearer>) {
  // A token is never stored, so a retry can't be sent the same one. It gets a new one.
  router.change("POST /people/:id/token", replace_token, key: :ignored)
  router.change("DELETE /people/:id/token", revoke_token)
}

data Grant is Json { is_personnel: Bool = false }

fn replace_token(admin: Admin, edit tx: Tx, id: PersonId, grant: Grant) -> http.Response {
  token = auth.new_token()
  tx.must_change("""
    update {access.people_for_admin(admin)}
    set token_hash = {token.hash}, is_personnel = {grant.is_personnel} where id = {id}
    """)
  http.json_with_token(201, "token", token)
}

fn revoke_token(admin: Admin, edit tx: Tx, id: PersonId) {
  tx.must_change("update {access.people_for_admin(admin)} set token_hash = null where id = {id}")
}
