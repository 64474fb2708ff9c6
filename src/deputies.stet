// The routes by which a manager names a deputy, who can then approve drafts for them.
import error
import json { Json }
import server/db { Tx }
import server/http
import server/verbs { Verbs }
import ./access { Bearer, Employee, Planner }
import ./records { PersonId }

// These take any text as the id, and read the body late, so that 403 comes before 400 and 404.
pub fn add_writes(edit router: http.Router<Bearer>) {
  router.change("PUT /people/:id/deputy", name_deputy)
  router.change("DELETE /people/:id/deputy", end_arrangement)
}

data Naming is Json { deputy: PersonId }

fn name_deputy(caller: Planner, edit tx: Tx, id: Text, naming: http.Later<Naming>) {
  own = access.arrangement_to_make(caller, id)
  deputy = naming.read().deputy
  if deputy == id or not access.is_manager(edit tx, deputy) {
    fail error.with_field(error.bad_request("must be another manager"), "deputy")
  }

  tx.execute("""
    insert into {own} (manager, deputy) values ({id}, {deputy})
    on conflict (manager) do update set deputy = excluded.deputy
    """)
}

fn end_arrangement(caller: Employee, edit tx: Tx, id: Text) {
  own = access.arrangement_to_end(caller, id)
  person = error.found(PersonId.of(id))
  _ = error.found(tx.one<Text>("select id from {access.people()} where id = {person}"))
  tx.execute("delete from {own}")
}
