// A reporting-line service: managers draft reorganizations, the right leaders approve them, and
// personnel staff apply them. Any number of copies can share the database. NOTES.md lists the rules
// that must always hold, and README.md says what keeps each.

import cores
import keys
import settings
import system
import server/config
import server/db { Db, Tx }
import server/http
import server/slots { SlotTable, Slots }
import ./access { Bearer }
import ./applying
import ./approving
import ./bodies
import ./company
import ./database
import ./deputies
import ./draft
import ./drafting
import ./joint
import ./leaders
import ./outcome { is_reassigned }
import ./people
import ./plan { Plan }
import ./preview
import ./review { Review }
import ./sending_back
import ./tokens
import ./turns { WritesTakeTurns }

// No route saves a reorganization unless a review has allowed one in the same transaction.
claim before company.reorganize(_, _, _, _) inside db.change { Review.apply returned _ }

// It's the plan of a set of stored drafts, for the company as it was last read in that transaction.
// A single draft is a set of one.
claim before company.reorganize(_, _, today, planned) inside db.change {
  last company.load returned loaded
    and identical(loaded, today)
    and last joint.find_for_staff returned set
    and Plan.of(today, set.changes()) returns expected
    and identical(planned, expected)
}

// Everyone who has to approve each of those drafts in that company has done so.
claim before company.reorganize(_, _, today, _) inside db.change {
  last joint.find_for_staff returned set and set.is_approved_in(today)
}

// Whatever kind of change does it, nobody's pay changes unless two different people gave the
// approvals of their move's approver and of that approver's manager, if there is one.
claim before company.reorganize(_, _, today, planned) inside db.change {
  last joint.find_for_staff returned set
    and every after in planned.chart.people { set.is_pay_agreed(today, after) }
}

// The person at the top stays there, unless they've approved the draft that moves them in person.
claim before company.reorganize(_, _, today, planned) inside db.change {
  last joint.find_for_staff returned set
    and every after in planned.chart.people { set.is_top_willing(today, after) }
}

// Each of those drafts has been saved as applied, so it can't pass again.
claim before company.reorganize(_, _, _, _) inside db.change {
  last joint.find_for_staff returned set
    and every found in set.drafts { draft.is_saved_as_applied(found) }
    and draft.was_last_save_applied()
}

// Only these functions write to people's rows, and only the first two are meant to move or remove
// anyone. Before adding one to the other lists, make sure that it can't, and that it only changes a
// salary inside `sending_back.around_salary_change`.
claim never uses access.places_for_staff except [company.reorganize, company.remove]
claim never uses access.people_for_staff except [company.hire, people.change_details]
claim never uses access.people_for_admin except [tokens.replace_token, tokens.revoke_token]

// Whatever moves or removes a person or a vacancy goes on to send back the drafts that it affects.
claim before access.places_for_staff(_) inside sending_back.run_write { true }
claim before access.vacancies_for_staff(_) inside sending_back.run_write { true }
claim never uses sending_back.run_write except [sending_back.around_company_change]

// Drafts are overtaken by just the people whom a reorganization in that transaction has reassigned.
claim before sending_back.recheck(_, _, _, cause) inside db.change, sending_back.after_upgrade {
  if company.reorganize called {
    last company.reorganize(_, _, today, planned) returned _
      and cause is :company_changed(reassigned)
      and every id: Text {
        reassigned.has(id) == is_reassigned(today, planned.chart.people, id)
      }
  } else if cause is :company_changed(reassigned) {
    reassigned.is_empty()
  }
}

// An approval is only ever recorded as given by the caller, and for themselves or for someone whose
// deputy they were found to be in that transaction.
claim before Review.approve(_, approver, _, given_by, _) inside db.change {
  last access.Planner.admit returned caller
    and caller.id == given_by
    and (approver == given_by
      or last access.Planner.is_deputy_of(caller, _, approver) returned true)
}

// No deputy approves their own move, raise or cut, in the company as it was read in that
// transaction. `Review.approve` claims to refuse them for anyone in `own_approvers`.
claim before Review.approve(review, approver, _, given_by, own_approvers) inside db.change {
  last draft.find returned found
    and identical(review, found.review)
    and if given_by != approver and found.moves(given_by) and not own_approvers.has(approver) {
      last company.load returned today and found.leaves_to_others(today, approver, mover: given_by)
    }
}

fn add_routes(edit router: http.Router<Bearer>) {
  max_body = bodies.max_usual
  router.with(http.Options { max_body }, add_reads)

  // 30 s is the default, so setting it only has one effect: the server counts routes with a time
  // limit apart from the rest. Writes that are waiting for a turn then can't crowd out reads.
  router.with(http.Options { max_body, time_limit: 30s }, add_writes)
  router.health("/healthz", () => true)
}

fn add_reads(edit router: http.Router<Bearer>) {
  claim before http.Router.adds(_, route, _) { not route.writes }

  people.add_reads(edit router)
  leaders.add_reads(edit router)
  drafting.add_reads(edit router)
  preview.add_reads(edit router)
}

fn add_writes(edit router: http.Router<Bearer>) {
  claim before http.Router.adds(_, route, _) { route.writes }

  people.add_writes(edit router)
  tokens.add_writes(edit router)
  deputies.add_writes(edit router)
  drafting.add_writes(edit router)
  approving.add_writes(edit router)
  applying.add_writes(edit router)
}

// HOSTS lists the names that the server answers to, and DATABASE_URL names the database.
fn main() {
  system.private_file_modes()  // so that this machine's other users can't read what it saves
  host = settings.host("HOST") else "127.0.0.1"
  port = settings.port("PORT") else 8080
  admin_token = Keys.get("ADMIN_TOKEN") else fail config.invalid("ADMIN_TOKEN", "it isn't set")
  if not keys.has_min_size(admin_token, 16) {
    fail config.invalid("ADMIN_TOKEN", "it's under 16 bytes, so it could be guessed")
  }

  http_config = http.Config {
    // This is how much the server will read before a route runs. It isn't any route's limit, since
    // `add_routes` gives each its own.
    max_body: bodies.max_before_turn,

    // Most routes work on the whole company, which can take more than the usual time and memory.
    cpu: 20s,
    memory: 1 << 30,
  }

  // Check the settings first, since a migration can't be undone.
  http_config.validate(host)

  // Transactions behave as if they ran one at a time, across all copies of the server. So what a
  // handler has checked is still true when it commits.
  var opened = db.open_from_settings(db.all_serializable())
  opened.idle_transaction_timeout = 20s  // A transaction is idle while its request computes.
  connections = settings.int("SQL_POOL", 1) else 16
  opened.set_max_connections(connections)
  opened.migrate<database.Migrations>()
  with Db = opened {
    db.transaction(tx => sending_back.after_upgrade(access.at_startup(), edit tx))
  }

  // Up to four cores serve requests. They share what's created above, and the database's
  // connections. Each has its own copy of anything that's created inside this call.
  with Slots = SlotTable.new() {
    cores.each(config.core_count(port), _ => {
      with Db = opened {
        http.serve(
          host,
          port,
          http_config,
          request => access.sign_in(request, admin_token),
          http.json_errors,
          add_routes,
          order: WritesTakeTurns(connections),
        )
      }
    })
  }
}
