// Drafts that are previewed or applied together.
import error
import server/db { Tx }
import server/row_ids { Id }
import ./access { Drafts, Planner }
import ./changes { Change, count_changes }
import ./combining { combine, parties_to }
import ./draft { Draft }
import ./plan { Clash }
import ./review { Refusal }

const max_drafts = 50
const max_changes = 50_000

// The ids of a set of drafts. They're sorted, so nothing can depend on how they were listed.
pub type DraftIds { ascending: List<Int> }

// Fails with 400 unless they're a set.
pub fn DraftIds.new(listed: [Int]) -> DraftIds {
  error.check(
    1 <= listed.size <= max_drafts and listed.all(id => listed.count(other => other == id) == 1),
    "list 1 to {max_drafts} different drafts",
  )
  DraftIds { ascending: listed.sorted() }
}

pub type DraftSet {
  pub readonly drafts: List<Draft>,  // in order of id
}

// Fails with 404 unless the caller may see them all.
pub fn find(caller: Planner, edit tx: Tx, ids: DraftIds) -> DraftSet {
  DraftSet { drafts: ids.ascending.map(id => draft.find(caller, edit tx, Id<Drafts>(id))) }
}

// Fails with 409 for the lowest draft that `check_state` refuses, or else if the set is too large.
pub fn DraftSet.check(self, check_state: fn(Draft) fails Refusal) {
  for member in @drafts {
    check_state(member) catch refusal {
      fail error.with_field(draft.error_for(refusal), "{member.id.value}")
    }
  }

  if @drafts.sum(member => count_changes(member.changes.value)) > max_changes {
    fail error.conflict(
      "the drafts can hold at most {max_changes} changes in all",
      code: "too_many_changes",
    )
  }
}

fn DraftSet.lists(self) -> List<List<Change>> { @drafts.map(member => member.changes.value) }

pub fn DraftSet.changes(self) -> List<Change> { combine(@lists()) }

// For each clash, the drafts with a change that's part of it.
pub fn DraftSet.parties(self, clashes: [Clash]) -> List<List<Id<Drafts>>> {
  parties_to(clashes, @lists()).map(positions => positions.map(position => @drafts[position].id))
}
