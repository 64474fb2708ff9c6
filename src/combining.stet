// How the changes of several drafts add up. Each function takes a list of changes for each draft.
import ./changes { Change, Transfer }
import ./plan { Clash }
import ./records { PersonId }

// Returns the changes as if one draft had them all. The giving and the receiving head often list
// the same transfer, so that counts once. A repeat within a draft is kept, so that it clashes.
pub fn combine(drafts: [List<Change>]) -> List<Change> {
  // No change is lost, and none is made up.
  claim every change: Change {
    result.has(change) == any changes in drafts { changes.has(change) }
  }

  // Any that isn't a transfer happens as often as it's listed.
  claim every change: Change {
    if change is not :transfer(_) {
      copies(change, result) == drafts.sum(changes => copies(change, changes))
    }
  }

  claim if drafts.size == 1 { result == drafts[0] }

  var combined = List<Change>(), earlier = Set<Transfer>()
  for position, changes in drafts {
    invariant every each: Change {
      combined.has(each) == any done in drafts[..position] { done.has(each) }
    }

    invariant every each: Transfer {
      if earlier.has(each) { combined.has(:transfer(each)) }
    }

    spec start = combined
    var own = Set<Transfer>()
    for index, change in changes {
      invariant every each: Change {
        combined.has(each) == (start.has(each) or changes[..index].has(each))
      }

      invariant every each: Transfer {
        if own.has(each) { combined.has(:transfer(each)) }
      }

      invariant every each: Change {
        if each is not :transfer(_) {
          copies(each, combined) == copies(each, start) + copies(each, changes[..index])
        }
      }

      invariant if position == 0 { combined == changes[..index] }

      if change is :transfer(transfer) {
        if own.has(transfer) or not earlier.has(transfer) { combined.push(change) }
        own.add(transfer)
      } else {
        combined.push(change)
      }
    }

    earlier.add_all(own)
  }

  combined
}

spec fn copies(change: Change, changes: [Change]) -> Int { changes.count(each => each == change) }

// Returns, for each clash, the ascending positions of the drafts with a change that's part of it.
pub fn parties_to(clashes: [Clash], drafts: [List<Change>]) -> List<List<Size>> {
  var doers = Map<Act, Set<Size>>()
  for position, changes in drafts {
    for act in changes.flat_map(change => acts_of(change)) {
      doers.get_or_insert(act, Set()).add(position)
    }
  }

  clashes.map(clash => {
    var parties = Set<Size>()
    for act in causes_of(clash) {
      if doers.get(act) is some(positions) { parties.add_all(positions) }
    }

    parties.keys().sorted()
  })
}

// Something that a change does, and that can make it part of a clash.
type Act =
  | names(PersonId)
  | moves(PersonId)
  | ends(vacancy: Int)
  | starts_team(leader: PersonId)
  | disbands_team(leader: PersonId)

fn acts_of(change: Change) -> List<Act> {
  var acts: List<Act> = match change {
    :transfer(transfer) => [:names(transfer.to)]
    :make_top(_) => []
    :open_vacancy(opening) => [:names(opening.manager)]
    :fill_vacancy(fill) => [:ends(fill.vacancy)]
    :close_vacancy(close) => [:ends(close.vacancy)]
    :new_team(team) => [:names(team.leader), :starts_team(team.leader)]
    :disband_team(team) => [:names(team.leader), :disbands_team(team.leader)]
  }

  for person in change.movers() { acts.extend([:names(person), :moves(person)]) }

  acts
}

fn causes_of(clash: Clash) -> List<Act> {
  match clash.kind {
    :unknown_person => clash.people.map(person => Act.names(person))
    :moved_twice | :several_tops | :reporting_loop => clash.people.map(person => Act.moves(person))
    :unknown_vacancy | :vacancy_ended_twice => [
      :ends(clash.vacancy else panic("it names a vacancy")),
    ]
    :already_leads_team => clash.people.map(leader => Act.starts_team(leader))
    :leads_no_team => clash.people.map(leader => Act.disbands_team(leader))
  }
}
