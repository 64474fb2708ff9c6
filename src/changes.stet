// The changes that a draft can hold.
import json { Json }
import ./chart { Company }
import ./records { Name, Opening, PersonId }

// Whoever moves takes their own reports along, unless the draft moves those too.
pub type Change =
  | transfer(Transfer)
  | make_top(MakeTop)
  | open_vacancy(Opening)
  | fill_vacancy(FillVacancy)
  | close_vacancy(CloseVacancy)
  | new_team(NewTeam)
  | disband_team(DisbandTeam)

pub Change is Json {
  tag = :member("type")
  is_saved = true
}

pub data Transfer { person: PersonId, to: PersonId }
pub data MakeTop { person: PersonId }

// The person takes the vacancy's manager, title and salary.
pub data FillVacancy { vacancy: Int, person: PersonId }
pub data CloseVacancy { vacancy: Int }

// The members move under the leader, beside any reports that the leader has already.
pub data NewTeam { name: Name, leader: PersonId, members: List<PersonId> = [] }

// This ends the team's name. Its members stay where they are, unless the draft moves them.
pub data DisbandTeam { leader: PersonId }

// How many changes these are, for the quotas. Each member of a new team counts as one more.
pub fn count_changes(changes: [Change]) -> Int {
  changes.size
    + changes.sum(change => if change is :new_team(team) { team.members.size } else { 0 })
}

// The people whom it moves, without the reports who go along with them.
pub fn Change.movers(self) -> List<PersonId> {
  claim every id: Text {
    @moves(id) == any person in result { person == id }
  }

  match self {
    :transfer(transfer) => [transfer.person]
    :make_top(top) => [top.person]
    :fill_vacancy(fill) => [fill.person]
    :new_team(team) => team.members
    :open_vacancy(_) | :close_vacancy(_) | :disband_team(_) => []
  }
}

// ## What a change asks for, in the words that claims use

pub spec fn Change.moves(self, person: Str) -> Bool {
  match self {
    :transfer(transfer) => transfer.person == person
    :make_top(top) => top.person == person
    :fill_vacancy(fill) => fill.person == person
    :new_team(team) => any member in team.members { member == person }
    :open_vacancy(_) | :close_vacancy(_) | :disband_team(_) => false
  }
}

// The new manager of those whom it moves, which is none for a move to the top.
pub spec fn Change.destination(self, today: Company) -> PersonId? {
  match self {
    :transfer(transfer) => transfer.to
    :fill_vacancy(fill) => today.vacancies.get(fill.vacancy)?.manager
    :new_team(team) => team.leader
    :make_top(_) | :open_vacancy(_) | :close_vacancy(_) | :disband_team(_) => none
  }
}

pub spec fn Change.ends(self, vacancy: Int) -> Bool {
  (self is :fill_vacancy(fill) and fill.vacancy == vacancy)
    or (self is :close_vacancy(close) and close.vacancy == vacancy)
}

// The leader who gains or loses a vacancy or a team by it. Filling a vacancy counts as a move.
pub spec fn Change.resized_leader(self, today: Company) -> PersonId? {
  match self {
    :open_vacancy(opening) => opening.manager
    :close_vacancy(close) => today.vacancies.get(close.vacancy)?.manager
    :new_team(team) => team.leader
    :disband_team(team) => team.leader
    :transfer(_) | :make_top(_) | :fill_vacancy(_) => none
  }
}
