// The changes that a draft can hold.
import json { Json }
import ./records { Name, Opening, PersonId }

// Whoever moves takes their own reports along, unless the draft moves those too.
pub type Change =
  | transfer(Transfer)
  | make_top(MakeTop)
  | open_vacancy(Opening)
  | fill_vacancy(FillVacancy)
  | close_vacancy(CloseVacancy)
  | new_team(NewTeam)
  | disband_team(DisbandTeam)

pub Change is Json {
  tag = :member("type")
  is_saved = true
}

pub data Transfer { person: PersonId, to: PersonId }
pub data MakeTop { person: PersonId }

// The person takes the vacancy's manager, title and salary.
pub data FillVacancy { vacancy: Int, person: PersonId }
pub data CloseVacancy { vacancy: Int }

// The members move under the leader, beside any reports that the leader has already.
pub data NewTeam { name: Name, leader: PersonId, members: List<PersonId> = [] }

// This ends the team's name. Its members stay where they are, unless the draft moves them.
pub data DisbandTeam { leader: PersonId }
