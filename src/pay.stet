// Changes of pay. Whoever fills a vacancy takes its salary, which may be a raise or a cut. Either
// needs the same two approvals.
import json
import sql { Row }
import ./changes { FillVacancy }
import ./chart { Company }
import ./records { PersonId }

pub type Direction = raise | cut

// Returns none if the pay stays the same, or if the person or the vacancy doesn't exist.
pub fn direction_of(today: Company, fill: FillVacancy) -> Direction? {
  offer = (try today.vacancies.get(fill.vacancy)).salary
  salary = today.chart.people[try today.chart.place_of(fill.person)].salary
  if offer > salary { :raise } else if offer < salary { :cut } else { none }
}

// A change of pay, and the pair who have to agree to it. `lower` approves its move, and `higher` is
// their manager.
pub data PayChange { direction: Direction, lower: PersonId, higher: PersonId }

// A draft's changes of pay, in the columns that its row has for them.
pub type PayColumns {
  // The positions of the changes, by direction. One can turn from a raise to a cut, or pass to the
  // next change, and leave the draft's approvers as they were.
  pub readonly raises: List<Int> = [],
  pub readonly cuts: List<Int> = [],

  // Each `lower`, with their `higher`.
  pub readonly pairs: json.AsText<Map<Text, Text>> = json.AsText(Map<Text, Text>()),
}

pub PayColumns is Row

pub fn PayColumns.new() -> PayColumns { PayColumns {} }

pub fn PayColumns.add(edit self, position: Int, pay: PayChange) {
  match pay.direction {
    :raise => @raises.push(position)
    :cut => @cuts.push(position)
  }

  @pairs.value[pay.lower] = pay.higher
}

// Whether the same changes alter pay, each in the same direction, whoever has to agree to them.
pub fn PayColumns.has_same_changes(self, other: PayColumns) -> Bool {
  @raises == other.raises and @cuts == other.cuts
}
