import ./changes { CloseVacancy, DisbandTeam, FillVacancy, MakeTop, NewTeam }
import ./figures
import ./plain { PlainCompany }
import ./plan { Plan }
import ./records { Money, Opening }
import ./samples {
  Ideas, Number, chain_above, changes_for, generated_chart, generated_company, numbered,
  sample_company, transfer,
}

fn approvers_of(change: Change) -> Text {
  requirements = required(sample_company(), [change]) else return "unknown"
  requirements.map(requirement => requirement.approver).join(" ")
}

expect approvers_of(transfer("di", "cy")) == "ada"  // across
expect approvers_of(transfer("flo", "di")) == "bo"
expect approvers_of(transfer("flo", "bo")) == "bo"  // up
expect approvers_of(transfer("di", "flo")) == "bo"  // down
expect approvers_of(transfer("ed", "flo")) == "bo"  // under their own report
expect approvers_of(transfer("flo", "ed")) == "ed"  // nowhere
expect approvers_of(transfer("ada", "flo")) == "ada"
expect approvers_of(transfer("zed", "bo")) == "unknown"
expect approvers_of(transfer("bo", "zed")) == "unknown"
expect approvers_of(:make_top(MakeTop { person: "flo" })) == "ada"
expect approvers_of(:open_vacancy(Opening { title: "Analyst", manager: "ed", salary: 1 })) == "bo"
expect approvers_of(:open_vacancy(Opening { title: "Analyst", manager: "ada", salary: 1 })) == "ada"

// a raise
expect approvers_of(:fill_vacancy(FillVacancy { vacancy: 1, person: "gus" })) == "cy ada"
expect approvers_of(:fill_vacancy(FillVacancy { vacancy: 1, person: "di" })) == "ada"
expect approvers_of(:close_vacancy(CloseVacancy { vacancy: 1 })) == "ada"
expect approvers_of(:close_vacancy(CloseVacancy { vacancy: 9 })) == "unknown"
expect approvers_of(:disband_team(DisbandTeam { leader: "cy" })) == "ada"

expect approvers_of(:new_team(NewTeam { name: "Search", leader: "flo", members: ["di", "gus"] }))
  == "ed bo ada"

test "a draft of any kinds of change needs just the approvals that the plain version says" (
  shape: [u8; 6],
  hiring: [Number; 2],
  ideas: Ideas,
) {
  (today, draft) = (generated_company(shape, hiring), changes_for(ideas))
  plain = PlainCompany { people: today.chart.people, vacancies: today.vacancies }
  expect required(today, draft) == plain.requirements(draft)
}

// The vacancy pays what one of the people earns, or a cent more or less.
test "filling a vacancy of any pay needs just the approvals that the plain version says" (
  shape: [u8; 6],
  manager: Number,
  paid_like: Number,
) {
  chart = generated_chart(shape)
  salary = chart.people[paid_like].salary + Money.units(each(-1, 0, 1))
  opening = Opening { title: "Analyst", manager: numbered(manager), salary }
  today = Company { chart, vacancies: Map.of_pairs([(1, opening)]) }
  draft =
    chart.people.map(person => Change.fill_vacancy(FillVacancy { vacancy: 1, person: person.id }))
  plain = PlainCompany { people: chart.people, vacancies: today.vacancies }
  expect required(today, draft) == plain.requirements(draft)
}

// Layers are left out, since a move within one team can deepen the whole company.
test "no leader gains or loses people or payroll unless they, or someone above, must approve" (
  shape: [u8; 6],
  moves: [(Number, Number); 3],
) {
  today = Company { chart: generated_chart(shape) }
  transfers = moves[..each(1..=3)].map(((person, to)) => transfer(numbered(person), numbered(to)))
  planned = Plan.of(today, transfers) catch _ { return }
  requirements = required(today, transfers) else panic("everyone exists")
  (before, after) = (figures.of(today.chart, []), figures.of(planned.chart, []))
  for place, leader in today.chart.people {
    new_place = planned.chart.place_of(leader.id) else panic("nobody is lost")
    chain = chain_above(today.chart.people, leader.id)
    expect before[place] == figures.Figures { ..after[new_place], layers: before[place].layers }
      or requirements.any(needed => needed.approver == leader.id or chain.has(needed.approver))
  }
}
