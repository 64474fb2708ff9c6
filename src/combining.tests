import json
import ./chart { Company }
import ./plain { PlainCompany, together }
import ./plan { Clashes, Plan }
import ./samples { Idea, Ideas, Number, changes_for, generated_company }

// p0 leads p1 and p2, who lead teams. p1 leads p3 and p4, p2 leads p5, and p4 leads p6.
fn company() -> Company { generated_company([0, 0, 1, 1, 2, 4], [2, 3]) }

fn clashes_in(today: Company, drafts: [List<Change>]) -> List<Clash> {
  _ = Plan.of(today, combine(drafts)) catch Clashes(found) { return found.list }
  []
}

// Each clash's kind and parties.
fn blame(ideas: [List<Idea>]) -> Text {
  drafts = ideas.map(each => changes_for(each))
  clashes = clashes_in(company(), drafts)
  parties = parties_to(clashes, drafts)
  List.filled_by(clashes.size, at => "{clashes[at].kind} {parties[at]}").join(", ")
}

test "a transfer that drafts share is one move, but twice in one draft it clashes" {
  move = Idea.transfer(3, 2)
  expect blame([[move], [move], [move]]) == ""
  expect blame([[move, move], [], [move]]) == "moved_twice [0, 2]"
  expect blame([[move], [], [move, move]]) == "moved_twice [0, 2]"
  expect blame([[move], [move], [:transfer(3, 4)]]) == "moved_twice [0, 1, 2]"
}

test "no other move is shared, even if it has the same end" {
  expect blame([[:transfer(3, 4)], [:new_team(4, [3])]]) == "moved_twice [0, 1]"
  expect blame([[:transfer(3, 2)], [:fill_vacancy(1, 3)]]) == "moved_twice [0, 1]"
  expect blame([[:replace_top(1)], [:replace_top(1)]]) == "moved_twice [0, 1]"
}

test "a draft isn't party to a clash just because it mentions the same person" {
  expect blame([[:transfer(1, 5)], [:transfer(4, 3)], [:transfer(2, 3)]]) == "reporting_loop [0, 2]"
  expect blame([[:transfer(3, 0)], [:make_top(1)]]) == "several_tops [1]"
  expect blame([[:transfer(1, 2)], [:new_team(1, [])]]) == "already_leads_team [1]"
  expect blame([[:new_team(1, [])], [:disband_team(1)], [:new_team(1, [])]])
    == "already_leads_team [0, 2]"
  expect blame([[:disband_team(1)], [:new_team(1, [])], [:disband_team(1)]])
    == "leads_no_team [0, 2]"
  expect blame([[:fill_vacancy(1, 3)], [:close_vacancy(2)], [:close_vacancy(1)]])
    == "vacancy_ended_twice [0, 2]"
  expect blame([[:open_vacancy(1)], [:fill_vacancy(3, 4)]]) == "unknown_vacancy [1]"
  expect blame([[:transfer(3, 7)], [:open_vacancy(3)], [:transfer(3, 7)]])
    == "unknown_person [0, 2]"
}

fn compare_with_plain(today: Company, drafts: [List<Change>]) {
  plain = PlainCompany { people: today.chart.people, vacancies: today.vacancies }
  expected = plain.after(together(drafts), next_vacancy: 3) else {
    expect clashes_in(today, drafts).size > 0
    return
  }

  planned = Plan.of(today, combine(drafts))
  expect planned.chart.people.sorted_by(person => person.id[..])
    == expected.people.sorted_by(person => person.id[..])
  expect planned.openings(today) == expected.vacancies.values()
}

test "every set of drafts that compete does what the plain version says, or clashes if that does" {
  competing: List<List<Idea>> = [
    [:transfer(3, 2)],
    [:transfer(3, 2), :transfer(3, 2)],
    [:open_vacancy(1), :transfer(3, 2)],
    [:transfer(1, 3), :open_vacancy(2)],
    [:transfer(3, 4)],
    [:make_top(1)],
    [:transfer(0, 1)],
    [:fill_vacancy(1, 3)],
    [:new_team(1, [2])],
    [:disband_team(1), :close_vacancy(1)],
  ]
  compare_with_plain(company(), List.filled_by(3, _ => changes_for(each(competing))))
}

test "so does a drawn set, and the parties to a clash are enough to bring it about" (
  shape: [u8; 6],
  hiring: [Number; 2],
  ideas: [Ideas; 3],
) {
  (today, drafts) = (generated_company(shape, hiring), ideas.map(each => changes_for(each)))
  compare_with_plain(today, drafts)
  clashes = clashes_in(today, drafts)
  for at, parties in parties_to(clashes, drafts) {
    alone = clashes_in(today, parties.map(position => drafts[position]))

    // These two are only reported once there's no other clash.
    expect if clashes[at].kind is :several_tops | :reporting_loop {
      alone.size > 0
    } else {
      alone.has(clashes[at])
    }

    if clashes[at].kind == :unknown_person {
      for position, draft in drafts {
        expect parties.has(position) == json.encode(draft).contains(`"p7"`)
      }
    }
  }
}
