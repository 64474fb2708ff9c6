// Headcount, payroll and layers under each leader.
import json { Json }
import ./chart { Chart }
import ./records { Money, Opening }

// All of these are about what's beneath a leader, and leave the leader out.
pub data Figures is Json {
  direct_reports: Int,
  headcount: Int,
  payroll: Money,
  layers: Int,
  vacancies: Int,
  vacancy_payroll: Money,  // what filling the vacancies would cost
}

pub fn Figures.leads_anything(self) -> Bool { @headcount > 0 or @vacancies > 0 }

// Returns everyone's figures, by their places in the chart.
pub fn of(chart: Chart, openings: [Opening]) -> List<Figures> {
  claim result.size == chart.people.size
  claim every leader, figures in result {
    figures.headcount == chart.tree.sum_beneath(leader, chart.people.map(_ => 1), result.size)
      and figures.payroll.units
        == chart.tree.sum_beneath(leader, chart.people.map(each => each.salary.units), result.size)
      and figures.layers == chart.tree.layers()[leader]
  }

  // Direct reports are the people whose records name the leader as their manager.
  claim every leader, figures in result {
    figures.direct_reports == chart.people.count(each => each.manager == chart.people[leader].id)
  }

  // A headcount is the direct reports that are shown, plus the headcounts that are shown for them.
  claim every leader, figures in result {
    figures.headcount
      == figures.direct_reports
        + chart.tree.sum_of_children(leader, result.map(each => each.headcount), 1)
  }

  (tree, size) = (chart.tree, chart.people.size)
  var own_vacancies = List.filled(size, 0), own_vacancy_pay = List.filled(size, 0)
  for opening in openings {
    place = chart.place_of(opening.manager) else panic("a vacancy's manager is in the company")
    own_vacancies[place] += 1
    own_vacancy_pay[place] += opening.salary.units
  }

  direct_reports = count_direct_reports(chart)
  headcounts = tree.totals(heads(chart))
  payrolls = tree.totals(salaries(chart))
  layers = tree.layers()
  lower_vacancies = tree.totals(own_vacancies)
  lower_vacancy_pay = tree.totals(own_vacancy_pay)
  by_place = List.filled_by(size, place => Figures {
    direct_reports: direct_reports[place],
    headcount: headcounts[place],
    payroll: Money.units(payrolls[place]),
    layers: layers[place],
    vacancies: own_vacancies[place] + lower_vacancies[place],
    vacancy_payroll: Money.units(own_vacancy_pay[place] + lower_vacancy_pay[place]),
  })

  prove by_place.map(each => each.headcount) == headcounts
  by_place
}

fn count_direct_reports(chart: Chart) -> List<Int> {
  claim result.size == chart.people.size
  claim every leader, count in result {
    count == chart.people.count(each => each.manager == chart.people[leader].id)
  }

  claim every leader, count in result {
    count == chart.tree.sum_of_children(leader, heads(chart), 1)
  }

  var counts = List.filled(chart.people.size, 0)
  for place in 1..counts.size {
    invariant every leader, count in counts {
      count == chart.people[..place].count(each => each.manager == chart.people[leader].id)
    }

    invariant every leader, count in counts {
      count + chart.tree.sum_of_children(leader, heads(chart), place)
        == chart.tree.sum_of_children(leader, heads(chart), 1)
    }

    counts[chart.tree.parents[place]] += 1
  }

  counts
}

fn heads(chart: Chart) -> List<Int> { chart.people.map(_ => 1) }

fn salaries(chart: Chart) -> List<Int> { chart.people.map(person => person.salary.units) }
