// The days on which an issue's law changed, and what happened on each.
import time { Date }
import ./law/cases { Case, Library, Side }
import ./law/overruling { chains, still_stands }
import ./law/topics { Issue }
import ./reports/reports { first_day, last_day, library }
import ./wording { for_side, join_with_and, long_date }

fn milestones(issue: Issue) -> List<Date> {
  library.cases.values().filter(case => case.rules_on(issue)).map(case => case.decided)
}

pub fn day_before(issue: Issue, date: Date) -> Date? {
  milestones(issue).filter(day => day < date).max()
}

// After the last decision comes the end of the reports.
pub fn day_after(issue: Issue, date: Date) -> Date? {
  (milestones(issue) + [last_day]).filter(day => day > date).min()
}

// The slider moves a month at a time, and stops at the end of each.
pub const last_month = month_of(last_day)

pub fn month_of(date: Date) -> Int {
  within = max(first_day, min(date, last_day))
  (within.year - first_day.year) * 12 + within.month - first_day.month
}

pub fn end_of_month(month: Int) -> Date {
  first_day.plus_months(month + 1)?.plus_days(-1) else panic("the slider stays within the reports")
}

// Tells of the issue's latest decisions up to `date`, and of the points that fell with them.
pub fn news(reported: Library, issue: Issue, date: Date) -> Text {
  cases = reported.cases.values().filter(case => case.decided <= date and case.rules_on(issue))
  day = cases.map(case => case.decided).max() else return "No court has ruled on this issue yet."

  var told = "{long_date(day)}:"
  for case in cases {
    if case.decided != day { continue }
    rulings = Side.all.filter_map(side => wins(case, issue, side))
    told.add(" {case.party()} rules {join_with_and(rulings)}.")
    for cited in case.overrules {
      if cited.point.issue != issue { continue }
      told.add(" It overrules {reported.case(cited.case).party()} on {cited.point.term()}.")
    }
  }

  toppled = cases.filter(case => loses_footing(reported, case, issue, day))
  if not toppled.is_empty() {
    verb = if toppled.size == 1 { "loses its" } else { "lose their" }
    told.add(" {join_with_and(toppled.map(case => case.party()))} {verb} footing.")
  }

  told
}

fn wins(case: Case, issue: Issue, side: Side) -> Text? {
  points = case.holdings
    .filter(holding => holding.point.issue == issue and holding.favors == side)
    .map(holding => holding.point.term())
  if points.is_empty() { none } else { "{for_side(side)} on {join_with_and(points)}" }
}

// Whether a point that stood the day before falls on `day`, without a court naming it.
fn loses_footing(reported: Library, case: Case, issue: Issue, day: Date) -> Bool {
  if case.decided >= day { return false }
  eve = day.plus_days(-1) else panic("the case was decided on an earlier day")
  case.holdings.any(
    holding => holding.point.issue == issue
      and still_stands(reported, case.cite(holding.point), eve)
      and chains(reported, case.cite(holding.point), day).any(chain => chain.links.size > 1)
  )
}
