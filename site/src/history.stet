// The days on which an issue's law changed, and what happened on each.
import time { Date }
import ./law/cases { Case, Side }
import ./law/findings { Finding }
import ./law/topics { Issue }
import ./reports/reports { first_day, last_day, library }
import ./wording { for_side, listed, long_date }

fn milestones(issue: Issue) -> List<Date> {
  library.cases.values().filter(case => case.rules_on(issue)).map(case => case.decided)
}

pub fn day_before(issue: Issue, date: Date) -> Date? {
  milestones(issue).filter(day => day < date).max()
}

// After the last decision comes the end of the reports.
pub fn day_after(issue: Issue, date: Date) -> Date? {
  (milestones(issue) + [last_day]).filter(day => day > date).min()
}

// The slider moves a month at a time, and stops at the end of each.
pub const last_month = month_of(last_day)

pub fn month_of(date: Date) -> Int {
  within = max(first_day, min(date, last_day))
  (within.year - first_day.year) * 12 + within.month - first_day.month
}

pub fn end_of_month(month: Int) -> Date {
  first_day.plus_months(month + 1)?.plus_days(-1) else panic("the slider stays within the reports")
}

// Tells of the latest decision among those found, and of the points that fell because of it.
pub fn news(issue: Issue, found: [Finding]) -> Text {
  latest = found.max_by(finding => finding.case.decided)
    else return "No court has ruled on this issue yet."

  case = latest.case
  rulings = Side.all.filter_map(side => wins(latest, side))
  var told = "{long_date(case.decided)}: {case.party()} rules {listed(rulings)}."
  for cited in case.overrules {
    if cited.point.issue != issue { continue }
    told.add(" It overrules {library.case(cited.case).party()} on {cited.point.term()}.")
  }

  toppled = found.filter(finding => fell_by_chain(finding, case)).sorted_by(it => it.case.decided)
  if not toppled.is_empty() {
    verb = if toppled.size == 1 { "loses its" } else { "lose their" }
    told.add(" {listed(toppled.map(it => it.case.party()))} {verb} footing.")
  }

  told
}

fn wins(finding: Finding, side: Side) -> Text? {
  points = finding.rulings.filter(it => it.favors == side).map(it => it.point.term())
  if points.is_empty() { none } else { "{for_side(side)} on {listed(points)}" }
}

fn fell_by_chain(finding: Finding, overruler: Case) -> Bool {
  finding.rulings.any(
    ruling => ruling.chains.any(
      chain => chain.links.size > 1 and chain.overruled_by == overruler.id
    )
  )
}
