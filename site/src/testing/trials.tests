// The days, needs and lists on which the reports are tried, and what the plain model makes of them.
import time { Date }
import ../law/filters { Filters }
import ../law/findings { Question }
import ../law/topics { Issue, Point }
import ../reports/reports { library }
import ./plain { Judged, judge }

// The day of each decision on the issue, and the day before it.
pub fn turning_days(issue: Issue) -> List<Date> {
  library.cases.values()
    .filter(case => case.holdings.any(holding => holding.point.issue == issue))
    .flat_map(case => [case.decided.plus_days(-1) else panic("it's a real day"), case.decided])
}

// Every way of marking the issue's points, beginning with none.
pub fn possible_needs(issue: Issue) -> List<List<Point>> {
  var ways: List<List<Point>> = [[]]
  for point in issue.points() { ways.append(ways.map(way => way + [point])) }
  ways
}

// For each issue, cases that fall in whole or in part, or that cut both ways.
pub fn risky_cases(issue: Issue) -> List<Text> {
  match issue {
    :repairs => ["novak", "castellan", "harlow"]
    :deposit => ["delacroix", "whitlock", "pike"]
    :eviction => ["sable", "haddad", "ingram"]
  }
}

pub fn judge_reports(question: Question, filters: Filters) -> List<Judged> {
  judge(library.cases.values(), question, filters)
}
