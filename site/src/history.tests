import ./law/cases { Holding }
import ./law/filters { Filters }
import ./law/findings { Question }
import ./law/shorthand { cite, day }
import ./testing/plain { Judged, judge }
import ./testing/samples { holds, sample }

fn reports_with(added: [Case]) -> Library {
  var longer = copy library
  for case in added { longer.add(case) }
  longer
}

fn judged_on(reports: Library, issue: Issue, date: Date) -> List<Judged> {
  judge(reports.cases.values(), Question { issue, court: :supreme, date }, Filters {})
}

// `date` is the day of a decision on the issue.
fn expect_true_news(reports: Library, issue: Issue, date: Date) {
  before = judged_on(reports, issue, date.plus_days(-1) else panic("it's a real day"))
  after = judged_on(reports, issue, date)
  told = news(reports, issue, date)
  expect told.starts_with("{long_date(date)}: ")

  sentences = told.split_text(". ").list()
  footing = sentences.first_where(sentence => sentence.ends_with(" footing.")) else ""
  for _, case in reports.cases {
    stood = before.filter(it => it.case == case).flat_map(it => it.left)
    toppled = after.filter(it => it.case == case).flat_map(it => it.toppled)
    expect footing.contains(case.party()) == toppled.any(holding => stood.has(holding))
    expect told.contains("{case.party()} rules ")
      == (case.decided == date and after.any(it => it.case == case))
  }
}

test "each decision's news names it, and the cases that lost their footing on that very day" {
  issue = each(Issue.all)
  for _, case in library.cases {
    if case.rules_on(issue) { expect_true_news(library, issue, case.decided) }
  }
}

// A decision after the last in the reports. The numbers choose among the reported points.
type Sequel { year: Year, relies_on: u8?, overrules: u8? }
type Year = Int where 2026 <= it <= 2028

test "the news stays true whatever is decided next" (sequels: (Sequel, Sequel, Sequel, Sequel)) {
  points = library.cases.values().flat_map(
    case => case.holdings.filter(it => it.point.issue == :repairs).map(it => case.cite(it.point))
  )
  var added = List<Case>()
  for index, sequel in [sequels.0, sequels.1, sequels.2, sequels.3] {
    relies_on = [sequel.relies_on].filter_map(n => n.map(it => points[Int(it) % points.size]))
    overrules = [sequel.overrules].filter_map(n => n.map(it => points[Int(it) % points.size]))
    holdings: List<Holding> = [holds(:damp, relies_on: relies_on)]
    added.push(sample("Sequel{index}", :supreme, sequel.year, holdings, overrules: overrules))
  }

  reports = reports_with(added)
  for case in added { expect_true_news(reports, :repairs, case.decided) }
}

test "a case doesn't lose its footing again when a fallen link in its chain is overruled" {
  late = sample("Late", :supreme, 2026, [holds(:damp)], overrules: [cite("ibsen", :spending)])
  expect news(reports_with([late]), :repairs, late.decided)
    == "15 June 2026: Late rules for the tenant on damp. It overrules Ibsen on spending."
}

test "two decisions on one day are both told" {
  first = sample("First", :north, 2026, [holds(:damp)])
  second =
    sample("Second", :supreme, 2026, [holds(:damp)], overrules: [cite("harlow", :withholding)])
  expect news(reports_with([first, second]), :repairs, day("2026-07-01"))
    == "15 June 2026: First rules for the tenant on damp. Second rules for the tenant on damp. "
      + "It overrules Harlow on withholding. Quayle and Castellan lose their footing."
}
