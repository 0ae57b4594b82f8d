import ./law/findings { Question, find }
import ./law/samples { holds, sample }
import ./law/search { Filters }
import ./law/shorthand { cite, day }
import ./screen

fn toppled_points(issue: Issue, date: Date) -> List<(Text, Text)> {
  screen.judge_reports(Question { issue, court: :supreme, date }, Filters {})
    .flat_map(it => it.toppled.map(holding => (it.case.party(), holding.point.term())))
}

// The news goes by the chains, which would mislead if the reports gained a second overruling within
// one chain, or two decisions on one day.
test "each decision's news names it, and the cases that lost their footing on that very day" {
  issue = each(Issue.all)
  for _, case in library.cases {
    if not case.rules_on(issue) { continue }
    date = case.decided
    told = news(issue, find(library, Question { issue, court: :supreme, date }))
    expect told.starts_with("{long_date(date)}: {case.party()} rules ")

    before = toppled_points(issue, date.plus_days(-1) else panic("it's a real day"))
    lost = toppled_points(issue, date).filter(point => not before.has(point))
    sentences = told.split_text(". ").list()
    footing = sentences.first_where(sentence => sentence.ends_with(" footing.")) else ""
    for _, other in library.cases {
      party = other.party()
      expect footing.contains(party) == lost.any(((loser, _)) => loser == party)
    }
  }
}

// The news on repairs for `date`, if the reports also had the cases in `added`.
fn news_with(added: [Case], date: Date) -> Text {
  var longer = copy library
  for case in added { longer.add(case) }
  news(:repairs, find(longer, Question { issue: :repairs, court: :supreme, date }))
}

test "a case doesn't lose its footing again when a fallen link in its chain is overruled" {
  late = sample("Late", :supreme, 2026, [holds(:damp)], overrules: [cite("ibsen", :spending)])
  expect news_with([late], late.decided)
    == "15 June 2026: Late rules for the tenant on damp. It overrules Ibsen on spending."
}

test "two decisions on one day are both told" {
  first = sample("First", :north, 2026, [holds(:damp)])
  second =
    sample("Second", :supreme, 2026, [holds(:damp)], overrules: [cite("harlow", :withholding)])
  expect news_with([first, second], day("2026-07-01"))
    == "15 June 2026: First rules for the tenant on damp. Second rules for the tenant on damp. "
      + "It overrules Harlow on withholding. Quayle and Castellan lose their footing."
}
