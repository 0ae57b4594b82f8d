import ./law/courts { Court }
import ./law/filters { Filters }
import ./law/findings { Question }
import ./law/search { search }
import ./law/shortfall { shortfall }
import ./law/shortlist { Shortlist }
import ./law/suggest { suggest }
import ./law/topics { Issue }
import ./testing/plain { suggestions }
import ./testing/plain_words
import ./testing/samples { shortlist_of }
import ./testing/trials { judge_reports, possible_needs, risky_cases, turning_days }

test "on every turning day, Suggest and its reason for an empty place agree with the model" {
  set_time_limit(2m)
  (issue, court) = (each(Issue.all), each(Court.supreme, Court.kilnhurst, Court.south))
  for date in turning_days(issue) {
    question = Question { issue, court, date }
    for filters in [Filters {}] + issue.facts().map(fact => Filters { facts: [fact] }) {
      results = search(library, question, filters)
      judged = judge_reports(question, filters)
      var list = Shortlist()
      expect told(list, results) == plain_words.shortfall(judged, list.ids)

      list = suggest(results, list)
      best = suggestions(judged, [])
      expect list.ids == best[..min(best.size, 3)]
      expect told(list, results) == plain_words.shortfall(judged, list.ids)
    }
  }
}

test "on every turning day, however she marks, the advice and Suggest agree with the model" {
  set_time_limit(2m)
  (issue, court) = (each(Issue.all), each(Court.supreme, Court.kilnhurst, Court.south))
  list = shortlist_of(risky_cases(issue))
  filters = each(Filters {}, Filters { facts: issue.facts()[..1] })
  for date in turning_days(issue) {
    for all_needs in possible_needs(issue) {
      question = Question { issue, court, date, all_needs }
      results = search(library, question, filters)
      judged = judge_reports(question, filters)
      expect results.needs.map(point => cover_line(results, list, point))
        == all_needs.map(point => plain_words.cover_line(judged, list.ids, point))
      for it in judged {
        expect worth_line(results, it.case.id) == plain_words.worth_line(judged, it.case.id, issue)
      }

      for kept in 0..3 {
        var filled = copy list
        for id in list.ids[kept..] { filled.remove(id) }
        filled = suggest(results, filled)
        expect filled.ids == plain.suggest(judged, list.ids[..kept], question)
        expect told(filled, results) == plain_words.shortfall(judged, filled.ids)
      }
    }
  }
}

fn told(list: Shortlist, results: Results) -> List<Text> {
  [Text(explain(shortfall(results, list) else return []))]
}

// None of the reports' points has been doubted twice.
test "there's a line for each doubt, but none under a point that's against her" {
  question = Question { issue: :repairs, court: :saltmarket, date: reports.last_day }
  results = search(library, question, Filters {})
  var finding = results.finding("castellan") else panic("it's about repairs")
  for edit ruling in finding.rulings { ruling.doubted_by = ["adeyemi", "lowell"] }
  expect cautions(results, finding) == [
    "Doubted on withholding by Adeyemi v Longacre, but not overruled.",
    "Doubted on withholding by Lowell Court v Petrakis, but not overruled.",
    "It’s against her on spending.",
  ]
}
