import test_tabs { BrowserTab, css, open_tab }
import ./law/shorthand { day }
import ./law/topics { Fact }
import ./testing/page {
  listed, memo, needs_of, parties, pile, progress, save_shortlist, ticked, toggle_needs,
}
import ./testing/plain { Judged }
import ./testing/screen
import ./testing/trials { judge_reports, possible_needs, risky_cases, turning_days }

with test_tabs

const readme: [u8] = embed "../../README.md"

test "the README's example runs as it's shown" {
  tab = open_tab("/")
  toggle_needs(tab, [:withholding, :notice, :damp])
  for label in ["Damp or mold", "Complaint not in writing", "Suggest cases"] { tab.click(label) }
  expect listed(tab) == "Okafor Marsh Harlow" and progress(tab) == "3 of 3 in support"
  expect parties(tab, ".against h3") == "Wexcombe" and tab.count(css("[data-case=wexcombe]")) == 0
  expect readme.contains("```\n{memo(tab)}\n```")
}

test "the question survives a reload" {
  tab = open_tab("/")
  tab.type("Court", "Supreme Court")
  tab.type("Date", "2010-01-01")
  tab.reload()
  expect pile(tab, "binding") == "Greyfriars"
}

test "a mangled link falls back on the first screen" {
  tab = open_tab("/?issue=tax&court=moon&date=2009-02-30&facts=,,&favorable=7")
  expect tab.texts(css(".tally")) == ["5", "5", "5"]
}

test "a date that's left blank goes back to the one that the page is showing" {
  tab = open_tab("/?date=1990-01-01")
  tab.type("Date", "")
  tab.focus("Issue")
  expect tab.value("Date") == "1990-01-01" and pile(tab, "binding") == "Harlow"
}

test "whatever she does, the count and the strongest case against her are on the page, and right" {
  set_time_limit(2m)
  tab = open_tab("/")
  always(
    () => tab.count(css(".other-way")) == 1
      and tab.count(css(".shortlist + .against")) == 1
      and screen.mistakes(tab, screen.against_her(judge_what_she_asked(tab))).is_empty(),
    () => tab.run_random_steps(120),
  )
}

// Reads the controls. The date comes from the address, since its field may have been left blank.
fn judge_what_she_asked(tab: BrowserTab) -> List<Judged> {
  issue = Issue.from_name(tab.value("Issue")) else panic("an issue is always chosen")
  court = Court.from_name(tab.value("Court")) else panic("a court is always chosen")
  titles = ticked(tab)
  switched = tab.texts(css(".filters label:has(:checked)"))
  filters = Filters {
    facts: Fact.all.filter(fact => titles.has(fact.title)),
    match_every_fact: switched.has("Match every fact"),
    only_favorable: switched.has("Only wins for tenants"),
  }

  written = tab.address().cut_text("date=").1
  date = if written is some(rest) { day(rest.cut('&').0) } else { reports.last_day }
  judge_reports(Question { issue, court, date, all_needs: needs_of(tab) }, filters)
}

// Each other court is bound by just the same cases as one of these three.
test "the page agrees with the model on the day of every decision, and on the day before" {
  set_time_limit(3m)
  (issue, court) = (each(Issue.all), each(Court.supreme, Court.kilnhurst, Court.south))
  tab = open_tab("/?issue={issue.name}&court={court.name}&favorable=true")
  tab.resize(360, 740)
  ids = risky_cases(issue)
  save_shortlist(tab, issue, ids)
  for date in turning_days(issue) {
    tab.type("Date", "{date}")
    question = Question { issue, court, date }
    judged = judge_reports(question, Filters { only_favorable: true })
    expect screen.mistakes(
      tab,
      screen.against_her(judged)
        + screen.dock(judged)
        + screen.piles(judged)
        + screen.shortlist(judged, ids, issue)
        + screen.answers(judged, question),
    ) == []
  }
}

test "however she marks, the page agrees with the model, and the law on it doesn't change" {
  set_time_limit(3m)
  issue = each(Issue.all)
  no_needs = Question { issue, court: :fenwick, date: day("2018-01-01") }
  filters = Filters { only_favorable: true }
  law = judge_reports(no_needs, filters)
  tab = open_tab("/?issue={issue.name}&court=fenwick&date=2018-01-01&favorable=true")
  tab.resize(360, 740)
  ids = risky_cases(issue)
  save_shortlist(tab, issue, ids)
  counted = tab.texts(css(".other-way, .against footer b, .against li"))
  for needs in possible_needs(issue) {
    before = needs_of(tab)
    toggle_needs(tab, issue.points().filter(point => before.has(point) != needs.has(point)))
    question = Question { ..no_needs, all_needs: needs }
    judged = judge_reports(question, filters)
    expect screen.mistakes(
      tab,
      screen.piles(law)
        + screen.answers(law, no_needs)
        + screen.against_her(judged)
        + screen.dock(judged)
        + screen.shortlist(judged, ids, issue)
        + screen.needs(judged, ids, question),
    ) == []
    expect tab.texts(css(".other-way, .against footer b, .against li")) == counted
  }
}
