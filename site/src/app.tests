import test_tabs { BrowserTab, css, open_tab, wait }
import ./law/shorthand { day }
import ./law/topics { Fact }
import ./testing/page { is_on_screen, needs_of, parties, pile, save_shortlist, ticked, toggle_needs }
import ./testing/plain { Judged }
import ./testing/screen
import ./testing/trials { judge_reports, possible_needs, risky_cases, turning_days }

with test_tabs

test "the first screen sorts the repairs cases for Saltmarket, with the strongest first" {
  tab = open_tab("/")
  expect pile(tab, "binding") == "Okafor Greyfriars Castellan Marsh Harlow"
  expect pile(tab, "persuasive") == "Adeyemi Wexcombe Yilmaz Lowell Quayle"
  expect pile(tab, "undermined") == "Ibsen Pike Sandoval Novak Dunmore"
}

test "a southern tribunal is bound by southern cases" {
  tab = open_tab("/")
  tab.type("Court", "Fenwick Housing Tribunal")
  expect pile(tab, "binding") == "Okafor Greyfriars Adeyemi Wexcombe"
  expect pile(tab, "persuasive") == "Castellan Marsh Harlow Yilmaz Lowell Quayle"
}

test "a case that has fallen on repairs still stands on deposits" {
  tab = open_tab("/")
  tab.type("Issue", "a deposit that was kept")
  expect pile(tab, "binding") == "Holloway Varga Abara Crane Thackeray"
  expect pile(tab, "persuasive") == "Kaur Delacroix Pike Ferris Juniper"
  expect pile(tab, "undermined") == "Whitlock Mbeki Garrick Rook"
}

test "an overruling strikes out one point of a case, from its own date" {
  tab = open_tab("/")
  tab.type("Date", "2009-06-17")
  expect pile(tab, "undermined") == "" and tab.count(css("s")) == 0
  tab.type("Date", "2009-06-18")
  expect pile(tab, "undermined") == "Ibsen Novak"
  expect tab.texts(css(".pile-binding [data-case=marsh] .point"))
    == ["Damp, for the tenant", "Spending, for the tenant"]
  expect tab.texts(css("[data-case=marsh] s"))
    == ["Rent that is rightly withheld is the tenant’s own money, to spend as needed."]
  expect tab.texts(css("[data-case=marsh] .chain li"))
    == ["Overruled on spending by Greyfriars Trust v Bell on 18 June 2009."]
  expect tab.count(css("[data-case=marsh] .flag")) == 0
}

test "a case that relies only on an overruled point is flagged with its chain, across issues too" {
  tab = open_tab("/?issue=eviction")
  expect tab.texts(css("[data-case=belmont] .flag")) == ["Rests only on overruled law"]
  expect tab.texts(css("[data-case=belmont] .chain li")) == [
    "Relied on Ashgrove v Lim (1995),",
    "which relied on Harlow v Brandt Estates (1989),",
    "which was overruled on notice by Okafor v Meridian Homes on 30 September 2014.",
  ]
}

test "the question survives a reload" {
  tab = open_tab("/")
  tab.type("Court", "Supreme Court")
  tab.type("Date", "2010-01-01")
  tab.reload()
  expect pile(tab, "binding") == "Greyfriars"
}

test "before the first case, each pile says that it's empty" {
  tab = open_tab("/?date=1900-01-01")
  expect tab.texts(css(".nothing")) == List.filled(3, "None on this date.")
}

test "the guide opens and closes" {
  tab = open_tab("/")
  tab.click("How precedent works here")
  expect tab.is_visible("Cases fall point by point.")
  expect tab.is_visible("Mark what she needs to win.")
  tab.click("Got it")
  expect not tab.is_visible("Cases fall point by point.")
}

test "the guide opens at its beginning, though it's longer than a phone's screen" {
  tab = open_tab("/")
  tab.resize(390, 740)
  tab.click("How precedent works here")
  wait(1s)
  expect tab.bounding_box(css(".guide h2")).y > 0.0 and tab.bounding_box("Got it").y > 740.0
}

test "on a phone everything fits, and the case against her stays on the screen" {
  tab = open_tab("/?favorable=true&date=2008-01-01")
  tab.resize(360, 740)
  tab.click("Shortlist Marsh v Tolliver")
  tab.click("Shortlist Ibsen v Calloway")
  tab.click("Skip to latest")
  expect not tab.overflows_horizontally(css("html"))
  expect tab.texts(css(".dock span")) == [
    "Shortlist 1 of 3 in support",
    "Strongest against: Greyfriars 2 binding cases go the other way",
  ]
  expect is_on_screen(tab, ".dock", 360, 740) and tab.bounding_box(css(".dock")).y > 0.0
  tab.click(css(".dock"))
  wait(1s)
  expect 0.0 < tab.bounding_box(css(".against h3")).y < 740.0
}

test "a mangled link falls back on the first screen" {
  tab = open_tab("/?issue=tax&court=moon&date=2009-02-30&facts=,,&favorable=7")
  expect tab.texts(css(".tally")) == ["5", "5", "5"]
}

test "a date that's left blank goes back to the one that the page is showing" {
  tab = open_tab("/?date=1990-01-01")
  tab.type("Date", "")
  tab.focus("Issue")
  expect tab.value("Date") == "1990-01-01" and pile(tab, "binding") == "Harlow"
}

test "whatever she does, the count and the strongest case against her are on the page, and right" {
  set_time_limit(2m)
  tab = open_tab("/")
  always(
    () => tab.count(css(".other-way")) == 1
      and tab.count(css(".shortlist + .against")) == 1
      and screen.mistakes(tab, screen.against_her(judge_what_she_asked(tab))).is_empty(),
    () => tab.run_random_steps(120),
  )
}

// Reads the controls. The date comes from the address, since its field may have been left blank.
fn judge_what_she_asked(tab: BrowserTab) -> List<Judged> {
  issue = Issue.from_name(tab.value("Issue")) else panic("an issue is always chosen")
  court = Court.from_name(tab.value("Court")) else panic("a court is always chosen")
  titles = ticked(tab)
  switched = tab.texts(css(".filters label:has(:checked)"))
  filters = Filters {
    facts: Fact.all.filter(fact => titles.has(fact.title)),
    match_every_fact: switched.has("Match every fact"),
    only_favorable: switched.has("Only wins for tenants"),
  }

  written = tab.address().cut_text("date=").1
  date = if written is some(rest) { day(rest.cut('&').0) } else { reports.last_day }
  judge_reports(Question { issue, court, date, all_needs: needs_of(tab) }, filters)
}

test "each pile says what it means, and a card gives its court, its date and a symbol for each point" {
  tab = open_tab("/")
  expect tab.texts(css(".pile > header small")) == [
    "Saltmarket must follow these",
    "Saltmarket isn’t bound by these",
    "Nothing left standing on this issue",
  ]
  expect tab.texts(css("[data-case=harlow] small")) == ["Northern Appeal · 14 March 1989"]
  expect tab.count(css("[data-case=harlow] .for-tenant.is-binding")) == 1
  expect tab.count(css("[data-case=harlow] .for-landlord.is-undermined")) == 1
}

test "a case with two fallen grounds shows both chains" {
  tab = open_tab("/?issue=deposit")
  overruled = "which was overruled on penalty by Holloway Estates v Dacosta on 9 May 2018."
  expect tab.texts(css("[data-case=whitlock] .chain li")) == [
    "Relied on Delacroix v Hume (1997),",
    overruled,
    "Relied on Rook v Pemberton (2000),",
    "which relied on Delacroix v Hume (1997),",
    overruled,
  ]
}

test "a case shows both chains when they only part below its one ground" {
  tab = open_tab("/?issue=deposit")
  expect parties(tab, "[data-case=mbeki] .chain button")
    == "Whitlock Delacroix Holloway Whitlock Rook Delacroix Holloway"
}

// Each other court is bound by just the same cases as one of these three.
test "the page agrees with the model on the day of every decision, and on the day before" {
  set_time_limit(3m)
  (issue, court) = (each(Issue.all), each(Court.supreme, Court.kilnhurst, Court.south))
  tab = open_tab("/?issue={issue.name}&court={court.name}&favorable=true")
  tab.resize(360, 740)
  ids = risky_cases(issue)
  save_shortlist(tab, issue, ids)
  for date in turning_days(issue) {
    tab.type("Date", "{date}")
    question = Question { issue, court, date }
    judged = judge_reports(question, Filters { only_favorable: true })
    expect screen.mistakes(
      tab,
      screen.against_her(judged)
        + screen.dock(judged)
        + screen.piles(judged)
        + screen.shortlist(judged, ids, issue)
        + screen.answers(judged, question),
    ) == []
  }
}

test "however she marks, the page agrees with the model, and the law on it doesn't change" {
  set_time_limit(3m)
  issue = each(Issue.all)
  no_needs = Question { issue, court: :fenwick, date: day("2018-01-01") }
  filters = Filters { only_favorable: true }
  law = judge_reports(no_needs, filters)
  tab = open_tab("/?issue={issue.name}&court=fenwick&date=2018-01-01&favorable=true")
  tab.resize(360, 740)
  ids = risky_cases(issue)
  save_shortlist(tab, issue, ids)
  counted = tab.texts(css(".other-way, .against footer b, .against li"))
  for needs in possible_needs(issue) {
    before = needs_of(tab)
    toggle_needs(tab, issue.points().filter(point => before.has(point) != needs.has(point)))
    question = Question { ..no_needs, all_needs: needs }
    judged = judge_reports(question, filters)
    expect screen.mistakes(
      tab,
      screen.piles(law)
        + screen.answers(law, no_needs)
        + screen.against_her(judged)
        + screen.dock(judged)
        + screen.shortlist(judged, ids, issue)
        + screen.needs(judged, ids, question),
    ) == []
    expect tab.texts(css(".other-way, .against footer b, .against li")) == counted
  }
}
