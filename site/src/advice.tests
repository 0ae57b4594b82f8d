// Follows the student through the owner's own examples.
import test_tabs { css, open_tab }
import ./law/courts { Court }
import ./law/filters { Filters }
import ./law/findings { Question }
import ./law/search { search }
import ./law/shortfall { shortfall }
import ./law/shortlist { Shortlist }
import ./law/suggest { suggest }
import ./law/topics { Issue }
import ./testing/page { listed, memo, parties, picks, progress }
import ./testing/plain { suggestions }
import ./testing/plain_words
import ./testing/samples { shortlist_of }
import ./testing/trials { judge_reports, possible_needs, risky_cases, turning_days }

with test_tabs

const clear_filters = "Clear your filters to find more cases."
const no_more = "No more cases support her in this court on this date."

test "Kaur isn't suggested in Saltmarket, but she may list it, and it counts in Fenwick" {
  tab = open_tab("/?issue=deposit&facts=cleaning_clause")
  tab.click("Suggest cases")
  crane = "Crane binds her court the other way on cleaning."
  doubt = "Doubted on cleaning by Crane Wharf v Ellery, but not overruled."
  ferris: List<Text> = ["Ferris v Nakamura", "Persuasive on inventory", crane]
  expect picks(tab) == ferris and progress(tab) == "1 of 3 in support"
  expect tab.is_disabled("Suggest cases") and tab.texts(css(".shortfall")) == [clear_filters]

  tab.click("Shortlist Kaur v Brightwater")
  expect picks(tab) == ferris + ["Kaur v Brightwater", "Her court can’t follow it", crane, doubt]
  expect progress(tab) == "1 of 3 in support"
  expect parties(tab, ".gives-blocked h3") == "Kaur"
  expect memo(tab) == """
    MEMO: a deposit that was kept
    Before the Saltmarket Housing Tribunal, on the law of 31 December 2026

    SHORTLIST

    1. Ferris v Nakamura [2021] THT
    Persuasive on inventory.
    “Photographs taken after a tenant moved in are not an inventory.”
    “Calling a fee “professional cleaning” does not save it.”
    Crane binds her court the other way on cleaning.

    2. Kaur v Brightwater [2008] SCA
    Her court can’t follow it.
    “A fee that is charged whether or not there was any loss is void.”
    Crane binds her court the other way on cleaning.
    Doubted on cleaning by Crane Wharf v Ellery, but not overruled.

    AGAINST THE TENANT

    3 binding cases go the other way.

    Strongest: Holloway Estates v Dacosta [2018] SC, binding
    “A penalty is owed only if the deposit was kept in bad faith.”

    Also: Thackeray Lets v Osei [1993] NCA, binding
    “A tenant who signs for a fixed cleaning fee must pay it.”
    Doubted on cleaning by Kaur v Brightwater, but not overruled.

    Also: Crane Wharf v Ellery [2023] NCA, binding
    “Holding a deposit during an honest dispute is not bad faith.”
    “In the north, an agreed cleaning fee is still enforced.”
    """

  tab.type("Court", "Fenwick Housing Tribunal")
  expect progress(tab) == "2 of 3 in support"
  expect picks(tab) == [
    "Ferris v Nakamura",
    "Persuasive on inventory and cleaning",
    "Kaur v Brightwater",
    "Binding on cleaning",
    doubt,
  ]
}

test "Suggest passes over Harlow in Fenwick, and fills the list without it" {
  tab = open_tab("/?court=fenwick&facts=mold.children")
  tab.click("Suggest cases")
  expect tab.count(css("[data-case=harlow]")) == 1
  expect listed(tab) == "Adeyemi Marsh Yilmaz" and progress(tab) == "3 of 3 in support"
  expect tab.count(css(".shortfall")) == 0
}

test "Harlow stops counting in Fenwick on the day of Wexcombe, and stays listed" {
  tab = open_tab("/?court=fenwick&date=2011-01-24&facts=no_heating")
  tab.click("Suggest cases")
  (harlow, notice) = ("Harlow v Brandt Estates", "It’s against her on notice.")
  expect picks(tab) == [harlow, "Persuasive on withholding", notice]
  expect progress(tab) == "1 of 3 in support"

  tab.type("Date", "2011-01-25")
  wexcombe = "Wexcombe binds her court the other way on withholding."
  doubt = "Doubted on withholding by Wexcombe v Tran, but not overruled."
  expect picks(tab) == [harlow, "Her court can’t follow it", wexcombe, doubt, notice]
  expect progress(tab) == "0 of 3 in support"
  tab.resize(390, 740)
  expect tab.texts(css(".dock .for")) == ["Shortlist 0 of 3 in support"]

  tab.type("Court", "Saltmarket Housing Tribunal")
  expect picks(tab) == [harlow, "Binding on withholding", doubt, notice]
  expect progress(tab) == "1 of 3 in support"
}

test "an open point gives support, even where other courts differ" {
  tab = open_tab("/?court=supreme&issue=deposit&facts=cleaning_clause")
  tab.click("Suggest cases")
  expect tab.texts(css(".answers .answer")).last() == "Open Other courts differ"
  expect listed(tab) == "Kaur Ferris" and progress(tab) == "2 of 3 in support"
}

fn goes_against(title: Str, point: Str) -> Text {
  "{title} goes the other way on {point}, but doesn’t bind her court."
}

test "Haddad still supports her on arrears, and she's warned of Kestrel from its own date" {
  tab = open_tab("/?issue=eviction&date=2015-01-01")
  tab.click("Suggest cases")
  kestrel =
    "Kestrel Homes v Doyle [2010] SCA goes the other way on arrears, but doesn’t bind her court."
  expect listed(tab) == "Okafor Haddad" and progress(tab) == "2 of 3 in support"
  expect picks(tab)[2..] == ["Haddad v Pryce", "Persuasive on arrears", kestrel]
  expect memo(tab).contains("”\n{kestrel}\n\nAGAINST THE TENANT")
  expect tab.texts(css(".against footer b")) == ["1 binding case goes the other way"]

  tab.type("Date", "2010-11-09")
  expect tab.texts(css(".caution")) == [kestrel] and memo(tab).contains(kestrel)
  tab.type("Date", "2010-11-08")
  expect tab.texts(css(".caution")) == [] and not memo(tab).contains("Kestrel")
}

test "Kaur has the latest case against it first, whatever she marks or hides, until it binds" {
  tab = open_tab("/?issue=deposit&court=supreme")
  tab.click("Shortlist Kaur v Brightwater")
  doubt = "Doubted on cleaning by Crane Wharf v Ellery, but not overruled."
  warnings = [
    goes_against("Crane Wharf v Ellery [2023] NCA", "cleaning"),
    goes_against("Thackeray Lets v Osei [1993] NCA", "cleaning"),
    doubt,
  ]
  expect tab.texts(css(".caution")) == warnings

  tab.click("She needs this: wear")
  tab.click("Only wins for tenants")
  expect tab.texts(css(".caution")) == warnings and memo(tab).contains(warnings.join("\n"))

  // A ticked fact changes the order of the piles, but not of the warnings.
  for fact in Issue.deposit.facts() {
    tab.click(fact.title)
    expect tab.texts(css(".caution")) == warnings
    tab.click(fact.title)
  }

  tab.type("Court", "Fenwick Housing Tribunal")
  expect tab.texts(css(".caution")) == [doubt]
}

test "Marsh has the higher court against it first, until both cases fall" {
  tab = open_tab("/?court=supreme&date=2020-01-01")
  tab.click("Shortlist Marsh v Tolliver")
  fallen = "Don’t cite it on spending, where it has fallen."
  expect tab.texts(css(".caution")) == [
    goes_against("Pike v Corvane Lettings [1992] SCA", "damp"),
    goes_against("Sandoval v Hythe [2007] THT", "damp"),
    fallen,
  ]

  tab.type("Date", "2020-02-11")
  expect tab.texts(css(".caution")) == [fallen]
}

test "she's told when no more cases support her, even if her filters hide others" {
  tab = open_tab("/?court=fenwick&date=2017-03-06")
  expect tab.count(css(".shortfall")) == 0
  tab.click("Suggest cases")
  said: List<Text> = ["Okafor v Meridian Homes", "Binding on notice"]
  expect picks(tab) == said and tab.texts(css(".shortfall")) == [no_more]
  wexcombe = "“A tenant must go on paying, and sue for the repair separately.”"
  expect memo(tab).ends_with(wexcombe)

  tab.type("Date", "2017-03-07")
  expect picks(tab) == said and tab.texts(css(".shortfall")) == [no_more]
  doubt = "Doubted on withholding by Castellan Rents v Moss, but not overruled."
  expect memo(tab).ends_with("{wexcombe}\n{doubt}")

  hidden = css("[data-case=castellan], [data-case=marsh], [data-case=quayle]")
  expect tab.count(hidden) == 3
  tab.click("No heating")
  expect tab.count(hidden) == 0 and tab.texts(css(".shortfall")) == [no_more]
}

test "a hidden case that she has listed already is no reason to clear her filters" {
  tab = open_tab("/?court=fenwick&date=2017-03-06")
  tab.click("Suggest cases")
  tab.click("Damp or mold")
  expect tab.texts(css(".shortfall")) == [no_more]
  tab.click("Remove Okafor v Meridian Homes")
  expect tab.texts(css(".shortfall")) == [clear_filters]
}

test "on every turning day, Suggest and its reason for an empty place agree with the model" {
  set_time_limit(2m)
  (issue, court) = (each(Issue.all), each(Court.supreme, Court.kilnhurst, Court.south))
  for date in turning_days(issue) {
    question = Question { issue, court, date }
    for filters in [Filters {}] + issue.facts().map(fact => Filters { facts: [fact] }) {
      results = search(library, question, filters)
      judged = judge_reports(question, filters)
      var list = Shortlist()
      expect told(list, results) == plain_words.shortfall(judged, list.ids)

      list = suggest(results, list)
      best = suggestions(judged, [])
      expect list.ids == best[..min(best.size, 3)]
      expect told(list, results) == plain_words.shortfall(judged, list.ids)
    }
  }
}

test "on every turning day, however she marks, the advice and Suggest agree with the model" {
  set_time_limit(2m)
  (issue, court) = (each(Issue.all), each(Court.supreme, Court.kilnhurst, Court.south))
  list = shortlist_of(risky_cases(issue))
  filters = each(Filters {}, Filters { facts: issue.facts()[..1] })
  for date in turning_days(issue) {
    for all_needs in possible_needs(issue) {
      question = Question { issue, court, date, all_needs }
      results = search(library, question, filters)
      judged = judge_reports(question, filters)
      expect results.needs.map(point => cover_line(results, list, point))
        == all_needs.map(point => plain_words.cover_line(judged, list.ids, point))
      for it in judged {
        expect worth_line(results, it.case.id) == plain_words.worth_line(judged, it.case.id, issue)
      }

      for kept in 0..3 {
        var filled = copy list
        for id in list.ids[kept..] { filled.remove(id) }
        filled = suggest(results, filled)
        expect filled.ids == plain.suggest(judged, list.ids[..kept], question)
        expect told(filled, results) == plain_words.shortfall(judged, filled.ids)
      }
    }
  }
}

fn told(list: Shortlist, results: Results) -> List<Text> {
  [Text(explain(shortfall(results, list) else return []))]
}

// None of the reports' points has been doubted twice.
test "there's a line for each doubt, but none under a point that's against her" {
  question = Question { issue: :repairs, court: :saltmarket, date: reports.last_day }
  results = search(library, question, Filters {})
  var finding = results.finding("castellan") else panic("it's about repairs")
  for edit ruling in finding.rulings { ruling.doubted_by = ["adeyemi", "lowell"] }
  expect cautions(results, finding) == [
    "Doubted on withholding by Adeyemi v Longacre, but not overruled.",
    "Doubted on withholding by Lowell Court v Petrakis, but not overruled.",
    "It’s against her on spending.",
  ]
}
