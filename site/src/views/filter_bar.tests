import test_tabs { BrowserTab, css, open_tab }
import ../law/findings { Question }
import ../law/topics { Fact, Issue }
import ../reports/reports { last_day }
import ../testing/page { pile, ticked }
import ../testing/screen
import ../testing/trials { judge_reports }

with test_tabs

test "showing only wins hides the cases against her, but not their count" {
  tab = open_tab("/")
  expect tab.texts(css(".other-way")) == ["2 binding cases go the other way"]
  tab.click("Only wins for tenants")
  expect pile(tab, "binding") == "Okafor Castellan Marsh Harlow"
  expect pile(tab, "persuasive") == "Adeyemi Yilmaz Quayle"
  expect pile(tab, "undermined") == "Ibsen Novak"
  expect tab.texts(css(".tally")) == ["4 of 5", "3 of 5", "2 of 5"]
  expect tab.texts(css(".other-way"))
    == ["2 binding cases go the other way (1 hidden by your filters)"]
}

test "the count follows the court and the date" {
  tab = open_tab("/?favorable=true&court=supreme")
  expect tab.texts(css(".other-way b")) == ["1 binding case goes the other way"]
  tab.type("Date", "2009-06-17")
  expect tab.texts(css(".other-way b")) == ["No binding case goes the other way"]
}

test "facts narrow the piles, and put closer cases first within a level of court" {
  tab = open_tab("/")
  tab.click("Damp or mold")
  tab.click("Children at home")
  expect pile(tab, "binding") == "Marsh Castellan Harlow"
  expect tab.texts(css("[data-case=harlow] .shared li")) == ["Children at home"]
  tab.click("Match every fact")
  expect pile(tab, "binding") == "Marsh"
  expect tab.texts(css(".other-way"))
    == ["2 binding cases go the other way (2 hidden by your filters)"]
  tab.click("Damp or mold")
  expect pile(tab, "binding") == "Marsh Harlow"
}

test "filters that leave nothing say so, and can be cleared" {
  tab = open_tab("/?facts=no_heating.mold&every_fact=true&favorable=true")
  expect tab.texts(css(".nothing")) == List.filled(3, "None that your filters allow.")
  tab.click("Clear filters")
  expect tab.texts(css(".tally")) == ["5", "5", "5"]
  expect not tab.is_checked("Only wins for tenants")
}

test "clearing the filters turns off both switches, and leaves nothing in the address" {
  tab = open_tab("/")
  for label in ["Damp or mold", "Children at home", "Match every fact", "Only wins for tenants"] {
    tab.click(label)
  }

  expect tab.texts(css(".tally")) == ["1 of 5", "2 of 5", "1 of 5"]
  tab.click("Clear filters")
  expect tab.address() == "/"

  for label in ["Damp or mold", "Children at home"] { tab.click(label) }
  expect not tab.is_checked("Match every fact") and not tab.is_checked("Only wins for tenants")
  expect pile(tab, "binding") == "Marsh Castellan Harlow"
}

test "a fact from another issue doesn't hide cases unseen" {
  tab = open_tab("/")
  tab.click("No heating")
  tab.type("Issue", "a deposit that was kept")
  expect tab.texts(css(".tally")) == ["5", "5", "4"]
}

fn choose(tab: BrowserTab, issue: Issue) { tab.type("Issue", issue.phrase) }

test "each issue keeps its facts, through a reload and when another's filters are cleared" {
  tab = open_tab("/?issue=deposit")
  tab.click("Kept a pet")
  choose(tab, :eviction)
  tab.click("Rent owed")
  tab.reload()
  choose(tab, :deposit)
  expect ticked(tab) == ["Kept a pet"] and tab.texts(css(".pile-binding .tally")) == ["3 of 5"]

  choose(tab, :repairs)
  expect ticked(tab) == [] and tab.texts(css(".tally")) == ["5", "5", "5"]
  expect not tab.is_visible("Clear filters")

  choose(tab, :deposit)
  tab.click("Clear filters")
  expect ticked(tab) == []
  choose(tab, :eviction)
  expect ticked(tab) == ["Rent owed"]
}

test "a switch forgets no fact, and one that two issues share is ticked on both" {
  tab = open_tab("/?facts=quick_notice")
  tab.click("Only wins for tenants")
  tab.click("Children at home")
  choose(tab, :eviction)
  expect ticked(tab) == ["Notice within weeks", "Children at home"]
}

type Place = Int where 0 <= it < 6
type Step = press_fact(Place) | only_wins | every_fact | clear | reload

// The set is what she has ticked and not unticked, whichever issue she was on.
test "a fact only changes when she presses or clears it, and only counts where it's shown" (
  linked: List<Fact>,
  steps: ((Issue, Step), (Issue, Step), (Issue, Step)),
) {
  set_time_limit(3m)
  var facts = Set.of(linked)
  tab = open_tab("/?facts={linked.map(fact => fact.name).join(".")}")
  for (issue, step) in [steps.0, steps.1, steps.2] {
    choose(tab, issue)
    match step {
      :press_fact(place) => {
        fact = issue.facts()[place]
        tab.click(fact.title)
        if facts.has(fact) { _ = facts.swap_remove(fact) } else { _ = facts.add(fact) }
      }
      :only_wins => tab.click("Only wins for tenants")
      :every_fact => if tab.is_visible("Match every fact") { tab.click("Match every fact") }
      :clear => {
        if tab.is_visible("Clear filters") { tab.click("Clear filters") }
        for fact in issue.facts() { _ = facts.swap_remove(fact) }
      }
      :reload => tab.reload()
    }
  }

  switched = tab.address()
  for issue in Issue.all {
    choose(tab, issue)
    shown = issue.facts().filter(fact => facts.has(fact))
    expect ticked(tab) == shown.map(fact => Text(fact.title))

    filters = Filters {
      facts: shown,
      match_every_fact: switched.contains("every_fact=true"),
      only_favorable: switched.contains("favorable=true"),
    }

    judged = judge_reports(Question { issue, court: :saltmarket, date: last_day }, filters)
    expect screen.mistakes(tab, screen.piles(judged) + screen.against_her(judged)) == []
  }
}
