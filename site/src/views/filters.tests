import test_tabs { BrowserTab, css, open_tab }
import ../law/topics { Issue }
import ../readback { pile }

with test_tabs

test "showing only wins hides the cases against her, but not their count" {
  tab = open_tab("/")
  expect tab.texts(css(".other-way")) == ["2 binding cases go the other way"]
  tab.click("Only wins for tenants")
  expect pile(tab, "binding") == "Okafor Castellan Marsh Harlow"
  expect pile(tab, "persuasive") == "Adeyemi Yilmaz Quayle"
  expect pile(tab, "undermined") == "Ibsen Novak"
  expect tab.texts(css(".tally")) == ["4 of 5", "3 of 5", "2 of 5"]
  expect tab.texts(css(".other-way"))
    == ["2 binding cases go the other way (1 hidden by your filters)"]
}

test "the count follows the court and the date" {
  tab = open_tab("/?favorable=true&court=supreme")
  expect tab.texts(css(".other-way b")) == ["1 binding case goes the other way"]
  tab.type("Date", "2009-06-17")
  expect tab.texts(css(".other-way b")) == ["No binding case goes the other way"]
}

test "facts narrow the piles, and put closer cases first within a level of court" {
  tab = open_tab("/")
  tab.click("Damp or mold")
  tab.click("Children at home")
  expect pile(tab, "binding") == "Marsh Castellan Harlow"
  expect tab.texts(css("[data-case=harlow] .shared li")) == ["Children at home"]
  tab.click("Match every fact")
  expect pile(tab, "binding") == "Marsh"
  expect tab.texts(css(".other-way"))
    == ["2 binding cases go the other way (2 hidden by your filters)"]
  tab.click("Damp or mold")
  expect pile(tab, "binding") == "Marsh Harlow"
}

test "filters that leave nothing say so, and can be cleared" {
  tab = open_tab("/?facts=no_heating.mold&every_fact=true&favorable=true")
  expect tab.texts(css(".nothing")) == List.filled(3, "None that your filters allow.")
  tab.click("Clear filters")
  expect tab.texts(css(".tally")) == ["5", "5", "5"]
  expect not tab.is_checked("Only wins for tenants")
}

test "a fact from another issue doesn't hide cases unseen" {
  tab = open_tab("/")
  tab.click("No heating")
  tab.type("Issue", "a deposit that was kept")
  expect tab.texts(css(".tally")) == ["5", "5", "4"]
}

fn ticked(tab: BrowserTab) -> List<Text> { tab.texts(css(".fact[aria-pressed=true]")) }

fn choose(tab: BrowserTab, issue: Issue) { tab.type("Issue", issue.phrase) }

test "each issue keeps its facts, through a reload and when another's filters are cleared" {
  tab = open_tab("/?issue=deposit")
  tab.click("Kept a pet")
  choose(tab, :eviction)
  tab.click("Rent owed")
  tab.reload()
  choose(tab, :deposit)
  expect ticked(tab) == ["Kept a pet"] and tab.texts(css(".pile-binding .tally")) == ["3 of 5"]

  choose(tab, :repairs)
  expect ticked(tab) == [] and tab.texts(css(".tally")) == ["5", "5", "5"]
  expect not tab.is_visible("Clear filters")

  choose(tab, :deposit)
  tab.click("Clear filters")
  expect ticked(tab) == []
  choose(tab, :eviction)
  expect ticked(tab) == ["Rent owed"]
}
