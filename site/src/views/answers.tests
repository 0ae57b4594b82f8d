import test_tabs { css, open_tab }
import ../testing/page { cover_lines, listed, needs_of, progress, toggle_needs }

with test_tabs

fn answers_at(address: Str) -> List<Text> { open_tab(address).texts(css(".answers .answer")) }

test "each point is answered by the highest and latest case that binds, whatever the filters" {
  expected: List<Text> = ["Yes Castellan", "Yes Okafor", "Yes Marsh", "No Greyfriars"]
  expect answers_at("/") == expected
  expect answers_at("/?favorable=true&facts=no_heating") == expected
  expect answers_at("/?court=fenwick")
    == ["No Wexcombe", "Yes Okafor", "Yes Adeyemi", "No Greyfriars"]
}

test "a point that no case settles is open" {
  expect answers_at("/?court=supreme&date=2000-01-01") == [
    "Open, leans yes Harlow",
    "Open, leans no Harlow",
    "Open Other courts differ",
    "Open, leans yes Marsh",
  ]
  expect answers_at("/?date=1988-01-01") == List.filled(4, "Open No ruling stands")
}

test "an answer has the color of the side that it favors" {
  tab = open_tab("/")
  expect tab.texts(css(".answers .for-tenant b")) == ["Yes", "Yes", "Yes"]
  expect tab.texts(css(".answers .for-landlord dt"))
    == ["May she spend the rent that she holds back?"]
}

test "each answer can be marked and unmarked, and the marks are in the address" {
  tab = open_tab("/")
  expect tab.texts(css(".need")) == List.filled(4, "She needs this") and needs_of(tab) == []
  toggle_needs(tab, [:damp, :notice])
  expect needs_of(tab) == [:notice, :damp] and tab.address() == "/?needs=notice.damp"
  toggle_needs(tab, [:notice])
  expect needs_of(tab) == [:damp] and tab.address() == "/?needs=damp"
  toggle_needs(tab, [:damp])
  expect needs_of(tab) == [] and tab.address() == "/"
}

test "marking one issue's point leaves another's marks, and so does clearing the filters" {
  tab = open_tab("/?needs=sale.nonsense.damp.damp&favorable=true")
  expect needs_of(tab) == [:damp]
  toggle_needs(tab, [:damp, :notice])
  tab.click("Clear filters")
  expect needs_of(tab) == [:notice] and not tab.is_visible("Clear filters")
  tab.type("Issue", "eviction after a complaint")
  expect needs_of(tab) == [:sale]
}

test "her needs outlast clearing the filters, switching issues and a reload" {
  tab = open_tab("/?issue=eviction")
  tab.click("Landlord says it’s for sale")
  toggle_needs(tab, [:protection, :sale])
  tab.click("Suggest cases")
  expect listed(tab) == "Eastlake Redfern" and progress(tab) == "2 of 3 in support"
  expect cover_lines(tab)[0] == "Protection: not covered yet"
  expect tab.texts(css(".shortfall")) == ["Clear your filters to find more cases."]

  tab.click("Clear filters")
  tab.click("Suggest cases")
  expect needs_of(tab) == [:protection, :sale] and listed(tab) == "Eastlake Redfern Okafor"

  tab.type("Issue", "rent withheld over disrepair")
  expect needs_of(tab) == [] and cover_lines(tab) == []
  toggle_needs(tab, [:damp])
  tab.type("Issue", "eviction after a complaint")
  expect needs_of(tab) == [:protection, :sale]
  tab.reload()
  expect needs_of(tab) == [:protection, :sale]
  tab.type("Issue", "rent withheld over disrepair")
  expect needs_of(tab) == [:damp]
}
