// What Suggest adds, and what she's told when it can't fill a place.
import test_tabs { BrowserTab, css, open_tab }
import ../testing/page { add_by_hand, cover_lines, listed, memo, picks, progress, toggle_needs }

with test_tabs

const clear_filters = "Clear your filters to find more cases."
const no_more = "No more cases support her in this court on this date."

test "Suggest passes over Harlow in Fenwick, and fills the list without it" {
  tab = open_tab("/?court=fenwick&facts=mold.children")
  tab.click("Suggest cases")
  expect tab.count(css("[data-case=harlow]")) == 1
  expect listed(tab) == "Adeyemi Marsh Yilmaz" and progress(tab) == "3 of 3 in support"
  expect tab.count(css(".shortfall")) == 0
}

fn empty_list(tab: BrowserTab) {
  for name in tab.texts(css(".pick h3")) { tab.click("Remove {name}") }
}

test "Suggest covers the sale in Fenwick, in place of a second case on motive" {
  tab = open_tab("/?issue=eviction&court=fenwick")
  tab.click("Suggest cases")
  expect listed(tab) == "Nwosu Okafor Sable" and cover_lines(tab) == []

  toggle_needs(tab, [:motive, :protection, :sale])
  expect progress(tab) == "3 of 3 in support"
  expect cover_lines(tab) == [
    "Motive: Nwosu (binding), Sable (binding)",
    "Protection: Okafor (binding)",
    "Sale: not covered yet",
  ]

  empty_list(tab)
  tab.click("Suggest cases")
  expect listed(tab) == "Nwosu Okafor Eastlake"
    and cover_lines(tab)[2] == "Sale: Eastlake (persuasive)"
}

test "a persuasive case that covers two points beats a binding one that covers one" {
  tab = open_tab("/")
  toggle_needs(tab, [:withholding, :notice, :damp])
  add_by_hand(tab, ["Harlow v Brandt Estates", "Castellan Rents v Moss"])
  tab.click("Suggest cases")
  expect listed(tab) == "Harlow Castellan Yilmaz"
  expect cover_lines(tab) == [
    "Withholding: Harlow (binding), Castellan (binding)",
    "Notice: Yilmaz (persuasive)",
    "Damp: Yilmaz (persuasive)",
  ]
}

test "once every point is covered, Suggest covers more of them with binding cases" {
  tab = open_tab("/?issue=deposit&court=fenwick")
  toggle_needs(tab, [:wear, :cleaning])
  add_by_hand(tab, ["Pike v Corvane Lettings", "Ferris v Nakamura"])
  tab.click("Suggest cases")
  expect listed(tab) == "Pike Ferris Kaur"
  expect cover_lines(tab)
    == ["Wear: Pike (binding)", "Cleaning: Ferris (persuasive), Kaur (binding)"]
  expect tab.texts(css(".worth"))[1] == "Persuasive on cleaning"
}

test "she's told when no more cases support her, even if her filters hide others" {
  tab = open_tab("/?court=fenwick&date=2017-03-06")
  expect tab.count(css(".shortfall")) == 0
  tab.click("Suggest cases")
  said: List<Text> = ["Okafor v Meridian Homes", "Binding on notice"]
  expect picks(tab) == said and tab.texts(css(".shortfall")) == [no_more]
  wexcombe = "“A tenant must go on paying, and sue for the repair separately.”"
  expect memo(tab).ends_with(wexcombe)

  tab.type("Date", "2017-03-07")
  expect picks(tab) == said and tab.texts(css(".shortfall")) == [no_more]
  doubt = "Doubted on withholding by Castellan Rents v Moss, but not overruled."
  expect memo(tab).ends_with("{wexcombe}\n{doubt}")

  hidden = css("[data-case=castellan], [data-case=marsh], [data-case=quayle]")
  expect tab.count(hidden) == 3
  tab.click("No heating")
  expect tab.count(hidden) == 0 and tab.texts(css(".shortfall")) == [no_more]
}

test "a hidden case that she has listed already is no reason to clear her filters" {
  tab = open_tab("/?court=fenwick&date=2017-03-06")
  tab.click("Suggest cases")
  tab.click("Damp or mold")
  expect tab.texts(css(".shortfall")) == [no_more]
  tab.click("Remove Okafor v Meridian Homes")
  expect tab.texts(css(".shortfall")) == [clear_filters]
}
