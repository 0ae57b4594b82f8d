import test_tabs { css, open_tab }
import ../testing/page { add_by_hand, listed, parties, progress }

with test_tabs

test "she lists three cases, and is told when there's no room for a fourth" {
  tab = open_tab("/")
  expect progress(tab) == "0 of 3 in support" and tab.count(css(".vacancy")) == 3
  add_by_hand(tab, [
    "Marsh v Tolliver",
    "Castellan Rents v Moss",
    "Yilmaz v Ashby",
    "Quayle v Lindqvist",
  ])
  expect tab.is_visible("Your shortlist has its three cases. Remove one to make room.")
  expect listed(tab) == "Marsh Castellan Yilmaz"
  expect progress(tab) == "3 of 3 in support"
  expect tab.texts(css(".worth"))
    == ["Binding on damp", "Binding on withholding", "Persuasive on notice and damp"]
  expect tab.texts(css(".caution"))
    == ["Don’t cite it on spending, where it has fallen.", "It’s against her on spending."]

  tab.click("Remove Marsh v Tolliver")
  tab.click("Shortlist Yilmaz v Ashby")
  expect listed(tab) == "Castellan"
}

test "only a case with a standing point for her can be listed" {
  tab = open_tab("/")
  expect parties(tab, ".case:has(.toggle) h3")
    == "Okafor Castellan Marsh Harlow Adeyemi Yilmaz Quayle"
}
