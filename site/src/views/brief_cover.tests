// The shortlist's line on each point that she needs.
import test_tabs { css, open_tab }
import ../testing/page { add_by_hand, case_against, cover_lines, listed, needs_of }

with test_tabs

test "no case supports her on the sale until the day of Redfern" {
  tab = open_tab(
    "/?issue=eviction&court=fenwick&date=2016-03-20&needs=sale.nonsense.motive.sale.damp"
  )
  tab.click("Suggest cases")
  expect needs_of(tab) == [:motive, :sale] and listed(tab) == "Sable"
  expect cover_lines(tab) == ["Motive: Sable (binding)", "Sale: no case supports her"]
  expect case_against(tab) == ["Fairlie", "1 binding case goes the other way", "Kestrel"]

  tab.type("Date", "2016-03-21")
  expect cover_lines(tab) == ["Motive: Sable (binding)", "Sale: not covered yet"]
  tab.click("Suggest cases")
  expect listed(tab) == "Sable Redfern"
}

test "a point's line names its listed cases in her order, even those that the filters hide" {
  tab = open_tab("/?court=fenwick&needs=damp.notice.withholding")
  add_by_hand(tab, ["Marsh v Tolliver", "Harlow v Brandt Estates", "Adeyemi v Longacre"])
  tab.click("Leaking roof or pipes")
  expect tab.count(css("[data-case=marsh], [data-case=okafor], [data-case=yilmaz]")) == 0
  expect cover_lines(tab) == [
    "Withholding: settled against her by Wexcombe",
    "Notice: not covered yet",
    "Damp: Marsh (persuasive), Adeyemi (binding)",
  ]
  expect tab.texts(css(".is-lost, .is-covered")) == [cover_lines(tab)[0], cover_lines(tab)[2]]

  tab.type("Date", "1988-01-01")
  expect cover_lines(tab) == [
    "Withholding: no case supports her",
    "Notice: no case supports her",
    "Damp: no case supports her",
  ]
}
