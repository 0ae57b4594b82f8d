import test_tabs { css, open_tab }
import ../testing/page { cover_lines, listed, memo }

with test_tabs

test "a case can be dragged to another place" {
  tab = open_tab("/")
  tab.click("Suggest cases")
  tab.drag(
    css(".worth", text: "Binding on notice"),
    css(".caution", text: "Don’t cite it on notice, where it has fallen."),
  )
  expect listed(tab) == "Marsh Harlow Okafor"
}

test "a dragged order outlasts a reload, and is the order of a point's line and of the memo" {
  tab = open_tab("/")
  tab.click("She needs this: withholding")
  tab.click("Shortlist Harlow v Brandt Estates")
  tab.click("Shortlist Castellan Rents v Moss")
  tab.drag(
    css(".caution", text: "Don’t cite it on notice, where it has fallen."),
    css(".caution", text: "It’s against her on spending."),
  )
  tab.reload()
  line = "Withholding: Castellan (binding), Harlow (binding)"
  expect cover_lines(tab) == [line]
  expect memo(tab)
      .lines()
      .filter(it => ["Withholding:", "1. ", "2. "].any(start => it.starts_with(start)))
    == [line, "1. Castellan Rents v Moss [2017] NCA", "2. Harlow v Brandt Estates [1989] NCA"]
}
