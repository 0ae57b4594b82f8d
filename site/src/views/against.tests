import test_tabs { css, open_tab }
import ../testing/page { case_against, parties, toggle_needs }

with test_tabs

const note = "Not on a point that she needs"

test "the strongest case against her stays, whatever the filters hide" {
  tab = open_tab("/?favorable=true&facts=children")
  expect tab.count(css("[data-case=greyfriars]")) == 0
  expect tab.texts(css(".against h3")) == ["Greyfriars Trust v Bell"]
  expect tab.texts(css(".against small")) == ["Binding · Supreme Court · 18 June 2009"]
  expect tab.texts(css(".against footer b")) == ["2 binding cases go the other way"]
  expect parties(tab, ".against li") == "Greyfriars Castellan"
}

test "the case against her shows only the point that hurts, and may merely persuade" {
  tab = open_tab("/?date=1990-01-01&court=tansy")
  expect tab.texts(css(".against small")) == ["Persuasive · Northern Appeal · 14 March 1989"]
  expect tab.texts(css(".against .point")) == ["Notice, for the landlord"]
  tab.type("Date", "1988-01-01")
  expect tab.is_visible("No case that stands on this date goes against her.")
  expect tab.is_disabled("Suggest cases")
}

test "a persuasive case on a point that she needs is stronger against her than a binding one" {
  tab = open_tab("/")
  toggle_needs(tab, [:withholding, :notice, :damp])
  counted: List<Text> = ["2 binding cases go the other way", "Greyfriars Castellan"]
  expect case_against(tab) == ["Wexcombe"] + counted
  expect tab.texts(css(".against small")) == ["Persuasive · Southern Appeal · 25 January 2011"]
  toggle_needs(tab, [:withholding, :notice, :damp])
  expect case_against(tab) == ["Greyfriars"] + counted
}

test "the strongest case against her has a note if it's on no point that she needs" {
  tab = open_tab("/?issue=eviction&court=fenwick")
  toggle_needs(tab, [:motive, :protection, :sale])
  tab.click("Suggest cases")
  expect case_against(tab) == ["Kestrel", note, "1 binding case goes the other way", "Kestrel"]
  tab.resize(390, 740)
  expect tab.texts(css(".dock .versus"))
    == ["Strongest against: Kestrel {note} 1 binding case goes the other way"]
}
