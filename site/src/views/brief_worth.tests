// What each listed case is said to be worth, and which of them count as support.
import test_tabs { css, open_tab }
import ../testing/page {
  add_by_hand, case_against, cover_lines, listed, memo, parties, picks, progress, save_shortlist,
  toggle_needs,
}

with test_tabs

const not_needed = "Not on a point that she needs"

test "a case that her court can't follow isn't suggested, but she may list it for another court" {
  tab = open_tab("/?issue=deposit&facts=cleaning_clause")
  tab.click("Suggest cases")
  crane = "Crane binds her court the other way on cleaning."
  expect picks(tab) == ["Ferris v Nakamura", "Persuasive on inventory", crane]
  expect progress(tab) == "1 of 3 in support" and tab.is_disabled("Suggest cases")
  expect tab.texts(css(".shortfall")) == ["Clear your filters to find more cases."]

  tab.click("Shortlist Kaur v Brightwater")
  expect listed(tab) == "Ferris Kaur" and progress(tab) == "1 of 3 in support"
  expect tab.texts(css(".worth")) == ["Persuasive on inventory", "Her court can’t follow it"]
  expect parties(tab, ".gives-blocked h3") == "Kaur"

  tab.type("Court", "Fenwick Housing Tribunal")
  expect progress(tab) == "2 of 3 in support"
  expect picks(tab) == [
    "Ferris v Nakamura",
    "Persuasive on inventory and cleaning",
    "Kaur v Brightwater",
    "Binding on cleaning",
    "Doubted on cleaning by Crane Wharf v Ellery, but not overruled.",
  ]
}

test "Harlow stops counting in Fenwick on the day of Wexcombe, and stays listed" {
  tab = open_tab("/?court=fenwick&date=2011-01-24&facts=no_heating")
  tab.click("Suggest cases")
  (harlow, notice) = ("Harlow v Brandt Estates", "It’s against her on notice.")
  expect picks(tab) == [harlow, "Persuasive on withholding", notice]
  expect progress(tab) == "1 of 3 in support"

  tab.type("Date", "2011-01-25")
  wexcombe = "Wexcombe binds her court the other way on withholding."
  doubt = "Doubted on withholding by Wexcombe v Tran, but not overruled."
  expect picks(tab) == [harlow, "Her court can’t follow it", wexcombe, doubt, notice]
  expect progress(tab) == "0 of 3 in support"
  tab.resize(390, 740)
  expect tab.texts(css(".dock .for")) == ["Shortlist 0 of 3 in support"]

  tab.type("Court", "Saltmarket Housing Tribunal")
  expect picks(tab) == [harlow, "Binding on withholding", doubt, notice]
  expect progress(tab) == "1 of 3 in support"
}

test "an open point gives support, even where other courts differ" {
  tab = open_tab("/?court=supreme&issue=deposit&facts=cleaning_clause")
  tab.click("Suggest cases")
  expect tab.texts(css(".answers .answer")).last() == "Open Other courts differ"
  expect listed(tab) == "Kaur Ferris" and progress(tab) == "2 of 3 in support"
}

test "a listed case is judged again when the date or the court changes" {
  tab = open_tab("/?date=2008-01-01")
  tab.click("Shortlist Novak v Stroud Property")
  tab.click("Shortlist Harlow v Brandt Estates")
  expect tab.texts(css(".worth")) == ["Persuasive on spending", "Binding on withholding"]
  tab.type("Date", "2009-06-18")
  expect tab.texts(css(".worth")) == ["No longer supports her", "Binding on withholding"]
  expect progress(tab) == "1 of 3 in support"
  tab.type("Date", "2000-01-01")
  tab.type("Court", "Fenwick Housing Tribunal")
  expect tab.texts(css(".worth")) == ["Not yet decided on this date", "Persuasive on withholding"]
}

test "only a needed point gives support, and a case that has none says so" {
  tab = open_tab("/?issue=deposit")
  toggle_needs(tab, [:cleaning])
  add_by_hand(tab, ["Ferris v Nakamura", "Abara v Finch"])
  crane = "Crane binds her court the other way on cleaning."
  expect picks(tab)
    == ["Ferris v Nakamura", "Her court can’t follow it", crane, "Abara v Finch", not_needed]
  expect progress(tab) == "0 of 3 in support" and tab.is_disabled("Suggest cases")
  expect tab.texts(css(".shortfall")) == ["No more cases support her in this court on this date."]
  expect cover_lines(tab) == ["Cleaning: settled against her by Crane"]
  expect case_against(tab)
    == ["Crane", "3 binding cases go the other way", "Thackeray Holloway Crane"]

  toggle_needs(tab, [:inventory])
  expect picks(tab)
    == ["Ferris v Nakamura", "Persuasive on inventory", crane, "Abara v Finch", not_needed]
  tab.click("Suggest cases")
  expect listed(tab) == "Ferris Abara Varga" and progress(tab) == "2 of 3 in support"
  tab.resize(390, 740)
  expect tab.texts(css(".dock .for")) == ["Shortlist 2 of 3 in support"]
}

test "a saved case that the reports don't have can be removed" {
  tab = open_tab("/")
  save_shortlist(tab, :repairs, ["gone"])
  expect tab.texts(css(".worth")) == ["Not in these reports"]
  tab.click("Remove Unknown case")
  expect listed(tab) == ""
}

test "a saved case from another issue says so on any date, and can be removed" {
  tab = open_tab(each("/", "/?date=1990-01-01"))
  save_shortlist(tab, :repairs, ["abara"])
  expect picks(tab) == ["Abara v Finch", "Not on this issue"]
  expect progress(tab) == "0 of 3 in support"
  expect memo(tab).contains("1. Abara v Finch\nNot on this issue.\n")
  tab.click("Remove Abara v Finch")
  expect listed(tab) == ""
}

test "a case on this issue is still undecided on the day before its decision" {
  tab = open_tab("/")
  tab.click("Shortlist Yilmaz v Ashby")
  tab.type("Date", "2024-10-02")
  expect picks(tab) == ["Yilmaz v Ashby", "Not yet decided on this date"]
}

test "a case that's unknown, on another issue or still to come fills a place, and says which it is" {
  tab = open_tab("/?date=2024-10-02")
  save_shortlist(tab, :repairs, ["gone", "abara", "yilmaz"])
  expect progress(tab) == "0 of 3 in support" and not tab.is_visible("Suggest cases")
  expect tab.texts(css(".worth"))
    == ["Not in these reports", "Not on this issue", "Not yet decided on this date"]
  expect memo(tab).cut_text("SHORTLIST\n\n").1?.cut_text("\n\nAGAINST").0 == """
    1. Unknown case
    Not in these reports.

    2. Abara v Finch
    Not on this issue.

    3. Yilmaz v Ashby
    Not yet decided on this date.
    """
}
