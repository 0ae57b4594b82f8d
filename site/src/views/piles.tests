import test_tabs { css, open_tab }
import ../testing/page { parties, pile }

with test_tabs

test "the first screen sorts the repairs cases for Saltmarket, with the strongest first" {
  tab = open_tab("/")
  expect pile(tab, "binding") == "Okafor Greyfriars Castellan Marsh Harlow"
  expect pile(tab, "persuasive") == "Adeyemi Wexcombe Yilmaz Lowell Quayle"
  expect pile(tab, "undermined") == "Ibsen Pike Sandoval Novak Dunmore"
}

test "a southern tribunal is bound by southern cases" {
  tab = open_tab("/")
  tab.type("Court", "Fenwick Housing Tribunal")
  expect pile(tab, "binding") == "Okafor Greyfriars Adeyemi Wexcombe"
  expect pile(tab, "persuasive") == "Castellan Marsh Harlow Yilmaz Lowell Quayle"
}

test "a case that has fallen on repairs still stands on deposits" {
  tab = open_tab("/")
  tab.type("Issue", "a deposit that was kept")
  expect pile(tab, "binding") == "Holloway Varga Abara Crane Thackeray"
  expect pile(tab, "persuasive") == "Kaur Delacroix Pike Ferris Juniper"
  expect pile(tab, "undermined") == "Whitlock Mbeki Garrick Rook"
}

test "before the first case, each pile says that it's empty" {
  tab = open_tab("/?date=1900-01-01")
  expect tab.texts(css(".nothing")) == List.filled(3, "None on this date.")
}

test "each pile says what it means, and a card gives its court, its date and a symbol for each point" {
  tab = open_tab("/")
  expect tab.texts(css(".pile > header small")) == [
    "Saltmarket must follow these",
    "Saltmarket isn’t bound by these",
    "Nothing left standing on this issue",
  ]
  expect tab.texts(css("[data-case=harlow] small")) == ["Northern Appeal · 14 March 1989"]
  expect tab.count(css("[data-case=harlow] .for-tenant.is-binding")) == 1
  expect tab.count(css("[data-case=harlow] .for-landlord.is-undermined")) == 1
}

test "an overruling strikes out one point of a case, from its own date" {
  tab = open_tab("/")
  tab.type("Date", "2009-06-17")
  expect pile(tab, "undermined") == "" and tab.count(css("s")) == 0
  tab.type("Date", "2009-06-18")
  expect pile(tab, "undermined") == "Ibsen Novak"
  expect tab.texts(css(".pile-binding [data-case=marsh] .point"))
    == ["Damp, for the tenant", "Spending, for the tenant"]
  expect tab.texts(css("[data-case=marsh] s"))
    == ["Rent that is rightly withheld is the tenant’s own money, to spend as needed."]
  expect tab.texts(css("[data-case=marsh] .chain li"))
    == ["Overruled on spending by Greyfriars Trust v Bell on 18 June 2009."]
  expect tab.count(css("[data-case=marsh] .flag")) == 0
}

test "a case that relies only on an overruled point is flagged with its chain, across issues too" {
  tab = open_tab("/?issue=eviction")
  expect tab.texts(css("[data-case=belmont] .flag")) == ["Rests only on overruled law"]
  expect tab.texts(css("[data-case=belmont] .chain li")) == [
    "Relied on Ashgrove v Lim (1995),",
    "which relied on Harlow v Brandt Estates (1989),",
    "which was overruled on notice by Okafor v Meridian Homes on 30 September 2014.",
  ]
}

test "a case with two fallen grounds shows both chains" {
  tab = open_tab("/?issue=deposit")
  overruled = "which was overruled on penalty by Holloway Estates v Dacosta on 9 May 2018."
  expect tab.texts(css("[data-case=whitlock] .chain li")) == [
    "Relied on Delacroix v Hume (1997),",
    overruled,
    "Relied on Rook v Pemberton (2000),",
    "which relied on Delacroix v Hume (1997),",
    overruled,
  ]
}

test "a case shows both chains when they only part below its one ground" {
  tab = open_tab("/?issue=deposit")
  expect parties(tab, "[data-case=mbeki] .chain button")
    == "Whitlock Delacroix Holloway Whitlock Rook Delacroix Holloway"
}
