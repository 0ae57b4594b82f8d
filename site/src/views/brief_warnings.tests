// The warnings under a listed case.
import test_tabs { css, open_tab }
import ../law/topics { Issue }
import ../testing/page { listed, memo, picks, progress }

with test_tabs

fn goes_against(title: Str, point: Str) -> Text {
  "{title} goes the other way on {point}, but doesn’t bind her court."
}

test "Kaur's warnings go by her court, and not by her needs or her filters" {
  tab = open_tab("/?issue=deposit")
  tab.click("Shortlist Kaur v Brightwater")
  crane = "Crane binds her court the other way on cleaning."
  doubt = "Doubted on cleaning by Crane Wharf v Ellery, but not overruled."
  expect picks(tab) == ["Kaur v Brightwater", "Her court can’t follow it", crane, doubt]
  tab.click("Write memo")
  expect tab.has_text(css("pre"), crane)
  tab.click("Close")

  // Neither case against it binds the Supreme Court, and the later one comes first.
  tab.type("Court", "Supreme Court")
  expect tab.texts(css(".worth")) == ["Persuasive on cleaning"]
  warnings = [
    goes_against("Crane Wharf v Ellery [2023] NCA", "cleaning"),
    goes_against("Thackeray Lets v Osei [1993] NCA", "cleaning"),
    doubt,
  ]
  expect tab.texts(css(".caution")) == warnings

  tab.click("She needs this: wear")
  tab.click("Only wins for tenants")
  expect tab.texts(css(".caution")) == warnings and memo(tab).contains(warnings.join("\n"))

  // A ticked fact changes the order of the piles, but not of the warnings.
  for fact in Issue.deposit.facts() {
    tab.click(fact.title)
    expect tab.texts(css(".caution")) == warnings
    tab.click(fact.title)
  }

  tab.type("Court", "Fenwick Housing Tribunal")
  expect tab.texts(css(".caution")) == [doubt]
}

test "Haddad still supports her on arrears, and she's warned of Kestrel from its own date" {
  tab = open_tab("/?issue=eviction&date=2015-01-01")
  tab.click("Suggest cases")
  kestrel =
    "Kestrel Homes v Doyle [2010] SCA goes the other way on arrears, but doesn’t bind her court."
  expect listed(tab) == "Okafor Haddad" and progress(tab) == "2 of 3 in support"
  expect picks(tab)[2..] == ["Haddad v Pryce", "Persuasive on arrears", kestrel]
  expect memo(tab).contains("”\n{kestrel}\n\nAGAINST THE TENANT")
  expect tab.texts(css(".against footer b")) == ["1 binding case goes the other way"]

  tab.type("Date", "2010-11-09")
  expect tab.texts(css(".caution")) == [kestrel] and memo(tab).contains(kestrel)
  tab.type("Date", "2010-11-08")
  expect tab.texts(css(".caution")) == [] and not memo(tab).contains("Kestrel")
}

test "Marsh has the higher court against it first, until both cases fall" {
  tab = open_tab("/?court=supreme&date=2020-01-01")
  tab.click("Shortlist Marsh v Tolliver")
  fallen = "Don’t cite it on spending, where it has fallen."
  expect tab.texts(css(".caution")) == [
    goes_against("Pike v Corvane Lettings [1992] SCA", "damp"),
    goes_against("Sandoval v Hythe [2007] THT", "damp"),
    fallen,
  ]

  tab.type("Date", "2020-02-11")
  expect tab.texts(css(".caution")) == [fallen]
}
