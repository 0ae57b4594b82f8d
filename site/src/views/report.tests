import test_tabs { css, open_tab }
import ../testing/page { open_case }

with test_tabs

test "a report shows each point's history as far as the chosen day" {
  tab = open_tab("/?date=2012-01-01")
  open_case(tab, "harlow")
  expect tab.texts(css(".reach"))
    == ["Where it still stands, it binds the Saltmarket Housing Tribunal."]
  expect tab.texts(css("[data-point=withholding] .later p"))
    == ["Followed by Quayle v Lindqvist [2003] SHT", "Doubted by Wexcombe v Tran [2011] SCA"]
  expect tab.texts(css("[data-point=notice] .later p"))
    == ["Followed by Ashgrove v Lim [1995] NCA", "Followed by Dunmore Holdings v Reyes [1999] KHT"]
  expect tab.count(css("dialog .symbol.is-binding")) == 2
  expect tab.texts(css(".grounds")) == ["Its own reasoning", "Its own reasoning"]
}

test "a case that's undermined on this issue shows the point that stands on another" {
  tab = open_tab("/")
  open_case(tab, "pike")
  expect tab.count(css("[data-point=damp] s")) == 1 and tab.count(css("[data-point=wear] s")) == 0
  expect tab.texts(css("[data-point=wear] .later p")) == ["Never, up to 31 December 2026"]
  expect tab.texts(css(".reach"))
    == ["It can only persuade the Saltmarket Housing Tribunal, which is in another line of appeal."]
}

test "a report says which of a point's grounds have fallen" {
  tab = open_tab("/?issue=deposit")
  open_case(tab, "brightwater")
  expect tab.texts(css(".grounds p"))
    == ["Abara v Finch on wear", "Delacroix v Hume on penalty, which has fallen"]
}

test "she follows a chain from case to case, and comes back" {
  tab = open_tab("/")
  open_case(tab, "novak")
  expect tab.texts(css(".reach"))
    == ["Nothing in it still stands, so it neither binds nor persuades."]
  tab.click(css("dialog .chain button", text: "Marsh v Tolliver"))
  expect tab.texts(css("dialog h2")) == ["Marsh v Tolliver"]
  tab.click(css("dialog .toggle"))
  tab.click("Back to Novak v Stroud Property")
  expect tab.texts(css("dialog h2")) == ["Novak v Stroud Property"]
  tab.press("escape")
  expect tab.count(css("dialog")) == 0 and tab.texts(css(".pick h3")) == ["Marsh v Tolliver"]

  tab.type("Date", "1990-01-01")
  tab.click(css(".pick h3 button"))
  expect tab.texts(css(".reach")) == ["It hadn’t been decided on 1 January 1990."]
  expect tab.count(css(".history")) == 0 and tab.count(css("dialog nav button")) == 1
}

test "she goes back one case at a time, and closing the report forgets the way that she came" {
  tab = open_tab("/")
  back = css("dialog nav button:not(.close)")
  open_case(tab, "novak")
  tab.click(css("dialog .chain button", text: "Marsh v Tolliver"))
  tab.click(css("dialog .chain button", text: "Greyfriars Trust v Bell"))
  expect tab.texts(back) == ["Back to Marsh v Tolliver"]
  tab.click(back)
  expect tab.texts(back) == ["Back to Novak v Stroud Property"]

  tab.click("Close")
  open_case(tab, "marsh")
  expect tab.texts(css("dialog h2")) == ["Marsh v Tolliver"] and tab.texts(back) == []
}

test "a report says why a case can only persuade" {
  (address, id, reason) = each(
    ("/", "quayle", "It can only persuade, since a tribunal binds no court, not even itself."),
    (
      "/?court=supreme",
      "harlow",
      "It can only persuade the Supreme Court, which is a higher court.",
    ),
  )
  tab = open_tab(address)
  open_case(tab, id)
  expect tab.texts(css(".reach")) == [reason]
}

test "a card says who has doubted a point, from the day that they did" {
  tab = open_tab("/?date=2011-01-24")
  expect tab.texts(css(".doubt")) == []
  tab.type("Date", "2011-01-25")
  expect tab.texts(css("[data-case=harlow] .doubt"))
    == ["Doubted by Wexcombe v Tran, but not overruled."]
}

test "a report has its rulings from the day of the decision, drawn by their force in her court" {
  tab = open_tab("/?date=1989-03-14&court=fenwick")
  open_case(tab, "harlow")
  expect tab.count(css(".history")) == 2
  expect tab.count(css("dialog .symbol.is-persuasive")) == 2
}
