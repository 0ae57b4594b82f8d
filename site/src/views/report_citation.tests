// The "Cite as" line of a report, and copying it.
import test_tabs { BrowserTab, css, open_tab, wait }
import ../copier { Copier, RefusingCopier }
import ../testing/page { is_on_screen, open_case, toggle_needs }

with test_tabs

const abara = "Abara v Finch [1990] SC"
const tidewell = "Tidewell v Marchetti [2018] NCA"
const haddad = "Haddad v Pryce [2007] SHT, overruled by Tidewell v Marchetti [2018] NCA"
const is_copied = "The citation is copied."
const is_refused = "This browser wouldn’t copy it. Select the citation instead."

// Copies the open report's citation, which has to be just what's shown.
fn copy_citation(tab: BrowserTab) -> Text {
  tab.set_clipboard("")
  tab.click("Copy citation")
  copied = tab.copied() else panic("the clipboard was set")
  expect tab.texts(css(".citation")) == [copied]
  copied
}

test "she copies a citation, and the report stays open" {
  tab = open_tab("/?issue=deposit")
  open_case(tab, "abara")
  expect tab.texts(css(".cite-as:has(+ .story) :is(h3, p)")) == ["Cite as", abara]
  expect copy_citation(tab) == abara
  expect tab.is_visible(is_copied) and not tab.is_visible(is_refused)
  expect tab.texts(css("dialog h2")) == ["Abara v Finch"]

  tab.click("Close")
  open_case(tab, "juniper")
  expect copy_citation(tab) == "Juniper v Oakes [2016] KHT"
}

test "the button copies the citation of whichever case she has followed links to" {
  tab = open_tab("/?issue=eviction")
  open_case(tab, "haddad")
  expect copy_citation(tab) == haddad
  tab.click(css("dialog .chain button", text: "Tidewell v Marchetti"))
  expect copy_citation(tab) == tidewell
  tab.click("Back to Haddad v Pryce")
  expect copy_citation(tab) == haddad
}

test "a doubt adds nothing to a citation" {
  tab = open_tab("/?court=fenwick")
  open_case(tab, "wexcombe")
  expect copy_citation(tab) == "Wexcombe v Tran [2011] SCA"
}

test "a citation is the same from another issue and court, with a mark and a filter" {
  tab = open_tab("/")
  open_case(tab, "okafor")
  expect copy_citation(tab) == "Okafor v Meridian Homes [2014] SC"
  tab.click("Close")

  tab.type("Issue", "eviction after a complaint")
  tab.type("Court", "Tansy Vale Housing Tribunal")
  toggle_needs(tab, [:protection])
  tab.click("Only wins for tenants")
  open_case(tab, "okafor")
  expect copy_citation(tab) == "Okafor v Meridian Homes [2014] SC"
}

test "a case that was overruled on one issue says so from the other too" {
  tab = open_tab(each("/", "/?issue=deposit&court=fenwick&needs=wear&favorable=true"))
  open_case(tab, "pike")
  expect copy_citation(tab)
    == "Pike v Corvane Lettings [1992] SCA, overruled on damp by Adeyemi v Longacre [2020] SCA"
}

test "a citation leaves out an overruling that came after the chosen day" {
  tab = open_tab("/?issue=eviction&date=2018-10-14")
  open_case(tab, "haddad")
  expect copy_citation(tab) == "Haddad v Pryce [2007] SHT"
}

test "what's copied stays as it's shown under an open report, and keeps up once Replay goes on" {
  tab = open_tab("/?issue=eviction&date=2007-05-29")
  tab.click("Play")
  open_case(tab, "haddad")
  expect copy_citation(tab) == "Haddad v Pryce [2007] SHT"
  wait(1m)
  expect copy_citation(tab) == "Haddad v Pryce [2007] SHT"

  for label in ["Close", "Play"] { tab.click(label) }
  wait(1m)
  open_case(tab, "haddad")
  expect copy_citation(tab) == haddad
}

test "a case has no citation until the day that it's decided" {
  tab = open_tab("/?court=kilnhurst")
  tab.click("Shortlist Yilmaz v Ashby")
  tab.type("Date", "2024-10-02")
  tab.click(css(".pick h3 button"))
  expect tab.is_visible("It hadn’t been decided on 2 October 2024.")
  expect not tab.is_visible("Cite as") and not tab.is_visible("Copy citation")
  tab.click("Close")

  tab.type("Date", "2024-10-03")
  tab.click(css(".pick h3 button"))
  expect tab.is_visible("Cite as") and copy_citation(tab) == "Yilmaz v Ashby [2024] KHT"
}

test "a browser that won't copy leaves the citation to select" with Copier = RefusingCopier {} {
  tab = open_tab("/?issue=deposit")
  open_case(tab, "abara")
  tab.click("Copy citation")
  expect tab.is_visible(is_refused) and not tab.is_visible(is_copied)
  expect tab.texts(css(".citation")) == [abara] and tab.copied() is none
}

// Fairlie's is the longest.
test "a phone shows the whole citation and the button" {
  tab = open_tab("/?issue=eviction")
  tab.resize(360, 640)
  open_case(tab, each("haddad", "fairlie"))
  wait(1s)
  for selector in [".citation", ".cite-as button"] { expect is_on_screen(tab, selector, 360, 640) }

  for selector in ["html", "dialog", ".citation"] {
    expect not tab.overflows_horizontally(css(selector))
  }
}
