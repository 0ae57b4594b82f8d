import test_tabs { BrowserTab, css, open_tab, wait }
import ../testing/page { pile }

with test_tabs

fn ties(tab: BrowserTab, tie: Str, ends: [Str]) -> Bool {
  tab.count(css(".tie-{tie}")) == ends.size
    and ends.all(pair => tab.count(css(".tie-{tie}[data-ends='{pair}']")) == 1)
}

test "the map draws the citations that had been made by the day" {
  tab = open_tab("/?date=2009-06-17")
  expect tab.count(css(".node")) == 8 and tab.count(css(".to-come")) == 7
  expect ties(tab, "relies", [
    "dunmore>harlow", "quayle>harlow", "sandoval>pike", "ibsen>marsh", "novak>ibsen",
  ])
  expect ties(tab, "overrules", []) and ties(tab, "relies_on_fallen", [])

  tab.type("Date", "2009-06-18")
  expect tab.count(css(".node")) == 9 and tab.count(css(".to-come")) == 6
  expect ties(tab, "relies", ["dunmore>harlow", "quayle>harlow", "sandoval>pike"])
  expect ties(tab, "overrules", ["greyfriars>marsh"])
  expect ties(tab, "relies_on_fallen", ["ibsen>marsh", "novak>ibsen"])
}

test "a case has a symbol for each of its points" {
  tab = open_tab("/")
  expect tab.name_of(css("[data-node=marsh]")) == "Marsh v Tolliver (1996), binding in part"
  expect tab.count(css("[data-node=marsh] .for-tenant.is-binding")) == 1
  expect tab.count(css("[data-node=marsh] .is-undermined")) == 1
  expect tab.count(css("[data-node=wexcombe] .for-landlord.is-persuasive")) == 1
}

test "a case is placed by its date and its court, and its thread runs to the case that it cites" {
  tab = open_tab("/?date=2007-01-01")
  plot = tab.bounding_box(css(".plot"))

  // Novak was decided 47.27% of the way through the reports, and Ibsen 36.35%.
  novak = tab.bounding_box(css("[data-node=novak]"))
  lane = tab.bounding_box("Argue in the Fenwick Housing Tribunal")
  expect (novak.x + novak.width / 2.0 - plot.x - plot.width * 0.4727).abs() < 1.0
  expect (novak.y + novak.height / 2.0 - lane.y - lane.height / 2.0).abs() < 2.0
  expect tab.attribute(css("[data-ends='novak>ibsen']"), "d")
    == "M36.35,4.50 C41.81,4.50 41.81,5.50 47.27,5.50"
  expect (tab.bounding_box(css(".future")).x - plot.x - plot.width / 2.0).abs() < 2.0
}

test "choosing a lane changes the court, and shades the courts that bind it" {
  tab = open_tab("/")
  tab.click("Argue in the Tansy Vale Housing Tribunal")
  expect tab.value("Court") == "tansy"
  expect tab.texts(css(".lane.binds .long")) == ["Supreme Court", "Southern Appeal"]
  expect pile(tab, "binding") == "Okafor Greyfriars Adeyemi Wexcombe"
}

test "a filter fades a case on the map, and doesn't remove it" {
  tab = open_tab("/?favorable=true")
  expect tab.count(css(".node")) == 15
  expect tab.texts(css(".is-faded .name")).sorted()
    == ["Dunmore", "Greyfriars", "Lowell", "Pike", "Sandoval", "Wexcombe"]
}

test "a chain that leaves the issue brings its case onto the map" {
  tab = open_tab("/?issue=eviction")
  expect tab.count(css(".guest")) == 1
  expect tab.texts(css(".legend li:has(.key-guest)")) == ["From another issue"]
  tab.hover("Harlow v Brandt Estates (1989), from another issue")
  expect tab.count(css(".is-lit")) == 2
  tab.click(css("[data-node=harlow]"))
  expect tab.texts(css("dialog h2")) == ["Harlow v Brandt Estates"]
}

test "no two names on the map touch on a phone" {
  set_time_limit(2m)
  tab = open_tab("/?issue={each(Issue.all).name}")
  tab.resize(each(360, 390), 740)
  wait(1s)
  names = tab.texts(css(".name")).map(name => (name, tab.bounding_box(css(".name", text: name))))
  for (name, box) in names {
    touched = names.filter(
      ((_, next)) => (next.y - box.y).abs() < box.height
        and box.x < next.x < box.x + box.width + 4.0
    )
    expect touched.map(((next, _)) => "{name} {next}") == []
  }
}

test "every thread keeps within the lanes" {
  set_time_limit(2m)
  issue = each(Issue.all)
  tab = open_tab("/?issue={issue.name}")
  plot = tab.bounding_box(css(".plot"))
  expect tab.count(css(".threads path")) > 0
  for place in 1..=tab.count(css(".threads path")) {
    thread = tab.bounding_box(css(".threads path:nth-of-type({place})"))
    expect plot.y < thread.y and thread.y + thread.height < plot.y + plot.height
  }
}
