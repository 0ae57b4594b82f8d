import test_tabs { css, open_tab, wait }
import ../testing/page { open_case, pile }

with test_tabs

test "she steps between decisions, and is told what each one did" {
  tab = open_tab("/?issue=deposit&date=2017-01-01")
  tab.click("Later decision")
  expect tab.value("Date") == "2018-05-09"
  expect tab.texts(css(".news")) == [
    "9 May 2018: Holloway rules for the landlord on penalty. It overrules Delacroix on penalty. "
      + "Rook, Whitlock and Mbeki lose their footing.",
  ]
  tab.click("Earlier decision")
  expect tab.texts(css(".news")) == ["12 January 2016: Juniper rules for the tenant on wear."]
  tab.click("Skip to latest")
  expect tab.value("Date") == "2026-12-31" and tab.is_disabled("Later decision")
  expect tab.texts(css(".news"))
    == ["26 June 2023: Crane rules for the landlord on penalty and cleaning."]
}

test "the slider stops at the end of a month, and follows a typed date" {
  tab = open_tab("/")
  tab.type("Move through time", "269")
  expect tab.value("Date") == "2009-06-30" and pile(tab, "undermined") == "Ibsen Novak"
  tab.type("Date", "1988-02-10")
  expect tab.value("Move through time") == "13" and tab.is_disabled("Earlier decision")
  expect tab.texts(css(".news")) == ["No court has ruled on this issue yet."]
}

test "a date far beyond the reports shows the last of them, and says so" {
  tab = open_tab("/?date=9999-12-31")
  expect tab.value("Move through time") == "479"
  expect tab.has_text(css(".news"), "The reports end on 31 December 2026.")
  expect tab.texts(css(".tally")) == ["5", "5", "5"]
}

test "a replay goes through every decision, and ends where the reports do" {
  tab = open_tab("/")
  tab.click("Replay")
  expect tab.value("Date") == "1989-03-14"
  wait(2300ms)
  expect tab.value("Date") == "1992-10-06"
  tab.click("Pause")
  wait(10s)
  expect tab.value("Date") == "1992-10-06"
  tab.click("Play")
  wait(1m)
  expect tab.value("Date") == "2026-12-31" and tab.is_visible("Replay")
}

test "setting the date in any way stops a replay" {
  for (field, entry) in [("Date", "2009-06-30"), ("Move through time", "269")] {
    tab = open_tab("/")
    tab.click("Replay")
    tab.type(field, entry)
    wait(10s)
    expect tab.value("Date") == "2009-06-30" and tab.is_visible("Play")
  }
}

test "a replay carries on with the new issue's decisions when the issue changes" {
  tab = open_tab("/")
  tab.click("Replay")
  tab.type("Issue", "a deposit that was kept")
  wait(2300ms)
  expect tab.value("Date") == "1990-11-20"
}

test "opening the memo pauses a replay, and closing it doesn't start it again" {
  tab = open_tab("/")
  for label in ["Suggest cases", "Replay", "Write memo"] { tab.click(label) }
  memo = tab.texts(css(".memo pre"))
  expect memo[0].contains("on the law of 14 March 1989")
  wait(10s)
  expect tab.texts(css(".memo pre")) == memo

  tab.click("Close")
  wait(10s)
  expect tab.value("Date") == "1989-03-14" and tab.texts(css(".play")) == ["Play"]
}

test "a replay doesn't change the citation in an open report" {
  tab = open_tab("/")
  for label in ["Suggest cases", "Replay"] { tab.click(label) }
  open_case(tab, "harlow")
  wait(1m)
  expect tab.texts(css(".citation")) == ["Harlow v Brandt Estates [1989] NCA"]
}

test "whenever and however she opens something to read, the day stays put until she plays again" {
  // These are at its start, on either side of its first step, halfway, and before its last step.
  played = each(0s, 2199ms, 2201ms, 15s, 32900ms)
  opener = each(
    "Write memo",
    css("[data-node=harlow]"),
    css("[data-case=harlow] h3 button"),
    css(".answers div:first-child .case-link"),
    css(".pick .case-link", text: "Okafor v Meridian Homes"),
    css(".against h3 .case-link"),
  )
  tab = open_tab("/")
  for label in ["Suggest cases", "Replay"] { tab.click(label) }
  wait(played)
  expect tab.texts(css(".play")) == ["Pause"]

  day = tab.value("Date")
  tab.click(opener)
  reading = tab.texts(css("dialog"))
  wait(1m)
  expect reading.size == 1 and tab.texts(css("dialog")) == reading

  tab.press("escape")
  wait(1m)
  expect tab.value("Date") == day
  tab.click("Play")
  expect tab.value("Date") > day
}
