import test_tabs { css, open_blank_tab, open_tab }
import ./testing/page { listed, progress, save_shortlist }

// What a saved entry may turn into, by damage or in another version of the page.
type Damage = repeated_case | fourth_case | wrong_type | unknown_issue | not_a_pair

// How one issue's list was left in storage.
type Entry = absent | sound(size: Places) | damaged(Damage)
type Places = Int where 0 <= it <= 3

fn cases_for_her(issue: Issue) -> List<Text> {
  match issue {
    :repairs => ["marsh", "okafor", "harlow", "yilmaz"]
    :deposit => ["varga", "abara", "pike", "ferris"]
    :eviction => ["sable", "nwosu", "redfern", "eastlake"]
  }
}

fn written(issue: Issue, entry: Entry) -> Text? {
  ids = cases_for_her(issue)
  match entry {
    :absent => none
    :sound(size) => pair(issue.name, json.encode(ids[..size]))
    :damaged(:repeated_case) => pair(issue.name, json.encode(ids[..2] + ids[..1]))
    :damaged(:fourth_case) => pair(issue.name, json.encode(ids))
    :damaged(:wrong_type) => pair(issue.name, "[7]")
    :damaged(:unknown_issue) => pair("parking", json.encode(ids[..1]))
    :damaged(:not_a_pair) => "null"
  }
}

fn pair(issue: Str, ids: Str) -> Text { "[\"{issue}\", \{\"ids\": {ids}\}]" }

fn stored(entries: [(Issue, Entry)]) -> Text {
  "\{\"by_issue\": [{entries.filter_map(((issue, entry)) => written(issue, entry)).join(", ")}]\}"
}

test "every sound list is read, and no other, whatever was saved beside it" (
  repairs: Entry,
  deposit: Entry,
  eviction: Entry,
) {
  entries = [(Issue.repairs, repairs), (Issue.deposit, deposit), (Issue.eviction, eviction)]
  found = read_saved(stored(entries)) else panic("the text is a list of entries")
  for (issue, entry) in entries {
    ids = found.by_issue.get(issue)?.ids
    if entry is :sound(size) {
      expect ids == cases_for_her(issue)[..size]
    } else {
      expect ids is none
    }
  }
}

test "sound lists outlast a save after any kind of damage, and a copy of the damage is kept"
    with test_tabs {
  damage = each(Damage.all)
  text = stored([(:repairs, :sound(2)), (:deposit, :damaged(damage)), (:eviction, :sound(1))])
  tab = open_blank_tab()
  tab.store(:local, "shortlists", text)
  tab.visit("/?issue=deposit")
  tab.click("Shortlist Juniper v Oakes")
  expect tab.stored(:local, "shortlists.replaced") == text
  for (issue, expected) in [
    ("repairs", "Marsh Okafor"), ("deposit", "Juniper"), ("eviction", "Sable"),
  ] {
    tab.visit("/?issue={issue}")
    expect listed(tab) == expected
  }
}

test "each issue keeps its own list, in her order, after a reload and in another tab"
    with test_tabs {
  (tab, other) = (open_tab("/"), open_tab("/"))
  tab.click("Suggest cases")
  expect listed(tab) == "Okafor Marsh Harlow"
  tab.type("Issue", "a deposit that was kept")
  expect listed(tab) == ""
  other.click("Remove Marsh v Tolliver")
  tab.click("Suggest cases")
  tab.reload()
  expect listed(tab) == "Varga Abara Delacroix"
  tab.type("Issue", "rent withheld over disrepair")
  expect listed(tab) == "Okafor Harlow" and listed(other) == "Okafor Harlow"
}

test "a tab that missed another's additions can't list a fourth case, or one twice" with test_tabs {
  (unseen, clicked, expected) = each(
    (["marsh", "harlow", "okafor"], "Yilmaz v Ashby", "Marsh Harlow Okafor"),
    (["marsh", "harlow"], "Marsh v Tolliver", "Marsh Harlow"),
    (["marsh", "harlow"], "Yilmaz v Ashby", "Marsh Harlow Yilmaz"),
  )
  tab = open_tab("/")
  save_shortlist(tab, :repairs, unseen.map(id => Text(id)), is_heard: false)
  expect listed(tab) == ""
  tab.click("Shortlist {clicked}")
  expect listed(tab) == expected
  expect listed(open_tab("/")) == expected
}

test "a saved list that breaks the rules isn't shown, and she can start another" with test_tabs {
  tab = open_blank_tab()
  broken: List<Text> = each(["marsh", "marsh"], ["marsh", "harlow", "okafor", "yilmaz"])
  save_shortlist(tab, :repairs, broken)
  tab.visit("/")
  expect listed(tab) == "" and progress(tab) == "0 of 3 in support"
  tab.click("Shortlist Quayle v Lindqvist")
  expect listed(tab) == "Quayle"
}

test "saved text that's cut short leaves every place empty, and she can start again"
    with test_tabs {
  tab = open_blank_tab()
  tab.store(:local, "shortlists", `{"by_issue":[["repairs",{"ids":["marsh"`)
  tab.visit("/")
  expect tab.count(css(".vacancy")) == 3 and progress(tab) == "0 of 3 in support"
  tab.click("Shortlist Quayle v Lindqvist")
  tab.reload()
  expect listed(tab) == "Quayle"
}

test "a damaged list for one issue doesn't cost her another's" with test_tabs {
  tab = open_blank_tab()
  tab.store(
    :local,
    "shortlists",
    `{"by_issue": [["repairs", {"ids": ["marsh", "marsh"]}], ["deposit", {"ids": ["varga"]}]]}`,
  )
  tab.visit("/?issue=deposit")
  expect listed(tab) == "Varga"
  tab.click("Shortlist Abara v Finch")
  tab.reload()
  expect listed(tab) == "Varga Abara"
}
