import test_tabs { open_blank_tab }
import ./testing/page { listed }

// What a saved entry may turn into, by damage or in another version of the page.
type Damage = repeated_case | fourth_case | wrong_type | unknown_issue | not_a_pair

// How one issue's list was left in storage.
type Entry = absent | sound(size: Places) | damaged(Damage)
type Places = Int where 0 <= it <= 3

fn cases_for_her(issue: Issue) -> List<Text> {
  match issue {
    :repairs => ["marsh", "okafor", "harlow", "yilmaz"]
    :deposit => ["varga", "abara", "pike", "ferris"]
    :eviction => ["sable", "nwosu", "redfern", "eastlake"]
  }
}

fn written(issue: Issue, entry: Entry) -> Text? {
  ids = cases_for_her(issue)
  match entry {
    :absent => none
    :sound(size) => pair(issue.name, json.encode(ids[..size]))
    :damaged(:repeated_case) => pair(issue.name, json.encode(ids[..2] + ids[..1]))
    :damaged(:fourth_case) => pair(issue.name, json.encode(ids))
    :damaged(:wrong_type) => pair(issue.name, "[7]")
    :damaged(:unknown_issue) => pair("parking", json.encode(ids[..1]))
    :damaged(:not_a_pair) => "null"
  }
}

fn pair(issue: Str, ids: Str) -> Text { "[\"{issue}\", \{\"ids\": {ids}\}]" }

fn stored(entries: [(Issue, Entry)]) -> Text {
  "\{\"by_issue\": [{entries.filter_map(((issue, entry)) => written(issue, entry)).join(", ")}]\}"
}

test "every sound list is read, and no other, whatever was saved beside it" (
  repairs: Entry,
  deposit: Entry,
  eviction: Entry,
) {
  entries = [(Issue.repairs, repairs), (Issue.deposit, deposit), (Issue.eviction, eviction)]
  found = read_saved(stored(entries)) else panic("the text is a list of entries")
  for (issue, entry) in entries {
    ids = found.by_issue.get(issue)?.ids
    if entry is :sound(size) {
      expect ids == cases_for_her(issue)[..size]
    } else {
      expect ids is none
    }
  }
}

test "sound lists outlast a save after any kind of damage, and a copy of the damage is kept"
    with test_tabs {
  damage = each(Damage.all)
  text = stored([(:repairs, :sound(2)), (:deposit, :damaged(damage)), (:eviction, :sound(1))])
  tab = open_blank_tab()
  tab.store(:local, "shortlists", text)
  tab.visit("/?issue=deposit")
  tab.click("Shortlist Juniper v Oakes")
  expect tab.stored(:local, "shortlists.replaced") == text
  for (issue, expected) in [
    ("repairs", "Marsh Okafor"), ("deposit", "Juniper"), ("eviction", "Sable"),
  ] {
    tab.visit("/?issue={issue}")
    expect listed(tab) == expected
  }
}
