import test_tabs { BrowserTab, css, open_blank_tab }

with test_tabs

// What a saved entry may turn into, by damage or in another version of the page.
type Damage = repeated_case | fourth_case | wrong_type | unknown_issue | not_a_pair

// How one issue's list was left in storage.
type Entry = absent | sound(size: Places) | damaged(Damage)
type Places = Int where 0 <= it <= 3

fn helpful_cases(issue: Issue) -> List<Text> {
  match issue {
    :repairs => ["Marsh", "Okafor", "Harlow", "Yilmaz"]
    :deposit => ["Varga", "Abara", "Pike", "Ferris"]
    :eviction => ["Sable", "Nwosu", "Redfern", "Eastlake"]
  }
}

fn written(issue: Issue, entry: Entry) -> Text? {
  ids = helpful_cases(issue).map(party => party.lower_ascii())
  match entry {
    :absent => none
    :sound(size) => pair(issue.name, json.encode(ids[..size]))
    :damaged(:repeated_case) => pair(issue.name, json.encode(ids[..2] + ids[..1]))
    :damaged(:fourth_case) => pair(issue.name, json.encode(ids))
    :damaged(:wrong_type) => pair(issue.name, "[7]")
    :damaged(:unknown_issue) => pair("parking", json.encode(ids[..1]))
    :damaged(:not_a_pair) => "null"
  }
}

fn pair(issue: Str, ids: Str) -> Text { "[\"{issue}\", \{\"ids\": {ids}\}]" }

test "every sound list is shown, and outlasts a save, whatever was saved beside it" (
  repairs: Entry,
  deposit: Entry,
  eviction: Entry,
  edited: Issue,
) {
  entries = [(Issue.repairs, repairs), (Issue.deposit, deposit), (Issue.eviction, eviction)]
  text = entries.filter_map(((issue, entry)) => written(issue, entry)).join(", ")
  tab = open_blank_tab()
  tab.store(:local, "shortlists", "\{\"by_issue\": [{text}]\}")
  for (issue, entry) in entries { expect shown(tab, issue) == kept(issue, entry) }

  tab.visit("/?issue={edited.name}")
  if tab.is_visible("Suggest cases") { tab.click("Suggest cases") }
  for (issue, entry) in entries {
    if issue == edited {
      expect shown(tab, issue).size == 3
    } else {
      expect shown(tab, issue) == kept(issue, entry)
    }
  }
}

fn kept(issue: Issue, entry: Entry) -> List<Text> {
  if entry is :sound(size) { helpful_cases(issue)[..size] } else { [] }
}

fn shown(tab: BrowserTab, issue: Issue) -> List<Text> {
  tab.visit("/?issue={issue.name}")
  tab.texts(css(".pick h3")).map(name => Text(name.cut(' ').0))
}
