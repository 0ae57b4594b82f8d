// Reads the page as the page tests need to.
import json
import test_tabs { BrowserTab, css }
import ./law/topics { Issue }

// Returns the first party's name in each case that `selector` matches, such as "Harlow Pike".
pub fn parties(tab: BrowserTab, selector: Str) -> Text {
  tab.texts(css(selector)).map(name => Text(name.cut(' ').0)).join(" ")
}

pub fn pile(tab: BrowserTab, standing: Str) -> Text { parties(tab, ".pile-{standing} h3") }

// The text that the page keeps in storage when one issue has a shortlist.
pub fn saved_shortlist(issue: Issue, ids: List<Text>) -> Text {
  `{"by_issue": [[` + json.encode(issue.name) + `, {"ids": ` + json.encode(ids) + "\}]]\}"
}
