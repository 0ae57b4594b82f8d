// Keeps a shortlist for each issue in the browser.
import json { Json }
import storage
import ./law/findings { Finding }
import ./law/search { Results }
import ./law/shortlist { Shortlist }
import ./law/suggest { suggest }
import ./law/topics { Issue }

data Saved { by_issue: Map<Issue, Shortlist> = Map() }
Saved is Json

// The same text as Saved, with each entry left as JSON.
data Unread { by_issue: List<json.RawJson> }
Unread is Json

// Each issue's entry is read by itself, so that a damaged one doesn't cost her the others.
fn read_saved(text: Str) -> Saved? {
  unread = try json.try_decode<Unread>(text)
  var sound = Saved {}
  for entry in unread.by_issue {
    alone = json.try_decode<Saved>("\{\"by_issue\": [{entry.text()}]\}") else continue
    for issue, list in alone.by_issue { sound.by_issue[issue] = list }
  }

  sound
}

live saved = storage.slot("shortlists", Saved {}, from_text: read_saved)

pub fn of(issue: Issue) -> Shortlist { @saved.value.by_issue.get(issue) else Shortlist() }

pub fn add(issue: Issue, finding: Finding) {
  @saved.change(it => it.by_issue.get_or_insert(issue, Shortlist()).add(finding))
}

pub fn remove(issue: Issue, id: Str) {
  @saved.change(it => it.by_issue.get_or_insert(issue, Shortlist()).remove(id))
}

pub fn move(issue: Issue, id: Str, to: Size) {
  @saved.change(it => it.by_issue.get_or_insert(issue, Shortlist()).move(id, to))
}

pub fn fill(issue: Issue, results: Results) {
  @saved.change(it => {
    edit list = it.by_issue.get_or_insert(issue, Shortlist())
    list = suggest(results, list)
  })
}
