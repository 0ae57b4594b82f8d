// Keeps a shortlist for each issue in the browser.
import json { Json }
import storage
import ./law/findings { Finding }
import ./law/search { Results }
import ./law/shortlist { Shortlist }
import ./law/topics { Issue }

data Saved { by_issue: Map<Issue, Shortlist> = Map() }
Saved is Json

live saved = storage.slot("shortlists", Saved {})

pub fn of(issue: Issue) -> Shortlist { @saved.value.by_issue.get(issue) else Shortlist() }

pub fn add(issue: Issue, finding: Finding) {
  @saved.change(it => it.by_issue.get_or_insert(issue, Shortlist()).add(finding))
}

pub fn remove(issue: Issue, id: Str) {
  @saved.change(it => it.by_issue.get_or_insert(issue, Shortlist()).remove(id))
}

pub fn move(issue: Issue, id: Str, to: Size) {
  @saved.change(it => it.by_issue.get_or_insert(issue, Shortlist()).move(id, to))
}

pub fn fill(issue: Issue, results: Results) {
  @saved.change(it => it.by_issue.get_or_insert(issue, Shortlist()).fill(results))
}
