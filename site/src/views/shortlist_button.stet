import icons { Icon }
import widgets/toasts
import ../law/findings { Finding }
import ../law/topics { Issue }
import ../shortlists

// Draws nothing for a case with no standing point for her, unless it's on the list already.
pub view ShortlistButton(issue: Issue, finding: Finding) {
  live is_listed = shortlists.of(issue).ids.has(finding.case.id)

  fn toggle() {
    if @is_listed {
      shortlists.remove(issue, finding.case.id)
    } else if shortlists.of(issue).is_full() {
      toasts.show("Your shortlist has its three cases. Remove one to make room.")
    } else {
      shortlists.add(issue, finding)
    }
  }

  if @is_listed or finding.favors(:tenant) {
    <button
      class="toggle small"
      aria-label="Shortlist {finding.case.name}"
      aria-pressed={@is_listed}
      on.click={toggle()}
    >
      <Icon name={if @is_listed { icons.check } else { icons.plus }}/>
      if @is_listed { "Shortlisted" } else { "Shortlist" }
    </button>
  }
}
