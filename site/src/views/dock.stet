import ../law/search { Results }
import ../law/shortlist { places }
import ../law/topics { Issue }
import ../law/worth { count_supporting }
import ../reports/reports { library }
import ../shortlists
import ../wording { not_needed, other_way }

// On a narrow screen the shortlist is below the piles, so this keeps the gist of it in view. It
// stays over the shortlist too, which can fill a phone and push the case against her off it.
pub view Dock(issue: Issue, results: Results) {
  fn go_to_brief() {
    Window.focus("brief")
    Window.scroll_into_view("shortlist-heading")
  }

  <button class="dock plain" on.click={go_to_brief()}>
    <span class="for">
      <b>"Shortlist"</b>
      "{count_supporting(library, results, shortlists.of(issue))} of {places} in support"
    </span>
    <span class="versus">
      if results.strongest_against is some(strongest) {
        <b>"Strongest against: " <i>{strongest.case.party()}</i></b>
        if results.is_beside_the_point(strongest, :landlord) { <small>{not_needed}</small> }
      }
      {other_way(results.binding_against.size)}
    </span>
  </button>
}
