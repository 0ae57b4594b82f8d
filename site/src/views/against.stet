import ../law/search { Results }
import ../wording { long_date, not_needed, other_way }
import ./reading { CaseLink }
import ./ruling { RulingNote }

pub view CaseAgainst(results: Results) {
  <section class="against panel" aria-label="Strongest case against her">
    <p class="eyebrow">"Strongest case against her"</p>
    if results.strongest_against is some(strongest) {
      case = strongest.case
      <header>
        <h3><CaseLink id={case.id}/></h3>
        <small>
          "{strongest.standing.title} · {case.court.short_title} · {long_date(case.decided)}"
        </small>
        if results.is_beside_the_point(strongest, :landlord) { <p class="aside">{not_needed}</p> }
      </header>
      for ruling in strongest.rulings_for(:landlord) {
        <RulingNote ruling={ruling} standing={strongest.standing}/>
      }
    } else {
      <p class="none">"No case that stands on this date goes against her."</p>
    }
    <footer>
      <b>{other_way(results.binding_against.size)}</b>
      <ul class="bare">
        for finding in results.binding_against key finding.case.id {
          <li><CaseLink id={finding.case.id}/></li>
        }
      </ul>
    </footer>
  </section>
}
