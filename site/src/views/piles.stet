import ../law/courts { Court }
import ../law/findings { Finding, Standing }
import ../law/search { Results }
import ../wording { long_date }
import ./ruling { RulingNote }

pub view Piles(results: Results, court: Court) {
  <div class="piles">
    for standing in Standing.all {
      shown = results.shown_as(standing)
      <section class="pile pile-{standing.name}" aria-label={standing.title}>
        <header>
          <h2>{standing.title} " " <span class="tally">"{shown.size}"</span></h2>
          <small>{meaning(standing, court)}</small>
        </header>
        for finding in shown key finding.case.id { <CaseCard finding={finding}/> }
        if shown.is_empty() { <p class="nothing">"None on this date."</p> }
      </section>
    }
  </div>
}

fn meaning(standing: Standing, court: Court) -> Text {
  match standing {
    :binding => "{court.short_title} must follow these"
    :persuasive => "{court.short_title} may follow these"
    :undermined => "Nothing left standing on this issue"
  }
}

view CaseCard(finding: Finding) {
  case = finding.case

  <article class="case panel" data-case={case.id}>
    <header>
      <h3>{case.name}</h3>
      <small>"{case.court.short_title} · {long_date(case.decided)}"</small>
    </header>
    for ruling in finding.rulings {
      <RulingNote ruling={ruling} standing={finding.standing}/>
    }
  </article>
}
