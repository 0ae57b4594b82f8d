import ../law/courts { Court }
import ../law/findings { Finding, Question, Standing }
import ../law/search { Results }
import ../law/topics { Fact, Issue }
import ../wording { long_date }
import ./reading { CaseLink }
import ./ruling { RulingNote }
import ./shortlist_button { ShortlistButton }

pub view Piles(question: Question, results: Results, facts: [Fact]) {
  <div class="piles">
    for standing in Standing.all {
      shown = results.shown_as(standing)
      total = results.count_of(standing)
      <section class="pile pile-{standing.name}" aria-label={standing.title}>
        <header>
          <h2>
            {standing.title} " "
            <span class="tally">
              if shown.size < total { "{shown.size} of {total}" } else { "{total}" }
            </span>
          </h2>
          <small>{meaning(standing, question.court)}</small>
        </header>
        for finding in shown key finding.case.id {
          <CaseCard issue={question.issue} finding={finding} facts={facts}/>
        }
        if shown.is_empty() {
          <p class="nothing">
            if total == 0 { "None on this date." } else { "None that your filters allow." }
          </p>
        }
      </section>
    }
  </div>
}

fn meaning(standing: Standing, court: Court) -> Text {
  match standing {
    :binding => "{court.short_title} must follow these"
    :persuasive => "{court.short_title} isn’t bound by these"
    :undermined => "Nothing left standing on this issue"
  }
}

view CaseCard(issue: Issue, finding: Finding, facts: [Fact]) {
  case = finding.case
  shared = facts.filter(fact => case.facts.has(fact))

  <article class="case panel" data-case={case.id}>
    <header>
      <h3><CaseLink id={case.id}/></h3>
      <small>"{case.court.short_title} · {long_date(case.decided)}"</small>
    </header>
    for ruling in finding.rulings {
      <RulingNote ruling={ruling} standing={finding.standing}/>
    }
    if not shared.is_empty() {
      <ul class="shared bare" aria-label="Facts like hers">
        for fact in shared { <li>{fact.title}</li> }
      </ul>
    }
    <ShortlistButton issue={issue} finding={finding}/>
  </article>
}
