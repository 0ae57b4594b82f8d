// One case in full: its story, and the fate of each of its points on every issue.
import icons { Icon }
import widgets/dialog
import ../citation
import ../law/cases { Case, Holding }
import ../law/courts { binds }
import ../law/findings { Question, assess_point }
import ../law/overruling { still_stands }
import ../law/search { Results }
import ../law/treatments { treatments }
import ../reports/reports { library }
import ../wording { long_date, reach }
import ./copy_button { CopyButton }
import ./reading { CaseLink }
import ./ruling { RulingNote }
import ./shortlist_button { ShortlistButton }

pub view Report(question: Question, results: Results) {
  if reading.current is some(id) {
    case = library.case(id)
    <dialog.Sheet class="report" side={:right} aria-label={case.name} on.close={reading.close()}>
      <article key={id}>
        <nav>
          if reading.previous is some(previous) {
            <button class="ghost small" on.click={reading.go_back()}>
              <Icon name={icons.arrow_left}/>
              "Back to {library.case(previous).name}"
            </button>
          }
          <button class="ghost icon close" aria-label="Close" autofocus on.click={reading.close()}>
            <Icon name={icons.x}/>
          </button>
        </nav>
        is_decided = case.decided <= question.date
        <Summary case={case}>
          if is_decided {
            <CiteAs text={citation.write(library, case, question.date)}/>
          }
        </Summary>
        if not is_decided {
          <p class="reach">"It hadn’t been decided on {long_date(question.date)}."</p>
        } else {
          <p class="reach">{force(case, question)}</p>
          if results.finding(id) is some(finding) {
            <ShortlistButton issue={question.issue} finding={finding}/>
          }
          for holding in case.holdings {
            <PointHistory case={case} holding={holding} question={question}/>
          }
        }
      </article>
    </dialog.Sheet>
  }
}

fn force(case: Case, question: Question) -> Text {
  if case.holdings.any(holding => still_stands(library, case.cite(holding.point), question.date)) {
    reach(case.court, question.court)
  } else {
    "Nothing in it still stands, so it neither binds nor persuades."
  }
}

view Summary(case: Case, children: view()) {
  <header>
    <h2>{case.name}</h2>
    <small>"{case.court.title} · {long_date(case.decided)}"</small>
  </header>
  children()
  <p class="story">{case.story}</p>
  <small class="facts">{case.facts.map(fact => fact.title).join(" · ")}</small>
}

view CiteAs(text: Str) {
  <section class="cite-as">
    <div>
      <h3 class="eyebrow">"Cite as"</h3>
      <p class="citation">{text}</p>
    </div>
    <CopyButton
      class="small"
      text={text}
      if_copied="The citation is copied."
      if_refused="This browser wouldn’t copy it. Select the citation instead."
    >
      "Copy citation"
    </CopyButton>
  </section>
}

view PointHistory(case: Case, holding: Holding, question: Question) {
  later = treatments(library, case.cite(holding.point), question.date)

  <section class="history" data-point={holding.point.name}>
    <h3 class="eyebrow">"{holding.point.issue.title}: {holding.point.question}"</h3>
    <RulingNote
      ruling={assess_point(library, case, holding, question.date)}
      standing={if binds(case.court, question.court) { :binding } else { :persuasive }}
    />
    <dl>
      <dt>"Rests on"</dt>
      <dd class="grounds">
        if not holding.is_borrowed() { <p>"Its own reasoning"</p> }
        for cited in holding.relies_on key cited {
          <p>
            <CaseLink id={cited.case}/>
            " on {cited.point.term()}"
            if not still_stands(library, cited, question.date) {
              <b class="is-overruled">", which has fallen"</b>
            }
          </p>
        }
      </dd>
      <dt>"Cited since"</dt>
      <dd class="later">
        for treatment in later key treatment.by {
          <p>
            <b class="is-{treatment.kind.name}">{treatment.kind.title}</b>
            " by " <CaseLink id={treatment.by}/> " {library.case(treatment.by).reference()}"
          </p>
        }
        if later.is_empty() { <p>"Never, up to {long_date(question.date)}"</p> }
      </dd>
    </dl>
  </section>
}
