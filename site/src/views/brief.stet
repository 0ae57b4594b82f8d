// The shortlist, with the strongest case against her beside it.
import icons { Icon }
import extra/sortable { Sortable }
import ../advice
import ../law/cover { cover }
import ../law/findings { Question }
import ../law/search { Results }
import ../law/shortfall { shortfall }
import ../law/shortlist { Shortlist, places }
import ../law/suggest { candidates }
import ../law/topics { Fact }
import ../law/worth { count_supporting, worth }
import ../memo
import ../reports/reports { library }
import ../shortlists
import ./against { CaseAgainst }
import ./memo_dialog { MemoDialog }
import ./reading { CaseLink }
import ./replay

pub view Brief(question: Question, results: Results, facts: [Fact]) {
  var is_writing_memo = false
  live list = shortlists.of(question.issue)
  issue = question.issue

  fn write_memo() {
    replay.pause()
    @is_writing_memo = true
  }

  <aside id="brief" class="brief" aria-label="Shortlist and the case against" tabindex="-1">
    <section class="shortlist panel">
      <header id="shortlist-heading">
        <h2>"Shortlist"</h2>
        <small class="progress">
          "{count_supporting(library, results, @list)} of {places} in support"
        </small>
      </header>
      <div class="picks">
        if not results.needs.is_empty() { <Needs list={@list} results={results}/> }
        if not @list.ids.is_empty() {
          <Sortable
            items={@list.ids}
            id={id => id}
            name={id => advice.name_of(id)}
            label="Shortlist"
            on.move={shortlists.move(issue, value.id, value.to.index)}
          >
            view row(id) {
              <Pick id={id} results={results} on.remove={shortlists.remove(issue, id)}/>
            }
          </Sortable>
        }
        for place in @list.ids.size..places {
          <p class="vacancy"><b>"{place + 1}"</b>"A case for your tenant"</p>
        }
      </div>
      if shortfall(results, @list) is some(reason) {
        <p class="shortfall">{advice.explain(reason)}</p>
      }
      <footer>
        if not @list.is_full() {
          <button
            class="primary"
            disabled={candidates(results, @list).is_empty()}
            on.click={shortlists.fill(issue, results)}
          >
            "Suggest cases"
          </button>
        }
        if not @list.ids.is_empty() {
          <button class.primary={@list.is_full()} on.click={write_memo()}>"Write memo"</button>
        }
      </footer>
    </section>
    <CaseAgainst results={results}/>
    if @is_writing_memo {
      <MemoDialog
        text={memo.write(question, results, @list, facts)}
        on.close={@is_writing_memo = false}
      />
    }
  </aside>
}

view Needs(list: Shortlist, results: Results) {
  <ul class="needs bare" aria-label="What she needs">
    for point in results.needs {
      given = cover(results, list, point)
      <li class.is-covered={given is :covered(_)} class.is-lost={given is :settled_against(_)}>
        {advice.cover_line(results, list, point)}
      </li>
    }
  </ul>
}

view Pick(id: Str, results: Results, on.remove) {
  <div class="pick gives-{worth(library, results, id).name}">
    <div>
      <h3>
        if library.cases.has(id) { <CaseLink id={id}/> } else { {advice.name_of(id)} }
      </h3>
      <p class="worth">{advice.worth_line(results, id)}</p>
      if results.finding(id) is some(finding) {
        for caution in advice.cautions(results, finding) { <p class="caution">{caution}</p> }
      }
    </div>
    <button
      class="ghost icon small"
      aria-label="Remove {advice.name_of(id)}"
      on.click={on.remove()}
    >
      <Icon name={icons.x}/>
    </button>
  </div>
}
