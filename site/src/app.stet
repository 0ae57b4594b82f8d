import time { Date }
import widgets/toasts
import widgets/tooltips
import ./address
import ./copier { BrowserCopier, Copier }
import ./law/courts { Court }
import ./law/filters { Filters }
import ./law/findings { Question }
import ./law/search { search }
import ./law/topics { Issue, Point }
import ./reports/reports { library }
import ./views/answers { Answers }
import ./views/brief { Brief }
import ./views/dock { Dock }
import ./views/filter_bar { FilterBar }
import ./views/guide { Guide }
import ./views/map { CaseMap }
import ./views/piles { Piles }
import ./views/question { QuestionForm }
import ./views/report { Report }
import ./views/timeline { Timeline }

with Copier = BrowserCopier {}

// The question, her needs and the filters are kept in the address, for a reload or a shared link.
view Page(
  edit issue: Issue = :repairs,
  edit court: Court = :saltmarket,
  edit date: Date = reports.last_day,
  edit needs: Text = "",
  edit facts: Text = "",
  edit every_fact: Bool = false,
  edit favorable: Bool = false,
) at "/" {
  live question = Question {
    issue: @issue,
    court: @court,
    date: @date,
    all_needs: address.read_needs(@needs),
  }

  live filters = Filters {
    facts: address.read_facts(@facts, @issue),
    match_every_fact: @every_fact,
    only_favorable: @favorable,
  }

  live results = search(library, @question, @filters)

  fn set_filters(chosen: Filters) {
    @facts = address.write_facts(@facts, @issue, chosen.facts)
    @every_fact = chosen.match_every_fact
    @favorable = chosen.only_favorable
  }

  fn toggle_need(point: Point) {
    all_needs = @question.all_needs
    others = all_needs.filter(other => other != point)
    @needs = address.write_needs(if all_needs.has(point) { others } else { others + [point] })
  }

  <title>"{@issue.title} · Cases That Still Stand"</title>
  <div class="page">
    <header class="masthead">
      <h1>"Cases That Still Stand"</h1>
      <p>"Find three cases for your tenant in the invented law of Aldermere"</p>
      <Guide/>
    </header>
    <main>
      <QuestionForm issue={edit @issue} court={edit @court} date={edit @date}/>
      <CaseMap issue={@issue} court={edit @court} date={@date} results={@results}>
        <Timeline issue={@issue} date={edit @date}/>
      </CaseMap>
      <Answers question={@question} results={@results} on.toggle_need={toggle_need(value)}/>
      <FilterBar
        issue={@issue}
        filters={@filters}
        results={@results}
        on.change={set_filters(value)}
      />
      <Piles question={@question} results={@results} facts={@filters.facts}/>
      <Dock issue={@issue} results={@results}/>
    </main>
    <Brief question={@question} results={@results} facts={@filters.facts}/>
    <Report question={@question} results={@results}/>
    <toasts.ToastList/>
    <tooltips.Tooltips/>
  </div>
}
