import time { Date }
import ./law/courts { Court }
import ./law/findings { Question }
import ./law/search { Filters, search }
import ./law/topics { Issue }
import ./reports/reports { library }
import ./views/piles { Piles }
import ./views/question { QuestionForm }

// The question is kept in the address, so that a reload or a shared link shows the same cases.
view Page(
  edit issue: Issue = :repairs,
  edit court: Court = :saltmarket,
  edit date: Date = reports.last_day,
) at "/" {
  live question = Question { issue: @issue, court: @court, date: @date }
  live results = search(library, @question, Filters {})

  <title>"{@issue.title} · Cases That Still Stand"</title>
  <div class="page">
    <header class="masthead">
      <h1>"Cases That Still Stand"</h1>
      <p>"Tenancy law in Aldermere, an invented country"</p>
    </header>
    <main>
      <QuestionForm issue={edit @issue} court={edit @court} date={edit @date}/>
      <Piles results={@results} court={@court}/>
    </main>
  </div>
}
