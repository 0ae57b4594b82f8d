import icons { Icon }
import ../law/answers { answer }
import ../law/findings { Question }
import ../law/search { Results }
import ../law/topics { Point }
import ../wording { verdict }
import ./reading { CaseLink }

// This goes by every case that was found, so no filter changes it.
pub view Answers(question: Question, results: Results, on.toggle_need: Point) {
  <dl class="answers" aria-label="The law in the {question.court.title}">
    for point in question.issue.points() {
      given = answer(results.found, point)
      is_needed = question.all_needs.has(point)
      <div
        class.for-tenant={given is :settled(:tenant, _)}
        class.for-landlord={given is :settled(:landlord, _)}
      >
        <dt>{point.question}</dt>
        <dd class="answer">
          <b>{verdict(given)}</b>
          " "
          match given {
            :settled(_, by) | :leaning(_, by) => <CaseLink id={by} is_short/>
            :split => <span>"Other courts differ"</span>
            :unheard => <span>"No ruling stands"</span>
          }
        </dd>
        <dd>
          <button
            class="need small"
            aria-label="She needs this: {point.term()}"
            aria-pressed={is_needed}
            on.click={on.toggle_need(point)}
          >
            <Icon name={if is_needed { icons.check } else { icons.plus }}/>
            "She needs this"
          </button>
        </dd>
      </div>
    }
  </dl>
}
