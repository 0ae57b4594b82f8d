import time { Date }
import ../law/courts { Court }
import ../law/topics { Issue }

pub view QuestionForm(edit issue: Issue, edit court: Court, edit date: Date) {
  <section class="question" aria-label="Your question">
    <label>
      <span>"My tenant’s case is about"</span>
      <select aria-label="Issue" value={edit @issue}>
        for choice in Issue.all { <option value={choice.name}>{choice.phrase}</option> }
      </select>
    </label>
    <label>
      <span>"It will be heard in the"</span>
      <select aria-label="Court" value={edit @court}>
        for choice in Court.all { <option value={choice.name}>{choice.title}</option> }
      </select>
    </label>
    <label>
      <span>"Show the law on"</span>
      <input type="date" aria-label="Date" value={edit @date}/>
    </label>
  </section>
}
