// What a listed case is worth to her. It stays on the list when the court or the date changes, so
// this is worked out afresh.
import ./answers { stands_on }
import ./cases { Library }
import ./courts { binds }
import ./filters { Filters }
import ./findings { Question, has_needs, needs_are_met_rightly, stands_for, stands_on_a_need }
import ./search { Results, finds_by_id, search }
import ./shortlist { Shortlist }
import ./support { matters, supports_her, supports_her_is_true, truly_supports_her }
import ./topics { Point }

// Only the first two count as support.
pub type Worth =
  | binding
  | persuasive
  | blocked    // It has standing points for the tenant, but each one that matters is answered No.
  | unneeded   // It has standing points for the tenant, but she needs none of them.
  | lost       // It has no standing point for the tenant.
  | undecided  // It's on the issue, but its decision is still to come.
  | off_issue  // It decides no point of the issue, on any date.
  | unknown    // A saved list may name a case that the library doesn't have.

pub fn worth(library: Library, results: Results, id: Str) -> Worth {
  // A case that has no standing point for the tenant is never passed off as support.
  claim if result is :binding | :persuasive {
    any finding in results.found { finding.case.id == id and finding.favors(:tenant) }
  }

  case = library.cases.get(id) else return :unknown
  if not case.rules_on(results.issue) { return :off_issue }
  finding = results.finding(id) else return :undecided
  if not finding.favors(:tenant) { return :lost }
  if results.is_beside_the_point(finding, :tenant) { return :unneeded }
  if not supports_her(results, finding) { return :blocked }
  if finding.standing == :binding { :binding } else { :persuasive }
}

pub fn count_supporting(library: Library, results: Results, list: Shortlist) -> Int {
  list.ids.count(id => worth(library, results, id) is :binding | :persuasive)
}

// The rest of this file is only for the prover.

// A listed case is given the worth that it has in the library, whatever the filters hide.
pub proof fn worth_is_right(library: Library, question: Question, filters: Filters, id: Text) {
  require search(library, question, filters) returns _

  spec given = worth(library, search(library, question, filters), id)
  claim (given is :binding | :persuasive) == truly_supports_her(library, question, id)
  claim (given is :binding)
    == (truly_supports_her(library, question, id)
      and library.cases.get(id) is some(case)
      and binds(case.court, question.court))
  claim (given is :blocked)
    == (wins_where_it_matters(library, question, id)
      and not truly_supports_her(library, question, id))
  claim (given is :unneeded)
    == (wins_on_the_issue(library, question, id)
      and not wins_where_it_matters(library, question, id))
  claim (given is :undecided)
    == (is_on_issue(library, question, id)
      and library.cases.get(id) is some(later)
      and question.date < later.decided)
  claim (given is :off_issue) == (library.cases.has(id) and not is_on_issue(library, question, id))
  claim (given is :unknown) == not library.cases.has(id)

  finds_by_id(library, question, search(library, question, filters), id)
  supports_her_is_true(library, question, filters)
  if search(library, question, filters).finding(id) is some(finding) {
    needs_are_met_rightly(library, finding, question, :tenant)
    prove wins_where_it_matters(library, question, id)
      == if has_needs(question) {
        stands_on_a_need(library, finding.case, question, :tenant)
      } else {
        finding.favors(:tenant)
      }
  }
}

// "2 of 3 in support" counts just the cases that she can cite on that day.
pub proof fn support_is_counted(
  library: Library,
  question: Question,
  filters: Filters,
  list: Shortlist,
) {
  require search(library, question, filters) returns _

  spec results = search(library, question, filters)
  claim count_supporting(library, results, list)
    == list.ids.count(id => truly_supports_her(library, question, id))

  prove every id in list.ids {
    (worth(library, results, id) is :binding | :persuasive)
      == truly_supports_her(library, question, id)
  } by {
    worth_is_right(library, question, filters, id)
  }
}

spec fn wins_where_it_matters(library: Library, question: Question, id: Text) -> Bool {
  case = library.cases.get(id) else return false
  case.decided <= question.date and any point: Point {
    matters(question, point) and stands_on(library, case, question, point, :tenant)
  }
}

spec fn wins_on_the_issue(library: Library, question: Question, id: Text) -> Bool {
  case = library.cases.get(id) else return false
  case.decided <= question.date and stands_for(library, case, question, :tenant)
}

spec fn is_on_issue(library: Library, question: Question, id: Text) -> Bool {
  case = library.cases.get(id) else return false
  any holding in case.holdings { holding.point.issue == question.issue }
}
