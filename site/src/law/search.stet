// Narrows the cases to those that the student wants, and keeps sight of those that she doesn't.
import ./cases { Library, Side }
import ./filters { Filters, keeps_what_passes, passes }
import ./findings {
  Finding, Question, Standing, decided_on_issue, describes, find, has_needs, is_complete,
  needs_are_met_rightly, standing_of, strength,
}
import ./lemmas { cases_of, filters_commute, picks_by_case, picks_in_any_order }
import ./opponents {
  binding_against, cases_against, is_strongest_against, strongest_against, threatens,
}
import ./topics { Fact, Issue, Point }

pub data Results {
  issue: Issue,
  // Every case on the issue, and then those that pass the filters. Both have the strongest first.
  found: List<Finding>,
  shown: List<Finding>,
  // These two are about everything that was found, whatever the filters hide.
  binding_against: List<Finding>,
  strongest_against: Finding?,
  // Her needs on the issue, in the order of its answers.
  needs: List<Point>,
}

pub fn search(library: Library, question: Question, filters: Filters) -> Results {
  // What goes the other way is the same whichever cases the filters hide.
  claim cases_of(result.binding_against) == cases_against(library, question)
  claim is_strongest_against(library, question, filters.facts, result.strongest_against)

  // Those cases come with the very standing and rulings that they have in the piles.
  claim every finding in result.binding_against { result.found.has(finding) }
  claim if result.strongest_against is some(strongest) { result.found.has(strongest) }

  // Sorting loses no case, and only a filter hides one.
  claim is_permutation(
    result.found.map(finding => finding.case),
    decided_on_issue(library, question),
  )
  claim is_complete(library, result.found, question)
  claim is_permutation(result.found, find(library, question))
  claim result.shown == result.found.filter(finding => filters.keep(finding))
  claim result.issue == question.issue and result.needs == question.needs()

  // The claims above say nothing of a search that crashes or hangs, so these rule that out.
  claim never panics except ["deep recursion"]
  claim terminates

  found = strongest_first(find(library, question), filters.facts)
  Results {
    issue: question.issue,
    shown: found.filter(finding => filters.keep(finding)),
    binding_against: binding_against(library, question),
    strongest_against: strongest_against(library, question, filters.facts),
    needs: question.needs(),
    found,
  }
}

fn strongest_first(found: [Finding], facts: [Fact]) -> List<Finding> {
  claim is_permutation(result, found)

  found.sorted_by(finding => strength(finding, facts)).reversed()
}

pub fn Results.shown_as(self, standing: Standing) -> List<Finding> {
  @shown.filter(finding => finding.standing == standing)
}

pub fn Results.count_of(self, standing: Standing) -> Int {
  @found.count(finding => finding.standing == standing)
}

pub fn Results.hidden_against(self) -> Int {
  @binding_against.count(finding => not @shown.has(finding))
}

// The points that matter are her needs, or all of the issue's points while she has none.
pub fn Results.matters(self, point: Point) -> Bool { @needs.is_empty() or @needs.has(point) }

// Whether she has needs, and the case stands for `side` on none of them.
pub fn Results.is_beside_the_point(self, finding: Finding, side: Side) -> Bool {
  not @needs.is_empty() and not finding.wins_any(@needs, side)
}

pub fn Results.finding(self, id: Str) -> Finding? {
  @found.first_where(finding => finding.case.id == id)
}

// The rest of this file is only for the prover.

// A pile has each case of its standing that passes the filters, once, and no other. Its tally also
// counts those that don't pass.
pub proof fn piles_are_right(
  library: Library,
  question: Question,
  filters: Filters,
  standing: Standing,
) {
  require search(library, question, filters) returns _

  spec results = search(library, question, filters)
  spec pile = results.shown_as(standing)
  spec due = decided_on_issue(library, question)
    .filter(case => standing_of(library, case, question) == standing)
  claim results.count_of(standing) == due.size
  claim is_permutation(cases_of(pile), due.filter(case => passes(library, case, question, filters)))
  claim every finding in pile { describes(library, finding, finding.case, question) }

  // With no filters, no case is left out.
  claim if filters.facts.is_empty() and not filters.only_favorable {
    is_permutation(cases_of(pile), due)
  }

  found = results.found
  cases = decided_on_issue(library, question)
  prove every finding in found {
    filters.keep(finding) == passes(library, finding.case, question, filters)
  } by {
    keeps_what_passes(library, finding, question, filters)
  }

  picks_in_any_order(
    found,
    cases,
    finding => finding.standing == standing,
    case => standing_of(library, case, question) == standing,
  )
  alike = found.filter(finding => finding.standing == standing)
  picks_in_any_order(
    alike,
    due,
    finding => filters.keep(finding),
    case => passes(library, case, question, filters),
  )
  filters_commute(found, finding => filters.keep(finding), finding => finding.standing == standing)
  prove identical(pile, alike.filter(finding => filters.keep(finding)))
  prove every finding in pile { found.has(finding) }
}

// A listed case has the same rulings, chains and doubts under any filters.
pub proof fn findings_ignore_filters(
  library: Library,
  question: Question,
  filters: Filters,
  others: Filters,
  id: Text,
) {
  require search(library, question, filters) returns _
  require search(library, question, others) returns _
  claim search(library, question, filters).finding(id)
    == search(library, question, others).finding(id)

  (these, those) = (search(library, question, filters), search(library, question, others))
  prove every finding in these.found {
    find(library, question).has(finding) and those.found.has(finding)
  }

  prove every finding in those.found {
    find(library, question).has(finding) and these.found.has(finding)
  }
}

// Needs change no pile or its order, and nothing about the binding cases that go the other way. The
// answers are worked out from `found` alone.
pub proof fn needs_change_no_law(
  library: Library,
  question: Question,
  filters: Filters,
  all_needs: List<Point>,
) {
  require search(library, question, filters) returns _
  require search(library, Question { ..question, all_needs }, filters) returns _

  spec these = search(library, question, filters)
  spec those = search(library, Question { ..question, all_needs }, filters)
  claim these.found == those.found and these.shown == those.shown
  claim these.binding_against == those.binding_against
}

// A case against her is said to be on no point that she needs just if that's so.
pub proof fn notes_are_right(
  library: Library,
  question: Question,
  filters: Filters,
  finding: Finding,
) {
  require search(library, question, filters) returns _
  require search(library, question, filters).found.has(finding)
  claim search(library, question, filters).is_beside_the_point(finding, :landlord)
    == (has_needs(question) and not threatens(library, finding.case, question))

  needs_are_met_rightly(library, finding, question, :landlord)
}

// The binding cases against her that are counted as hidden are just those that the filters hide.
pub proof fn hidden_cases_are_counted(library: Library, question: Question, filters: Filters) {
  spec results = search(library, question, filters)
  claim results.hidden_against()
    == cases_against(library, question).count(case => not passes(library, case, question, filters))

  prove every finding in results.binding_against {
    results.shown.has(finding) == passes(library, finding.case, question, filters)
  } by {
    prove results.found.has(finding)
    keeps_what_passes(library, finding, question, filters)
  }

  picks_by_case(
    results.binding_against,
    finding => not results.shown.has(finding),
    case => not passes(library, case, question, filters),
  )
}

// A case is found just if it had been decided on the issue by that day.
pub proof fn finds_by_id(library: Library, question: Question, results: Results, id: Text) {
  require is_complete(library, results.found, question)

  spec is_found = library.cases.get(id) is some(sought)
    and sought.decided <= question.date
    and any holding in sought.holdings { holding.point.issue == question.issue }
  claim (results.finding(id) is not none) == is_found
  claim if results.finding(id) is some(finding) {
    library.cases.get(id) is some(case) and describes(library, finding, case, question)
  }

  prove every case in decided_on_issue(library, question) { library.cases.get(case.id) == case }
  prove if is_found and library.cases.get(id) is some(case) {
    decided_on_issue(library, question).has(case)
  }
}
