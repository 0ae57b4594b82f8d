// A point's rivals are the cases that could be cited against her on it, while it's still open.
import ./answers { answer, answers_follow_the_law, is_heard, sides_are_true, stands_on }
import ./cases { Library }
import ./courts { binds }
import ./filters { Filters }
import ./findings { Finding, Question, decided_on_issue }
import ./lemmas { cases_of, picks_in_any_order }
import ./search { search }
import ./topics { Point }

// The highest court comes first, and then the latest. A point that's answered Yes or No has none.
pub fn rivals(found: [Finding], point: Point) -> List<Finding> {
  claim is_highest_first(result)
  claim if answer(found, point) is :settled(_, _) {
    result.is_empty()
  } else {
    is_permutation(result, found.filter(finding => finding.side_on(point) == :landlord))
  }

  if answer(found, point) is :settled(_, _) { return [] }
  highest_first(found.filter(finding => finding.side_on(point) == :landlord))
}

// The id breaks a tie, which would otherwise go by the order that the ticked facts gave the cases.
fn highest_first(found: [Finding]) -> List<Finding> {
  claim is_permutation(result, found)
  claim is_highest_first(result)

  found.sorted_by(it => (Int(it.case.court.level), it.case.decided, it.case.id)).reversed()
}

// The rest of this file is only for the prover.

spec fn is_highest_first(found: [Finding]) -> Bool {
  every later in 1..found.size {
    (Int(found[later].case.court.level), found[later].case.decided)
      <= (Int(found[later - 1].case.court.level), found[later - 1].case.decided)
  }
}

// On an open point she's told of each case that stands against her, once, and of no other. Neither
// her needs nor her filters come into it.
pub proof fn rivals_are_right(
  library: Library,
  question: Question,
  filters: Filters,
  point: Point,
) {
  require search(library, question, filters) returns _
  require point.issue == question.issue

  spec found = search(library, question, filters).found
  spec told = cases_of(rivals(found, point))
  spec cases = decided_on_issue(library, question)
  spec is_open = every case in cases {
    not (binds(case.court, question.court) and is_heard(library, case, question, point))
  }

  claim if is_open {
    is_permutation(told, cases.filter(case => stands_on(library, case, question, point, :landlord)))
  } else {
    told.is_empty()
  }

  // She's never told that a case doesn't bind her court when it does.
  claim every case in told { not binds(case.court, question.court) }

  answers_follow_the_law(library, question, filters, point)
  prove is_open == (answer(found, point) is not :settled(_, _))
  prove every finding in found {
    (finding.side_on(point) == :landlord)
      == stands_on(library, finding.case, question, point, :landlord)
  } by {
    sides_are_true(library, finding, question, point, :landlord)
  }

  picks_in_any_order(
    found,
    cases,
    finding => finding.side_on(point) == :landlord,
    case => stands_on(library, case, question, point, :landlord),
  )
  if is_open {
    against = found.filter(finding => finding.side_on(point) == :landlord)
    prove is_permutation(told, cases_of(against))
    prove every case in told {
      cases.has(case) and stands_on(library, case, question, point, :landlord)
    }
  }
}
