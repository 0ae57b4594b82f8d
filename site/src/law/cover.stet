// How the shortlist stands on each point that she needs.
import ./answers { answer, is_settled_against, no_means_settled }
import ./cases { Library }
import ./courts { binds }
import ./filters { Filters }
import ./findings { Question, decided_on_issue }
import ./search { Results, finds_by_id, search }
import ./shortlist { Shortlist }
import ./support { supports_and_binds_on, supports_on, supports_on_is_true, truly_supports_on }
import ./topics { Point }

pub type Cover =
  | settled_against(by: Text)
  | covered(by: List<Text>)  // The listed cases that support her on it, in the list's order.
  | not_yet                  // Some case supports her on it, though the filters may hide it.
  | unsupported

pub fn cover(results: Results, list: Shortlist, point: Point) -> Cover {
  if answer(results.found, point) is :settled(:landlord, by) { return :settled_against(by) }

  supporting = list.ids.filter(id => supports_on(results, id, point))
  if not supporting.is_empty() { return :covered(supporting) }
  if results.found.any(finding => supports_on(results, finding.case.id, point)) {
    :not_yet
  } else {
    :unsupported
  }
}

// How many of her needs the list covers, and how many it covers with a binding case.
pub fn coverage(results: Results, list: Shortlist) -> (Int, Int) {
  (
    results.needs.count(point => list.ids.any(id => supports_on(results, id, point))),
    results.needs.count(point => list.ids.any(id => supports_and_binds_on(results, id, point))),
  )
}

// The rest of this file is only for the prover.

// Each of the four things that's said of a point is said just when it's so, whatever the filters
// hide.
pub proof fn cover_is_right(
  library: Library,
  question: Question,
  filters: Filters,
  list: Shortlist,
  point: Point,
) {
  require search(library, question, filters) returns _
  require point.issue == question.issue

  spec results = search(library, question, filters)
  spec given = cover(results, list, point)
  spec is_listed = any id in list.ids { truly_supports_on(library, question, id, point) }
  spec is_reported = any case in decided_on_issue(library, question) {
    truly_supports_on(library, question, case.id, point)
  }

  claim (given is :settled_against(_)) == is_settled_against(library, question, point)
  claim if given is :settled_against(by) { answer(results.found, point) == :settled(:landlord, by) }
  claim (given is :covered(_)) == is_listed
  claim if given is :covered(ids) {
    ids == list.ids.filter(id => truly_supports_on(library, question, id, point))
  }

  claim (given is :not_yet) == (is_reported and not is_listed)

  no_means_settled(library, question, filters, point)
  prove every id in list.ids {
    supports_on(results, id, point) == truly_supports_on(library, question, id, point)
  } by {
    supports_on_is_true(library, question, filters, id, point)
  }

  prove every finding in results.found {
    supports_on(results, finding.case.id, point)
      == truly_supports_on(library, question, finding.case.id, point)
  } by {
    supports_on_is_true(library, question, filters, finding.case.id, point)
  }

  filter_same(
    list.ids,
    id => supports_on(results, id, point),
    id => truly_supports_on(library, question, id, point),
  )
  prove is_listed == not list.ids.filter(id => supports_on(results, id, point)).is_empty()
  prove is_reported == results.found.any(finding => supports_on(results, finding.case.id, point))
}

pub proof fn coverage_is_true(
  library: Library,
  question: Question,
  filters: Filters,
  list: Shortlist,
) {
  require search(library, question, filters) returns _

  spec results = search(library, question, filters)
  claim coverage(results, list) == true_coverage(library, question, list)

  prove every id in list.ids {
    every point: Point {
      supports_on(results, id, point) == truly_supports_on(library, question, id, point)
    }
  } by {
    supports_on_is_true(library, question, filters, id, point)
  }

  prove every id in list.ids {
    every point: Point {
      supports_and_binds_on(results, id, point)
        == (truly_supports_on(library, question, id, point)
          and binds_her_court(library, question, id))
    }
  } by {
    supports_on_is_true(library, question, filters, id, point)
    finds_by_id(library, question, results, id)
  }

  prove every point in results.needs {
    list.ids.any(id => supports_on(results, id, point))
      == list.ids.any(id => truly_supports_on(library, question, id, point))
  }

  prove every point in results.needs {
    list.ids.any(id => supports_and_binds_on(results, id, point)) == list.ids.any(
      id => truly_supports_on(library, question, id, point)
        and binds_her_court(library, question, id)
    )
  }

  prove coverage(results, list).0 == true_coverage(library, question, list).0
  prove coverage(results, list).1 == true_coverage(library, question, list).1
}

pub proof fn covers_no_more(results: Results, smaller: Shortlist, larger: Shortlist) {
  require every id in smaller.ids { larger.ids.has(id) or gives_no_support(results, id) }

  claim coverage(results, smaller) <= coverage(results, larger)

  prove coverage(results, smaller).0 <= coverage(results, larger).0
}

// What `coverage` counts, in the library's own terms.
pub spec fn true_coverage(library: Library, question: Question, list: Shortlist) -> (Int, Int) {
  (
    question.needs()
      .count(point => list.ids.any(id => truly_supports_on(library, question, id, point))),
    question.needs().count(
      point => list.ids.any(
        id => truly_supports_on(library, question, id, point)
          and binds_her_court(library, question, id)
      )
    ),
  )
}

spec fn binds_her_court(library: Library, question: Question, id: Text) -> Bool {
  library.cases.get(id) is some(case) and binds(case.court, question.court)
}

pub spec fn gives_no_support(results: Results, id: Text) -> Bool {
  every point: Point { not supports_on(results, id, point) }
}
