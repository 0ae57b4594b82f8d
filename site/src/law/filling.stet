// Proves that Suggest fills the shortlist as well as it can be filled. It's only for the prover.
import ./cases { Library }
import ./courts { binds }
import ./findings { Finding, Question }
import ./search { Filters, Results, search }
import ./shortlist {
  Shortlist, binds_on, covers, filled, finds_by_id, help_is_true, helps_on, is_support,
}
import ./topics { Point }

// After Suggest, no other way of filling the empty places from the shown cases covers more of the
// points that she needs. Nor does one that covers as many cover more of them with binding cases.
pub proof fn suggestions_cover_the_most(
  library: Library,
  question: Question,
  filters: Filters,
  list: Shortlist,
  after: Shortlist,
  other: Shortlist,
) {
  require search(library, question, filters) returns _

  spec results = search(library, question, filters)
  claim if is_filling(other.ids, list.ids, results.shown) and filled(list, results) == after {
    true_coverage(library, question, other) <= true_coverage(library, question, after)
  }

  idle_cases_cover_nothing(library, question, filters)
  coverage_is_true(library, question, filters, other)
  coverage_is_true(library, question, filters, after)
  if is_filling(other.ids, list.ids, results.shown) { shown_cases_are_rivals(results, list, other) }
}

// What `coverage` counts, in the library's own terms.
spec fn true_coverage(library: Library, question: Question, list: Shortlist) -> (Int, Int) {
  (
    question.needs().count(point => list.ids.any(id => covers(library, question, id, point))),
    question.needs().count(
      point => list.ids.any(
        id => covers(library, question, id, point) and binds_her_court(library, question, id)
      )
    ),
  )
}

spec fn binds_her_court(library: Library, question: Question, id: Text) -> Bool {
  library.cases.get(id) is some(case) and binds(case.court, question.court)
}

// The list has all of her own choices, and its other cases are among those that were offered.
pub spec fn is_filling(ids: [Text], chosen: [Text], offered: [Finding]) -> Bool {
  every id in chosen { ids.has(id) } and every id in ids {
    chosen.has(id) or any finding in offered { finding.case.id == id }
  }
}

// The same, except that it may also have cases that cover nothing.
spec fn is_rival(results: Results, ids: [Text], chosen: [Text], offered: [Finding]) -> Bool {
  every id in chosen { ids.has(id) } and every id in ids {
    chosen.has(id)
      or any finding in offered { finding.case.id == id }
      or covers_nothing(results, id)
  }
}

spec fn covers_nothing(results: Results, id: Text) -> Bool {
  every point: Point { not helps_on(results, id, point) }
}

pub spec fn is_best(results: Results, best: Shortlist, chosen: [Text], offered: [Finding]) -> Bool {
  every other: Shortlist {
    if is_rival(results, other.ids, chosen, offered) {
      other.coverage(results) <= best.coverage(results)
    }
  }
}

proof fn covers_no_more(results: Results, smaller: Shortlist, larger: Shortlist) {
  require every id in smaller.ids { larger.ids.has(id) or covers_nothing(results, id) }

  claim smaller.coverage(results) <= larger.coverage(results)

  prove smaller.coverage(results).0 <= larger.coverage(results).0
}

pub proof fn cannot_be_bettered(results: Results, list: Shortlist, offered: [Finding]) {
  require list.is_full() or offered.is_empty()
  claim is_best(results, list, list.ids, offered)

  prove every other: Shortlist {
    if is_rival(results, other.ids, list.ids, offered) {
      other.coverage(results) <= list.coverage(results)
    }
  } by {
    if is_rival(results, other.ids, list.ids, offered) { covers_no_more(results, other, list) }
  }
}

// Any filling either has the first candidate or doesn't.
pub proof fn one_of_two_is_best(
  results: Results,
  list: Shortlist,
  offered: [Finding],
  longer: Shortlist,
  with_first: Shortlist,
  without: Shortlist,
) {
  require offered.size > 0
  require is_filling(longer.ids, list.ids, offered[..1]) and longer.ids.has(offered[0].case.id)
  require is_best(results, with_first, longer.ids, offered[1..])
  require is_best(results, without, list.ids, offered[1..])
  claim every other: Shortlist {
    if is_rival(results, other.ids, list.ids, offered) {
      other.coverage(results) <= with_first.coverage(results)
        or other.coverage(results) <= without.coverage(results)
    }
  }

  prove every other: Shortlist {
    if is_rival(results, other.ids, list.ids, offered) {
      if other.ids.has(offered[0].case.id) {
        is_rival(results, other.ids, longer.ids, offered[1..])
      } else {
        is_rival(results, other.ids, list.ids, offered[1..])
      }
    }
  }
}

// If leaving out the first candidate leaves a place empty, then taking it costs no other case.
pub proof fn fuller_covers_no_less(
  results: Results,
  list: Shortlist,
  offered: [Finding],
  with_first: Shortlist,
  without: Shortlist,
) {
  require offered.size > 0
  require is_filling(with_first.ids, list.ids, offered)
    and is_filling(without.ids, list.ids, offered[1..])
  require with_first.is_full()
    or every finding in offered[1..] { with_first.ids.has(finding.case.id) }
  require without.is_full() or every finding in offered[1..] { without.ids.has(finding.case.id) }
  claim without.is_full() or without.coverage(results) <= with_first.coverage(results)

  if not without.is_full() {
    prove every id in with_first.ids { id == offered[0].case.id or without.ids.has(id) }
    prove every id in without.ids { with_first.ids.has(id) }
    covers_no_more(results, without, with_first)
  }
}

proof fn idle_cases_cover_nothing(library: Library, question: Question, filters: Filters) {
  require search(library, question, filters) returns _

  spec results = search(library, question, filters)
  claim every finding in results.shown {
    is_support(results, finding) or covers_nothing(results, finding.case.id)
  }

  prove every finding in results.found {
    is_support(results, finding) or covers_nothing(results, finding.case.id)
  }

  prove every finding in results.shown { results.found.has(finding) }
}

proof fn shown_cases_are_rivals(results: Results, list: Shortlist, other: Shortlist) {
  require is_filling(other.ids, list.ids, results.shown)
  require every finding in results.shown {
    is_support(results, finding) or covers_nothing(results, finding.case.id)
  }

  claim is_rival(results, other.ids, list.ids, list.candidates(results))
}

proof fn coverage_is_true(library: Library, question: Question, filters: Filters, list: Shortlist) {
  require search(library, question, filters) returns _

  spec results = search(library, question, filters)
  claim list.coverage(results) == true_coverage(library, question, list)

  prove every id in list.ids {
    every point: Point {
      helps_on(results, id, point) == covers(library, question, id, point)
    }
  } by {
    help_is_true(library, question, filters, id, point)
  }

  prove every id in list.ids {
    every point: Point {
      binds_on(results, id, point)
        == (covers(library, question, id, point) and binds_her_court(library, question, id))
    }
  } by {
    help_is_true(library, question, filters, id, point)
    finds_by_id(library, question, results, id)
  }

  prove every point in results.needs {
    list.ids.any(id => helps_on(results, id, point))
      == list.ids.any(id => covers(library, question, id, point))
  }

  prove every point in results.needs {
    list.ids.any(id => binds_on(results, id, point)) == list.ids.any(
      id => covers(library, question, id, point) and binds_her_court(library, question, id)
    )
  }

  prove list.coverage(results).0 == true_coverage(library, question, list).0
  prove list.coverage(results).1 == true_coverage(library, question, list).1
}
