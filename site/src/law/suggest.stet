// How "Suggest cases" fills the empty places of the shortlist.
import ./cases { Library }
import ./cover { coverage, coverage_is_true, covers_no_more, gives_no_support, true_coverage }
import ./filters { Filters }
import ./findings { Finding, Question }
import ./search { Results, search }
import ./shortlist { Shortlist, places }
import ./support { supports_her, supports_her_is_true, truly_supports_her }

// Returns the list with as many of its places filled as can be.
pub fn suggest(results: Results, list: Shortlist) -> Shortlist {
  // Her own choices keep their places, and whatever is added passes the filters and supports her.
  claim list.ids.size <= result.ids.size and result.ids[..list.ids.size] == list.ids
  claim every id in result.ids {
    list.ids.has(id)
      or any finding in results.shown { finding.case.id == id and supports_her(results, finding) }
  }

  // A place is only left empty if there's no such case to put in it.
  claim result.ids.size == places or every finding in results.shown {
    if supports_her(results, finding) { result.ids.has(finding.case.id) }
  }

  // No other way of filling the places covers more of her needs, or as many with more that bind.
  claim is_best(results, result, list.ids, candidates(results, list))
  claim never panics except ["deep recursion"]
  claim terminates

  best_filling(results, list, candidates(results, list))
}

// The cases that pass the filters and support her, best first. Among those that bind, and among
// those that don't, a case that also has a point against her comes last.
pub fn candidates(results: Results, list: Shortlist) -> List<Finding> {
  claim is_permutation(
    result,
    results.shown.filter(
      finding => supports_her(results, finding) and not list.ids.has(finding.case.id)
    ),
  )

  results.shown
    .filter(finding => supports_her(results, finding) and not list.ids.has(finding.case.id))
    .sorted_by(finding => (finding.standing != :binding, finding.favors(:landlord)))
}

// Tries each way of filling the empty places, since taking the best case for one place at a time
// can leave a point uncovered. A tie goes to the way that has the earlier candidate.
fn best_filling(results: Results, list: Shortlist, offered: [Finding]) -> Shortlist {
  proved require every finding in offered { finding.favors(:tenant) }
  claim list.ids.size <= result.ids.size and result.ids[..list.ids.size] == list.ids
  claim is_filling(result.ids, list.ids, offered)
  claim result.is_full() or every finding in offered { result.ids.has(finding.case.id) }
  claim is_best(results, result, list.ids, offered)
  claim never panics except ["deep recursion"]
  claim terminates

  if list.is_full() or offered.is_empty() {
    proof cannot_be_bettered(results, list, offered)
    return copy list
  }

  var longer = copy list
  longer.add(offered[0])
  with_first = best_filling(results, longer, offered[1..])
  if results.needs.is_empty() { return with_first }

  without = best_filling(results, list, offered[1..])
  proof one_of_two_is_best(results, list, offered, longer, with_first, without)
  proof fuller_covers_no_less(results, list, offered, with_first, without)
  if without.is_full() and coverage(results, without) > coverage(results, with_first) {
    without
  } else {
    with_first
  }
}

// The rest of this file is only for the prover.

// Whatever Suggest adds supports her.
pub proof fn suggestions_support_her(
  library: Library,
  question: Question,
  filters: Filters,
  list: Shortlist,
) {
  require search(library, question, filters) returns _
  claim every id in suggest(search(library, question, filters), list).ids {
    list.ids.has(id) or truly_supports_her(library, question, id)
  }

  supports_her_is_true(library, question, filters)
  results = search(library, question, filters)
  prove every finding in results.shown {
    if supports_her(results, finding) { truly_supports_her(library, question, finding.case.id) }
  }
}

// After Suggest, no other way of filling the empty places from the shown cases covers more of the
// points that she needs. Nor does one that covers as many cover more of them with binding cases.
pub proof fn suggestions_cover_the_most(
  library: Library,
  question: Question,
  filters: Filters,
  list: Shortlist,
  after: Shortlist,
  other: Shortlist,
) {
  require search(library, question, filters) returns _

  spec results = search(library, question, filters)
  claim if is_filling(other.ids, list.ids, results.shown) and suggest(results, list) == after {
    true_coverage(library, question, other) <= true_coverage(library, question, after)
  }

  other_cases_give_no_support(library, question, filters)
  coverage_is_true(library, question, filters, other)
  coverage_is_true(library, question, filters, after)
  if is_filling(other.ids, list.ids, results.shown) {
    shown_cases_are_alternatives(results, list, other)
  }
}

// The list has all of her own choices, and its other cases are among those that were offered.
spec fn is_filling(ids: [Text], chosen: [Text], offered: [Finding]) -> Bool {
  every id in chosen { ids.has(id) } and every id in ids {
    chosen.has(id) or any finding in offered { finding.case.id == id }
  }
}

// The same, except that it may also have cases that give no support.
spec fn is_alternative(results: Results, ids: [Text], chosen: [Text], offered: [Finding]) -> Bool {
  every id in chosen { ids.has(id) } and every id in ids {
    chosen.has(id)
      or any finding in offered { finding.case.id == id }
      or gives_no_support(results, id)
  }
}

spec fn is_best(results: Results, best: Shortlist, chosen: [Text], offered: [Finding]) -> Bool {
  every other: Shortlist {
    if is_alternative(results, other.ids, chosen, offered) {
      coverage(results, other) <= coverage(results, best)
    }
  }
}

proof fn cannot_be_bettered(results: Results, list: Shortlist, offered: [Finding]) {
  require list.is_full() or offered.is_empty()
  claim is_best(results, list, list.ids, offered)

  prove every other: Shortlist {
    if is_alternative(results, other.ids, list.ids, offered) {
      coverage(results, other) <= coverage(results, list)
    }
  } by {
    if is_alternative(results, other.ids, list.ids, offered) {
      covers_no_more(results, other, list)
    }
  }
}

// Any filling either has the first candidate or doesn't.
proof fn one_of_two_is_best(
  results: Results,
  list: Shortlist,
  offered: [Finding],
  longer: Shortlist,
  with_first: Shortlist,
  without: Shortlist,
) {
  require offered.size > 0
  require is_filling(longer.ids, list.ids, offered[..1]) and longer.ids.has(offered[0].case.id)
  require is_best(results, with_first, longer.ids, offered[1..])
  require is_best(results, without, list.ids, offered[1..])
  claim every other: Shortlist {
    if is_alternative(results, other.ids, list.ids, offered) {
      coverage(results, other) <= coverage(results, with_first)
        or coverage(results, other) <= coverage(results, without)
    }
  }

  prove every other: Shortlist {
    if is_alternative(results, other.ids, list.ids, offered) {
      if other.ids.has(offered[0].case.id) {
        is_alternative(results, other.ids, longer.ids, offered[1..])
      } else {
        is_alternative(results, other.ids, list.ids, offered[1..])
      }
    }
  }
}

// If leaving out the first candidate leaves a place empty, then taking it costs no other case.
proof fn fuller_covers_no_less(
  results: Results,
  list: Shortlist,
  offered: [Finding],
  with_first: Shortlist,
  without: Shortlist,
) {
  require offered.size > 0
  require is_filling(with_first.ids, list.ids, offered)
    and is_filling(without.ids, list.ids, offered[1..])
  require with_first.is_full()
    or every finding in offered[1..] { with_first.ids.has(finding.case.id) }
  require without.is_full() or every finding in offered[1..] { without.ids.has(finding.case.id) }
  claim without.is_full() or coverage(results, without) <= coverage(results, with_first)

  if not without.is_full() {
    prove every id in with_first.ids { id == offered[0].case.id or without.ids.has(id) }
    prove every id in without.ids { with_first.ids.has(id) }
    covers_no_more(results, without, with_first)
  }
}

proof fn other_cases_give_no_support(library: Library, question: Question, filters: Filters) {
  require search(library, question, filters) returns _

  spec results = search(library, question, filters)
  claim every finding in results.shown {
    supports_her(results, finding) or gives_no_support(results, finding.case.id)
  }

  prove every finding in results.found {
    supports_her(results, finding) or gives_no_support(results, finding.case.id)
  }

  prove every finding in results.shown { results.found.has(finding) }
}

proof fn shown_cases_are_alternatives(results: Results, list: Shortlist, other: Shortlist) {
  require is_filling(other.ids, list.ids, results.shown)
  require every finding in results.shown {
    supports_her(results, finding) or gives_no_support(results, finding.case.id)
  }

  claim is_alternative(results, other.ids, list.ids, candidates(results, list))
}
