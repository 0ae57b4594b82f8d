// Why Suggest can't fill an empty place.
import ./cases { Library }
import ./filters { Filters }
import ./findings { Question, decided_on_issue }
import ./search { Results, search }
import ./shortlist { Shortlist }
import ./suggest { candidates }
import ./support { supports_her, supports_her_is_true, truly_supports_her }

pub type Shortfall = hidden_by_filters | no_more_cases

// Returns none if the list is full, or there's a case to suggest.
pub fn shortfall(results: Results, list: Shortlist) -> Shortfall? {
  if list.is_full() or not candidates(results, list).is_empty() { return none }
  if results.found.any(
    finding => supports_her(results, finding) and not list.ids.has(finding.case.id)
  ) {
    :hidden_by_filters
  } else {
    :no_more_cases
  }
}

// The rest of this file is only for the prover.

// She's told to clear her filters just if that would find her a case.
pub proof fn shortfall_is_right(
  library: Library,
  question: Question,
  filters: Filters,
  list: Shortlist,
) {
  require search(library, question, filters) returns _

  spec results = search(library, question, filters)
  spec is_stuck = list.ids.size < 3 and every finding in results.shown {
    list.ids.has(finding.case.id) or not truly_supports_her(library, question, finding.case.id)
  }

  spec has_more = any case in decided_on_issue(library, question) {
    not list.ids.has(case.id) and truly_supports_her(library, question, case.id)
  }

  claim (shortfall(results, list) == :hidden_by_filters) == (is_stuck and has_more)
  claim (shortfall(results, list) == :no_more_cases) == (is_stuck and not has_more)

  supports_her_is_true(library, question, filters)
  prove has_more == any finding in results.found {
    supports_her(results, finding) and not list.ids.has(finding.case.id)
  }

  prove every finding in candidates(results, list) {
    results.shown.has(finding)
      and supports_her(results, finding)
      and not list.ids.has(finding.case.id)
  }

  if candidates(results, list).first() is some(best) {
    prove results.shown.has(best) and results.found.has(best)
    prove not is_stuck
  }

  prove is_stuck == (not list.is_full() and candidates(results, list).is_empty())
}
