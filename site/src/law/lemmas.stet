// General facts about picking from a list of findings. They hold no rule of the law, and are only
// for the prover.
import ./cases { Case }
import ./findings { Finding }

pub spec fn cases_of(found: [Finding]) -> [Case] { found.map(finding => finding.case) }

// Two tests that agree, one of a finding and one of its case, pick out the same cases.
pub proof fn picks_by_case(found: [Finding], keeps: fn(Finding) -> Bool, picks: fn(Case) -> Bool) {
  require every finding in found { keeps(finding) == picks(finding.case) }
  claim cases_of(found.filter(keeps)) == cases_of(found).filter(picks)
  claim found.count(keeps) == cases_of(found).count(picks)

  if found.size > 0 { picks_by_case(found[1..], keeps, picks) }
}

pub proof fn picks_in_any_order(
  found: [Finding],
  cases: [Case],
  keeps: fn(Finding) -> Bool,
  picks: fn(Case) -> Bool,
) {
  require is_permutation(cases_of(found), cases)
  require every finding in found { keeps(finding) == picks(finding.case) }
  claim is_permutation(cases_of(found.filter(keeps)), cases.filter(picks))
  claim found.count(keeps) == cases.filter(picks).size

  picks_by_case(found, keeps, picks)

  // That's for the findings' own order, and a filter treats any other order alike.
  permutation_filter(cases_of(found), cases, picks)
}

pub proof fn filters_commute(
  found: [Finding],
  first: fn(Finding) -> Bool,
  second: fn(Finding) -> Bool,
) {
  claim identical(found.filter(first).filter(second), found.filter(second).filter(first))
}
