// Which cases her filters keep.
import ./cases { Case, Library }
import ./findings { Finding, Question, describes, standing_of, stands_for }
import ./topics { Fact }

pub data Filters {
  facts: List<Fact> = [],
  match_every_fact: Bool = false,
  only_favorable: Bool = false,
}

pub fn Filters.keep(self, finding: Finding) -> Bool {
  claim if @facts.is_empty() and not @only_favorable { result }

  shared = finding.case.shared_facts(@facts)
  is_similar = shared == @facts.size or (shared > 0 and not @match_every_fact)
  is_similar and (looks_favorable(finding) or not @only_favorable)
}

// An undermined case that a tenant once won stays in view, since it's the one she might cite.
fn looks_favorable(finding: Finding) -> Bool {
  if finding.standing != :undermined { return finding.favors(:tenant) }
  finding.rulings.any(ruling => ruling.favors == :tenant)
}

// The rest of this file is only for the prover.

pub spec fn passes(library: Library, case: Case, question: Question, filters: Filters) -> Bool {
  is_like_hers = if filters.match_every_fact {
    every fact in filters.facts { case.facts.has(fact) }
  } else {
    filters.facts.is_empty() or any fact in filters.facts { case.facts.has(fact) }
  }

  is_a_win = if standing_of(library, case, question) == :undermined {
    any holding in case.holdings {
      holding.point.issue == question.issue and holding.favors == :tenant
    }
  } else {
    stands_for(library, case, question, :tenant)
  }

  is_like_hers and (is_a_win or not filters.only_favorable)
}

pub proof fn keeps_what_passes(
  library: Library,
  finding: Finding,
  question: Question,
  filters: Filters,
) {
  require describes(library, finding, finding.case, question)
  claim filters.keep(finding) == passes(library, finding.case, question, filters)
}
