// The cases against her: those that bind her court, and the strongest. No filter can hide them.
import time { Date }
import ./cases { Case, Library }
import ./courts { binds }
import ./findings {
  Finding, Question, decided_on_issue, find, needs_are_met_rightly, stands_for, stands_on_a_need,
  strength,
}
import ./lemmas { cases_of, picks_by_case }
import ./topics { Fact }

pub fn binding_against(library: Library, question: Question) -> List<Finding> {
  claim cases_of(result) == cases_against(library, question)
  claim every finding in result { find(library, question).has(finding) }

  found = find(library, question)
  proof picks_by_case(
    found,
    finding => finding.standing == :binding and finding.favors(:landlord),
    case => binds_against(library, case, question),
  )
  found.filter(finding => finding.standing == :binding and finding.favors(:landlord))
}

pub fn strongest_against(library: Library, question: Question, facts: [Fact]) -> Finding? {
  claim is_strongest_against(library, question, facts, result)
  claim if result is some(strongest) { find(library, question).has(strongest) }

  // A case that merely persuades is never shown as her worst threat while one that binds exists,
  // unless it's against her on a point that she needs, and the one that binds isn't.
  claim every case in decided_on_issue(library, question) {
    if binds_against(library, case, question) {
      result is some(strongest)
        and (binds(strongest.case.court, question.court)
          or (threatens(library, strongest.case, question)
            and not threatens(library, case, question)))
    }
  }

  (found, needs) = (find(library, question), question.needs())
  prove every finding in found {
    finding.wins_any(needs, :landlord) == threatens(library, finding.case, question)
  } by {
    needs_are_met_rightly(library, finding, question, :landlord)
  }

  found
    .filter(finding => finding.favors(:landlord))
    .max_by(finding => (finding.wins_any(needs, :landlord), strength(finding, facts)))
}

// The rest of this file is only for the prover.

pub spec fn cases_against(library: Library, question: Question) -> [Case] {
  decided_on_issue(library, question).filter(case => binds_against(library, case, question))
}

spec fn binds_against(library: Library, case: Case, question: Question) -> Bool {
  binds(case.court, question.court) and stands_for(library, case, question, :landlord)
}

// If any case stands against her, one of them is put forward, and no other outweighs it.
pub spec fn is_strongest_against(
  library: Library,
  question: Question,
  facts: [Fact],
  chosen: Finding?,
) -> Bool {
  cases = decided_on_issue(library, question)
  strongest = chosen
    else return every case in cases { not stands_for(library, case, question, :landlord) }

  cases.has(strongest.case)
    and stands_for(library, strongest.case, question, :landlord)
    and every case in cases {
      if stands_for(library, case, question, :landlord) {
        (threatens(library, case, question), weight(case, question, facts))
          <= (threatens(library, strongest.case, question), weight(strongest.case, question, facts))
      }
    }
}

pub spec fn threatens(library: Library, case: Case, question: Question) -> Bool {
  stands_on_a_need(library, case, question, :landlord)
}

spec fn weight(case: Case, question: Question, facts: [Fact]) -> (Bool, Int, Int, Date) {
  shared = facts.count(fact => case.facts.has(fact))
  (binds(case.court, question.court), Int(case.court.level), shared, case.decided)
}
