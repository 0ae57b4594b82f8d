// Narrows the cases to those that the student wants, and keeps sight of those that she doesn't.
import time { Date }
import ./cases { Case, Library, Side }
import ./courts { binds }
import ./findings {
  Finding, Question, Standing, describes, find, has_marks, is_complete, needs_are_met_rightly,
  on_point, stands_for, stands_on_marked,
}
import ./topics { Fact, Point }

pub data Filters {
  facts: List<Fact> = [],
  needs_every_fact: Bool = false,
  only_favorable: Bool = false,
}

pub data Results {
  // Every case on the issue, and then those that pass the filters. Both have the strongest first.
  found: List<Finding>,
  shown: List<Finding>,
  // These two are about everything that was found, whatever the filters hide.
  binding_against: List<Finding>,
  strongest_against: Finding?,
  // The issue's points that she has marked, in the order of its answers.
  needs: List<Point>,
}

pub fn shared_facts(case: Case, facts: [Fact]) -> Int { facts.count(fact => case.facts.has(fact)) }

// A binding case outweighs any other. Then comes the higher court, the closer facts and the later
// day.
pub fn strength(finding: Finding, facts: [Fact]) -> (Bool, Int, Int, Date) {
  case = finding.case
  (finding.standing == :binding, Int(case.court.level), shared_facts(case, facts), case.decided)
}

pub fn Filters.keep(self, finding: Finding) -> Bool {
  claim if @facts.is_empty() and not @only_favorable { result }

  shared = shared_facts(finding.case, @facts)
  is_similar = shared == @facts.size or (shared > 0 and not @needs_every_fact)
  is_similar and (looks_favorable(finding) or not @only_favorable)
}

// An undermined case that a tenant once won stays in view, since it's the one she might cite.
fn looks_favorable(finding: Finding) -> Bool {
  if finding.standing != :undermined { return finding.favors(:tenant) }
  finding.rulings.any(ruling => ruling.favors == :tenant)
}

pub fn search(library: Library, question: Question, filters: Filters) -> Results {
  // What goes the other way is the same whichever cases the filters hide.
  claim cases_of(result.binding_against) == cases_against(library, question)
  claim is_strongest_against(library, question, filters.facts, result.strongest_against)

  // Those cases come with the very standing and rulings that they have in the piles.
  claim every finding in result.binding_against { result.found.has(finding) }
  claim if result.strongest_against is some(strongest) { result.found.has(strongest) }

  // Sorting loses no case, and only a filter hides one.
  claim is_permutation(result.found.map(finding => finding.case), on_point(library, question))
  claim is_complete(library, result.found, question)
  claim is_permutation(result.found, find(library, question))
  claim result.shown == result.found.filter(finding => filters.keep(finding))
  claim result.needs == question.needs()

  // The claims above say nothing of a search that crashes or hangs, so these rule that out.
  claim never panics except ["deep recursion"]
  claim terminates

  found = strongest_first(find(library, question), filters.facts)
  Results {
    shown: found.filter(finding => filters.keep(finding)),
    binding_against: binding_against(library, question),
    strongest_against: strongest_against(library, question, filters.facts),
    needs: question.needs(),
    found,
  }
}

fn strongest_first(found: [Finding], facts: [Fact]) -> List<Finding> {
  claim is_permutation(result, found)

  found.sorted_by(finding => strength(finding, facts)).reversed()
}

fn binding_against(library: Library, question: Question) -> List<Finding> {
  claim cases_of(result) == cases_against(library, question)
  claim every finding in result { find(library, question).has(finding) }

  found = find(library, question)
  proof picks_by_case(
    found,
    finding => finding.standing == :binding and finding.favors(:landlord),
    case => binds_against(library, case, question),
  )
  found.filter(finding => finding.standing == :binding and finding.favors(:landlord))
}

fn strongest_against(library: Library, question: Question, facts: [Fact]) -> Finding? {
  claim is_strongest_against(library, question, facts, result)
  claim if result is some(strongest) { find(library, question).has(strongest) }

  // A case that merely persuades is never shown as her worst threat while one that binds exists,
  // unless it's against her on a point that she needs, and the one that binds isn't.
  claim every case in on_point(library, question) {
    if binds_against(library, case, question) {
      result is some(strongest)
        and (binds(strongest.case.court, question.court)
          or (threatens(library, strongest.case, question)
            and not threatens(library, case, question)))
    }
  }

  (found, needs) = (find(library, question), question.needs())
  prove every finding in found {
    finding.wins_any(needs, :landlord) == threatens(library, finding.case, question)
  } by {
    needs_are_met_rightly(library, finding, question, :landlord)
  }

  found
    .filter(finding => finding.favors(:landlord))
    .max_by(finding => (finding.wins_any(needs, :landlord), strength(finding, facts)))
}

pub fn Results.shown_as(self, standing: Standing) -> List<Finding> {
  @shown.filter(finding => finding.standing == standing)
}

pub fn Results.count_of(self, standing: Standing) -> Int {
  @found.count(finding => finding.standing == standing)
}

pub fn Results.hidden_against(self) -> Int {
  @binding_against.count(finding => not @shown.has(finding))
}

// Until she has marked one of the issue's points, they all matter.
pub fn Results.matters(self, point: Point) -> Bool { @needs.is_empty() or @needs.has(point) }

// Whether she has marked some points, and the case stands for `side` on none of them.
pub fn Results.is_beside_the_point(self, finding: Finding, side: Side) -> Bool {
  not @needs.is_empty() and not finding.wins_any(@needs, side)
}

pub fn Results.finding(self, id: Str) -> Finding? {
  @found.first_where(finding => finding.case.id == id)
}

// The rest of this file is only for the prover.

// A pile has each case of its standing that passes the filters, once, and no other. Its tally also
// counts those that don't pass.
pub proof fn piles_are_right(
  library: Library,
  question: Question,
  filters: Filters,
  standing: Standing,
) {
  require search(library, question, filters) returns _

  spec results = search(library, question, filters)
  spec pile = results.shown_as(standing)
  spec due =
    on_point(library, question).filter(case => standing_of(library, case, question) == standing)
  claim results.count_of(standing) == due.size
  claim is_permutation(cases_of(pile), due.filter(case => passes(library, case, question, filters)))
  claim every finding in pile { describes(library, finding, finding.case, question) }

  // With no filters, no case is left out.
  claim if filters.facts.is_empty() and not filters.only_favorable {
    is_permutation(cases_of(pile), due)
  }

  found = results.found
  cases = on_point(library, question)
  prove every finding in found {
    filters.keep(finding) == passes(library, finding.case, question, filters)
  } by {
    keeps_what_passes(library, finding, question, filters)
  }

  picks_in_any_order(
    found,
    cases,
    finding => finding.standing == standing,
    case => standing_of(library, case, question) == standing,
  )
  alike = found.filter(finding => finding.standing == standing)
  picks_in_any_order(
    alike,
    due,
    finding => filters.keep(finding),
    case => passes(library, case, question, filters),
  )
  filters_commute(found, finding => filters.keep(finding), finding => finding.standing == standing)
  prove identical(pile, alike.filter(finding => filters.keep(finding)))
  prove every finding in pile { found.has(finding) }
}

// A listed case has the same rulings, chains and doubts under any filters.
pub proof fn findings_ignore_filters(
  library: Library,
  question: Question,
  filters: Filters,
  others: Filters,
  id: Text,
) {
  require search(library, question, filters) returns _
  require search(library, question, others) returns _
  claim search(library, question, filters).finding(id)
    == search(library, question, others).finding(id)

  (these, those) = (search(library, question, filters), search(library, question, others))
  prove every finding in these.found {
    find(library, question).has(finding) and those.found.has(finding)
  }

  prove every finding in those.found {
    find(library, question).has(finding) and these.found.has(finding)
  }
}

// Marks change no pile or its order, and nothing about the binding cases that go the other way. The
// answers are worked out from `found` alone.
pub proof fn marks_change_no_law(
  library: Library,
  question: Question,
  filters: Filters,
  marked: List<Point>,
) {
  require search(library, question, filters) returns _
  require search(library, Question { ..question, marked }, filters) returns _

  spec these = search(library, question, filters)
  spec those = search(library, Question { ..question, marked }, filters)
  claim these.found == those.found and these.shown == those.shown
  claim these.binding_against == those.binding_against
}

// A case against her is said to be on no point that she needs just if that's so.
pub proof fn notes_are_right(
  library: Library,
  question: Question,
  filters: Filters,
  finding: Finding,
) {
  require search(library, question, filters) returns _
  require search(library, question, filters).found.has(finding)
  claim search(library, question, filters).is_beside_the_point(finding, :landlord)
    == (has_marks(question) and not threatens(library, finding.case, question))

  needs_are_met_rightly(library, finding, question, :landlord)
}

// The binding cases against her that are counted as hidden are just those that the filters hide.
pub proof fn hidden_cases_are_counted(library: Library, question: Question, filters: Filters) {
  spec results = search(library, question, filters)
  claim results.hidden_against()
    == cases_against(library, question).count(case => not passes(library, case, question, filters))

  prove every finding in results.binding_against {
    results.shown.has(finding) == passes(library, finding.case, question, filters)
  } by {
    prove results.found.has(finding)
    keeps_what_passes(library, finding, question, filters)
  }

  picks_by_case(
    results.binding_against,
    finding => not results.shown.has(finding),
    case => not passes(library, case, question, filters),
  )
}

spec fn standing_of(library: Library, case: Case, question: Question) -> Standing {
  stands =
    stands_for(library, case, question, :tenant) or stands_for(library, case, question, :landlord)
  if not stands { return :undermined }
  if binds(case.court, question.court) { :binding } else { :persuasive }
}

spec fn passes(library: Library, case: Case, question: Question, filters: Filters) -> Bool {
  is_like_hers = if filters.needs_every_fact {
    every fact in filters.facts { case.facts.has(fact) }
  } else {
    filters.facts.is_empty() or any fact in filters.facts { case.facts.has(fact) }
  }

  is_a_win = if standing_of(library, case, question) == :undermined {
    any holding in case.holdings {
      holding.point.issue == question.issue and holding.favors == :tenant
    }
  } else {
    stands_for(library, case, question, :tenant)
  }

  is_like_hers and (is_a_win or not filters.only_favorable)
}

proof fn keeps_what_passes(
  library: Library,
  finding: Finding,
  question: Question,
  filters: Filters,
) {
  require describes(library, finding, finding.case, question)
  claim filters.keep(finding) == passes(library, finding.case, question, filters)
}

spec fn cases_against(library: Library, question: Question) -> [Case] {
  on_point(library, question).filter(case => binds_against(library, case, question))
}

spec fn binds_against(library: Library, case: Case, question: Question) -> Bool {
  binds(case.court, question.court) and stands_for(library, case, question, :landlord)
}

pub spec fn cases_of(found: [Finding]) -> [Case] { found.map(finding => finding.case) }

// Two tests that agree, one of a finding and one of its case, pick out the same cases.
proof fn picks_by_case(found: [Finding], keeps: fn(Finding) -> Bool, picks: fn(Case) -> Bool) {
  require every finding in found { keeps(finding) == picks(finding.case) }
  claim cases_of(found.filter(keeps)) == cases_of(found).filter(picks)
  claim found.count(keeps) == cases_of(found).count(picks)

  if found.size > 0 { picks_by_case(found[1..], keeps, picks) }
}

pub proof fn picks_in_any_order(
  found: [Finding],
  cases: [Case],
  keeps: fn(Finding) -> Bool,
  picks: fn(Case) -> Bool,
) {
  require is_permutation(cases_of(found), cases)
  require every finding in found { keeps(finding) == picks(finding.case) }
  claim is_permutation(cases_of(found.filter(keeps)), cases.filter(picks))
  claim found.count(keeps) == cases.filter(picks).size

  picks_by_case(found, keeps, picks)

  // That's for the findings' own order, and a filter treats any other order alike.
  permutation_filter(cases_of(found), cases, picks)
}

proof fn filters_commute(
  found: [Finding],
  first: fn(Finding) -> Bool,
  second: fn(Finding) -> Bool,
) {
  claim identical(found.filter(first).filter(second), found.filter(second).filter(first))
}

// If any case stands against her, one of them is put forward, and no other outweighs it.
spec fn is_strongest_against(
  library: Library,
  question: Question,
  facts: [Fact],
  chosen: Finding?,
) -> Bool {
  cases = on_point(library, question)
  strongest = chosen
    else return every case in cases { not stands_for(library, case, question, :landlord) }

  cases.has(strongest.case)
    and stands_for(library, strongest.case, question, :landlord)
    and every case in cases {
      if stands_for(library, case, question, :landlord) {
        (threatens(library, case, question), weight(case, question, facts))
          <= (threatens(library, strongest.case, question), weight(strongest.case, question, facts))
      }
    }
}

spec fn threatens(library: Library, case: Case, question: Question) -> Bool {
  stands_on_marked(library, case, question, :landlord)
}

spec fn weight(case: Case, question: Question, facts: [Fact]) -> (Bool, Int, Int, Date) {
  shared = facts.count(fact => case.facts.has(fact))
  (binds(case.court, question.court), Int(case.court.level), shared, case.decided)
}
