// Sorts the cases on an issue into binding, persuasive and undermined, for one court on one day.
import time { Date }
import ./cases { Case, CasePoint, Holding, Library, Side }
import ./courts { Court, binds }
import ./overruling { Chain, chains, explains, has_fallen, traces_every_ground, traces_every_way }
import ./topics { Fact, Issue, Point }
import ./treatments { treatments }

// Her needs are the points that she has marked with "She needs this". `all_needs` has those of
// every issue.
pub data Question { issue: Issue, court: Court, date: Date, all_needs: List<Point> = [] }

// Her needs on this issue, in the order of its answers.
pub fn Question.needs(self) -> List<Point> {
  claim result.is_empty() == not has_needs(self)
  claim every point: Point {
    result.has(point) == (point.issue == @issue and @all_needs.has(point))
  }

  @issue.points().filter(point => @all_needs.has(point))
}

pub table Standing | title: Str {
  binding          | "Binding"
  persuasive       | "Persuasive"
  undermined       | "Undermined"
}

// A holding, and what had become of it by the day in question.
pub data Ruling {
  key point: Point,
  favors: Side,
  rule: Text,
  chains: List<Chain>,
  doubted_by: List<Text>,
}

// A case as it bears on a question. It has only the rulings that are on the question's issue.
pub data Finding { case: Case, standing: Standing, rulings: List<Ruling> }

pub fn Ruling.stands(self) -> Bool { @chains.is_empty() }

// A point that has fallen is for neither side, whoever won it.
pub fn Ruling.stands_for(self, side: Side) -> Bool { @stands() and @favors == side }

pub fn Finding.rulings_for(self, side: Side) -> List<Ruling> {
  @rulings.filter(ruling => ruling.stands_for(side))
}

// A case with two points that stand can favor both sides.
pub fn Finding.favors(self, side: Side) -> Bool { @rulings.any(ruling => ruling.stands_for(side)) }

pub fn Finding.wins_any(self, points: [Point], side: Side) -> Bool {
  @rulings.any(ruling => ruling.stands_for(side) and points.has(ruling.point))
}

// Whom the case favors on one point, if it has a ruling there that stands.
pub fn Finding.side_on(self, point: Point) -> Side? {
  claim (result is none)
    == not @rulings.any(ruling => ruling.point == point and ruling.chains.is_empty())
  claim if result is some(side) {
    any ruling in @rulings {
      ruling.point == point and ruling.chains.is_empty() and ruling.favors == side
    }
  }

  @rulings.first_where(ruling => ruling.point == point and ruling.stands())?.favors
}

// A binding case outweighs any other. Then comes the higher court, the closer facts and the later
// day.
pub fn strength(finding: Finding, facts: [Fact]) -> (Bool, Int, Int, Date) {
  case = finding.case
  (finding.standing == :binding, Int(case.court.level), case.shared_facts(facts), case.decided)
}

pub fn assess_point(library: Library, case: Case, holding: Holding, date: Date) -> Ruling {
  claim (result.point, result.favors, result.rule) == (holding.point, holding.favors, holding.rule)
  claim is_flagged_rightly(library, case, result, date)

  // Each doubt had been voiced by that day, and a point that stands has all of them.
  claim every id in result.doubted_by {
    library.cases.get(id) is some(later)
      and later.decided <= date
      and later.doubts.has(case.cite(holding.point))
  }

  claim every id, later in library.cases {
    if result.stands() and later.decided <= date and later.doubts.has(case.cite(holding.point)) {
      result.doubted_by.has(id)
    }
  }

  cited = case.cite(holding.point)
  Ruling {
    point: holding.point,
    favors: holding.favors,
    rule: holding.rule,
    chains: chains(library, cited, date),
    doubted_by: treatments(library, cited, date).filter(it => it.kind == :doubted).map(it => it.by),
  }
}

pub fn assess(library: Library, case: Case, question: Question) -> Finding {
  claim describes(library, result, case, question)

  rulings = case.holdings
    .filter(holding => holding.point.issue == question.issue)
    .map(holding => assess_point(library, case, holding, question.date))
  standing: Standing = if not rulings.any(ruling => ruling.stands()) {
    :undermined
  } else if binds(case.court, question.court) {
    :binding
  } else {
    :persuasive
  }

  Finding { case, standing, rulings }
}

// Assesses every case that had been decided on the issue by the day in question.
pub fn find(library: Library, question: Question) -> List<Finding> {
  claim result.map(finding => finding.case) == decided_on_issue(library, question)
  claim every finding in result { describes(library, finding, finding.case, question) }
  claim every finding in result {
    every other in result { other.case.id != finding.case.id or other == finding }
  }

  library.cases.values()
    .filter(case => case.decided <= question.date and case.rules_on(question.issue))
    .map(case => assess(library, case, question))
}

// The rest of this file is only for the prover.

pub spec fn decided_on_issue(library: Library, question: Question) -> [Case] {
  library.cases.values().filter(
    case => case.decided <= question.date
      and case.holdings.any(holding => holding.point.issue == question.issue)
  )
}

// A finding wins one of her needs just if its case stands on one.
pub proof fn needs_are_met_rightly(
  library: Library,
  finding: Finding,
  question: Question,
  side: Side,
) {
  require describes(library, finding, finding.case, question)
  claim finding.wins_any(question.needs(), side)
    == stands_on_a_need(library, finding.case, question, side)
}

// The case has a point that she needs, that went `side`'s way, and that still stands.
pub spec fn stands_on_a_need(library: Library, case: Case, question: Question, side: Side) -> Bool {
  any holding in case.holdings {
    holding.point.issue == question.issue
      and question.all_needs.has(holding.point)
      and holding.favors == side
      and not has_fallen(library, case.cite(holding.point), question.date)
  }
}

pub spec fn has_needs(question: Question) -> Bool {
  any point in question.all_needs { point.issue == question.issue }
}

// The case has a point on this issue that went `side`'s way, and that still stands.
pub spec fn stands_for(library: Library, case: Case, question: Question, side: Side) -> Bool {
  any holding in case.holdings {
    holding.point.issue == question.issue
      and holding.favors == side
      and not has_fallen(library, case.cite(holding.point), question.date)
  }
}

pub spec fn standing_of(library: Library, case: Case, question: Question) -> Standing {
  stands =
    stands_for(library, case, question, :tenant) or stands_for(library, case, question, :landlord)
  if not stands { return :undermined }
  if binds(case.court, question.court) { :binding } else { :persuasive }
}

// The ruling has chains just if its point has fallen, and each of them is a true account of why.
pub spec fn is_flagged_rightly(library: Library, case: Case, ruling: Ruling, date: Date) -> Bool {
  cited = CasePoint { case: case.id, point: ruling.point }
  ruling.chains.is_empty() == not has_fallen(library, cited, date)
    and every chain in ruling.chains { explains(library, chain, cited, date) }
    and traces_every_ground(library, ruling.chains, cited, date)
    and traces_every_way(library, ruling.chains, cited, date)
}

// A case is undermined only when all its points on the issue have fallen.
pub spec fn describes(library: Library, finding: Finding, case: Case, question: Question) -> Bool {
  is_for_her = stands_for(library, case, question, :tenant)
  is_against_her = stands_for(library, case, question, :landlord)
  finding.case == case
    and finding.rulings.map(ruling => (ruling.point, ruling.favors, ruling.rule))
      == case.holdings
        .filter(holding => holding.point.issue == question.issue)
        .map(holding => (holding.point, holding.favors, holding.rule))
    and every ruling in finding.rulings { is_flagged_rightly(library, case, ruling, question.date) }
    and finding.favors(:tenant) == is_for_her
    and finding.favors(:landlord) == is_against_her
    and (finding.standing == :undermined) == not (is_for_her or is_against_her)
    and (finding.standing == :binding)
      == ((is_for_her or is_against_her) and binds(case.court, question.court))
}

// There's a true finding for each case on the issue, and for no other.
pub spec fn is_complete(library: Library, found: [Finding], question: Question) -> Bool {
  cases = decided_on_issue(library, question)
  every finding in found {
    cases.has(finding.case) and describes(library, finding, finding.case, question)
  }
    and every case in cases {
      any finding in found { finding.case == case }
    }
}
