// Decisions, and the library that holds them.
import time { Date }
import ./courts { Court, binds }
import ./topics { Fact, Issue, Point }

pub type Side = tenant | landlord

// One point of one case. Courts cite and overrule these, and never a whole case.
pub data CasePoint { case: Text, point: Point }

// What a case decided on one point.
pub data Holding {
  key point: Point,
  favors: Side,
  rule: Text,
  relies_on: List<CasePoint> = [],
  // The court cited earlier cases, but also gave reasons that don't depend on them.
  adds_reasons: Bool = false,
}

pub data Case {
  key id: Text,
  name: Text,
  court: Court,
  decided: Date,
  story: Text = "",
  facts: List<Fact> = [],
  holdings: List<Holding>,
  overrules: List<CasePoint> = [],
  // Points that this court refused to follow, though it left them standing.
  doubts: List<CasePoint> = [],
}

// Whether the holding has nothing under it but the cases that it cites.
pub fn Holding.is_borrowed(self) -> Bool { not @adds_reasons and not @relies_on.is_empty() }

pub fn Case.cite(self, point: Point) -> CasePoint { CasePoint { case: @id, point } }

pub fn Case.holding(self, point: Point) -> Holding? {
  claim if result is some(found) {
    found.point == point and @holdings.has(found)
  } else {
    every holding in @holdings { holding.point != point }
  }

  @holdings.first_where(holding => holding.point == point)
}

pub fn Case.rules_on(self, issue: Issue) -> Bool {
  @holdings.any(holding => holding.point.issue == issue)
}

pub fn Case.shared_facts(self, facts: [Fact]) -> Int { facts.count(fact => @facts.has(fact)) }

// The first word of its name, which is how lawyers speak of it.
pub fn Case.party(self) -> Text { @name.cut(' ').0 }

// Such as "[2014] SC".
pub fn Case.reference(self) -> Text { "[{@decided.year}] {@court.code}" }

// Such as "Abara v Finch [1990] SC".
pub fn Case.title(self) -> Text { "{@name} {@reference()}" }

pub type Mistake = id_taken | point_decided_twice | no_earlier_holding | no_power_to_overrule

pub type Library { pub readonly cases: Map<Text, Case> = Map() }
  claim every id, case in @cases { case.id == id }
  // No case goes both ways on one point.
  claim every _, case in @cases { decides_each_point_once(case) }
  // A case only cites what an earlier one really decided, so no chain of citations is a circle.
  claim every _, case in @cases { cites_real_points(@cases, case) }
  // Nothing is overruled by a lower court, or by one in another line of appeal.
  claim every _, case in @cases { keeps_within_its_power(@cases, case) }

pub fn Library.new() -> Library { Library {} }

// A case has to be added after those that it cites.
pub fn Library.add(edit self, case: Case) {
  // A case is refused only if it would break one of the library's rules.
  claim succeeds
    == (not old @cases.has(case.id)
      and decides_each_point_once(case)
      and cites_real_points(old @cases, case)
      and keeps_within_its_power(old @cases, case))
  claim if fails { identical(self, old self) } else { @cases.get(case.id) == case }
  claim if succeeds { @cases.values() == old @cases.values() + [case] }
  claim every id, other in old @cases { @cases.get(id) == other }

  if @cases.has(case.id) { fail Mistake.id_taken }
  if Set.of(case.holdings.map(holding => holding.point)).size < case.holdings.size {
    fail Mistake.point_decided_twice
  }

  if not cites_only_earlier(@cases, case) { fail Mistake.no_earlier_holding }
  if not overrules_only_bound(@cases, case) { fail Mistake.no_power_to_overrule }
  @cases[case.id] = case
}

// Returns a case that's known to be in this library, such as one that another of them cites.
pub fn Library.case(self, id: Str) -> read Case {
  claim result.id == id

  @cases.get(id) else panic("the library has every case that it cites")
}

fn cites_only_earlier(cases: Map<Text, Case>, case: Case) -> Bool {
  case.holdings.all(holding => are_earlier(cases, holding.relies_on, case.decided))
    and are_earlier(cases, case.overrules, case.decided)
    and are_earlier(cases, case.doubts, case.decided)
}

fn are_earlier(cases: Map<Text, Case>, points: [CasePoint], date: Date) -> Bool {
  points.all(
    cited => cases.get(cited.case) is some(earlier)
      and earlier.decided < date
      and earlier.holding(cited.point) is not none
  )
}

fn overrules_only_bound(cases: Map<Text, Case>, case: Case) -> Bool {
  case.overrules.all(
    cited => cases.get(cited.case) is some(earlier) and binds(case.court, earlier.court)
  )
}

// The rest of this file is only for the prover. It says the library's rules again without the
// checks above, so that a slip in one of those can't change the rule too.

pub spec fn decides_each_point_once(case: Case) -> Bool {
  every later in 0..case.holdings.size {
    every earlier in 0..later { case.holdings[earlier].point != case.holdings[later].point }
  }
}

spec fn cites_real_points(cases: Map<Text, Case>, case: Case) -> Bool {
  every holding in case.holdings {
    every cited in holding.relies_on { was_decided_before(cases, cited, case.decided) }
  }
    and every cited in case.overrules { was_decided_before(cases, cited, case.decided) }
    and every cited in case.doubts { was_decided_before(cases, cited, case.decided) }
}

spec fn was_decided_before(cases: Map<Text, Case>, cited: CasePoint, date: Date) -> Bool {
  earlier = cases.get(cited.case) else return false
  earlier.decided < date and any holding in earlier.holdings { holding.point == cited.point }
}

spec fn keeps_within_its_power(cases: Map<Text, Case>, case: Case) -> Bool {
  every cited in case.overrules {
    cases.get(cited.case) is some(overruled) and binds(case.court, overruled.court)
  }
}
