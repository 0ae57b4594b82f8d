// A plain model of the law, for other tests to compare with. It mustn't call the code that it
// checks, so it only imports types.
import ../law/cases { Case, CasePoint, Holding, Side }
import ../law/courts { Court }
import ../law/filters { Filters }
import ../law/findings { Question, Standing }
import ../law/topics { Point }

// `left` and `fallen` are the case's holdings on the issue. `toppled` are those of the fallen that
// no court has named. `doubts` has the points that were doubted, each with the case that did so.
// `that_matter` are those of `left` that she needs, or all of them if she has no needs on the
// issue.
pub data Judged {
  case: Case,
  standing: Standing,
  left: List<Holding>,
  that_matter: List<Holding>,
  fallen: List<Holding>,
  toppled: List<Holding>,
  doubts: List<(Point, Case)>,
  is_shown: Bool,
}

pub fn Judged.won_by(self, side: Side) -> List<Holding> {
  @left.filter(holding => holding.favors == side)
}

pub fn Judged.wins_where_it_matters(self, side: Side) -> Bool {
  @that_matter.any(holding => holding.favors == side)
}

// Her needs on the issue, in the order of its answers.
pub fn needs_on_issue(question: Question) -> List<Point> {
  Point.all.filter(point => point.issue == question.issue and question.all_needs.has(point))
}

// Returns the cases that had been decided on the issue, with the strongest first.
pub fn judge(cases: [Case], question: Question, filters: Filters) -> List<Judged> {
  decided = cases.filter(case => case.decided <= question.date).sorted_by(case => case.decided)
  struck = struck_out(decided)
  var judged = List<Judged>()
  for case in decided {
    var left = List<Holding>(), fallen = List<Holding>()
    for holding in case.holdings {
      if holding.point.issue != question.issue { continue }
      is_struck = struck.has(CasePoint { case: case.id, point: holding.point })
      if is_struck { fallen.push(holding) } else { left.push(holding) }
    }

    if left.is_empty() and fallen.is_empty() { continue }
    standing: Standing = if left.is_empty() {
      :undermined
    } else if must_follow(question.court).has(case.court) {
      :binding
    } else {
      :persuasive
    }

    is_shown = passes_filters(case, if left.is_empty() { fallen } else { left }, filters)
    toppled = fallen.filter(holding => decided.all(later => not later.overrules.has(CasePoint {
      case: case.id,
      point: holding.point,
    })))

    doubts = decided.flat_map(
      later => later.doubts
        .filter(cited => cited.case == case.id)
        .map(cited => (cited.point, later))
    )
    needs = needs_on_issue(question)
    that_matter = if needs.is_empty() {
      left
    } else {
      left.filter(holding => needs.has(holding.point))
    }

    judged.push(Judged { case, standing, left, that_matter, fallen, toppled, doubts, is_shown })
  }

  judged
    .sorted_by(
      it => (
        it.standing == :binding,
        height(it.case.court),
        filters.facts.count(fact => it.case.facts.has(fact)),
        it.case.decided,
      )
    )
    .reversed()
}

// The cases with a standing point for the landlord. Those on a point that she needs come first, and
// otherwise they're in the order that they're given.
pub fn opponents(judged: [Judged]) -> List<Judged> {
  all = judged.filter(it => not it.won_by(:landlord).is_empty())
  all.filter(it => it.wins_where_it_matters(:landlord))
    + all.filter(it => not it.wins_where_it_matters(:landlord))
}

// Those of them that bind, from the oldest.
pub fn binding_opponents(judged: [Judged]) -> List<Judged> {
  opponents(judged).filter(it => it.standing == :binding).sorted_by(it => it.case.decided)
}

// The case on whose word a point is answered No: the highest and latest that binds on it, if that
// went the landlord's way.
pub fn blocker(judged: [Judged], point: Point) -> Case? {
  leading = try judged
    .filter(it => it.standing == :binding and it.left.any(holding => holding.point == point))
    .max_by(it => (height(it.case.court), it.case.decided, it.case.id))
  if leading.won_by(:landlord).any(holding => holding.point == point) { leading.case } else { none }
}

// The cases that stand for the landlord on a point, unless any case that stands on it binds. They
// go from the highest court down, and from the latest back.
pub fn rivals_on(judged: [Judged], point: Point) -> List<Case> {
  heard = judged.filter(it => it.left.any(holding => holding.point == point))
  if heard.any(it => it.standing == :binding) { return [] }

  var cases = List<Case>()
  for level in [2, 1, 0] {
    for it in reverse heard.sorted_by(it => (it.case.decided, it.case.id)) {
      is_against = it.won_by(:landlord).any(holding => holding.point == point)
      if is_against and height(it.case.court) == level { cases.push(it.case) }
    }
  }

  cases
}

// The points on which one of the judged cases supports her.
pub fn Judged.supporting_points(self, judged: [Judged]) -> List<Point> {
  @that_matter
    .filter(holding => holding.favors == :tenant and blocker(judged, holding.point) is none)
    .map(holding => holding.point)
}

// What Suggest may add to `ids`, best first.
pub fn suggestions(judged: [Judged], ids: [Text]) -> List<Text> {
  var best = List<Text>()
  for standing in [Standing.binding, Standing.persuasive] {
    for cuts_both_ways in [false, true] {
      for it in judged {
        if not it.is_shown or ids.has(it.case.id) or it.supporting_points(judged).is_empty() {
          continue
        }

        if it.standing == standing and it.won_by(:landlord).is_empty() != cuts_both_ways {
          best.push(it.case.id)
        }
      }
    }
  }

  best
}

// The list after Suggest. It writes out every choice of enough cases, and ranks them.
pub fn suggest(judged: [Judged], ids: [Text], question: Question) -> List<Text> {
  offered = suggestions(judged, ids)
  var choices: List<List<Int>> = [[]]
  for _ in 0..min(3 - ids.size, offered.size) {
    var longer = List<List<Int>>()
    for choice in choices {
      for next in 0..offered.size {
        if choice.all(place => place < next) { longer.push(choice + [next]) }
      }
    }

    choices = longer
  }

  binding = judged.filter(it => it.standing == :binding).map(it => it.case.id)
  ranked = choices.sorted_by(choice => {
    whole = ids + choice.map(place => offered[place])
    firm = whole.filter(id => binding.has(id))
    (-covered(judged, whole, question), -covered(judged, firm, question), choice)
  })

  ids + ranked[0].map(place => offered[place])
}

// How many of the points that she needs have support from one of `ids`.
pub fn covered(judged: [Judged], ids: [Text], question: Question) -> Int {
  supported = judged.filter(it => ids.has(it.case.id)).flat_map(it => it.supporting_points(judged))
  needs_on_issue(question).count(point => supported.has(point))
}

// Strikes out what was overruled, and then whatever rested on that alone, from the oldest case on.
fn struck_out(decided: [Case]) -> Set<CasePoint> {
  var struck = Set.of(decided.flat_map(case => case.overrules))
  for case in decided {
    for holding in case.holdings {
      if holding.adds_reasons or holding.relies_on.is_empty() { continue }
      if holding.relies_on.all(cited => struck.has(cited)) {
        struck.add(CasePoint { case: case.id, point: holding.point })
      }
    }
  }

  struck
}

fn passes_filters(case: Case, holdings: [Holding], filters: Filters) -> Bool {
  if filters.only_favorable and holdings.all(holding => holding.favors == :landlord) {
    return false
  }

  if filters.facts.all(fact => case.facts.has(fact)) { return true }
  not filters.match_every_fact and filters.facts.any(fact => case.facts.has(fact))
}

fn must_follow(forum: Court) -> List<Court> {
  match forum {
    :supreme => [:supreme]
    :north | :saltmarket | :kilnhurst => [:supreme, :north]
    :south | :fenwick | :tansy => [:supreme, :south]
  }
}

table height(court: Court) -> Int {
  :supreme         => 2
  :north or :south => 1
  else             => 0
}
