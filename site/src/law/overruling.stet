// Whether a point still stands on a given day, and if it doesn't, why not.
import time { Date }
import ./cases { CasePoint, Library }

// How a point came to fall. Each link relied on the next, and the last was overruled by name.
pub data Chain { links: List<CasePoint>, overruled_by: Text }

// Returns the first case that had overruled this very point by `date`.
pub fn overruled_by(library: Library, cited: CasePoint, date: Date) -> Text? {
  claim (result is not none) == is_overruled(library, cited, date)
  claim if result is some(id) {
    overrules(library, id, cited, date) and is_first_to_overrule(library, id, cited)
  }

  var first: (Date, Text)? = none
  for id, case in library.cases {
    invariant if first is some((earliest, by)) {
      overrules(library, by, cited, date) and library.cases.get(by)?.decided == earliest
    }

    invariant every done, other in library.cases {
      if not _rest.has(done) and other.decided <= date and other.overrules.has(cited) {
        first is some((earliest, _)) and earliest <= other.decided
      }
    }

    if case.decided > date or not case.overrules.has(cited) { continue }
    if first is some((earliest, _)) and earliest <= case.decided { continue }
    first = (case.decided, id)
  }

  first.map(((_, id)) => id)
}

pub fn still_stands(library: Library, cited: CasePoint, date: Date) -> Bool {
  claim result == not has_fallen(library, cited, date)

  chains(library, cited, date).is_empty()
}

// Returns no chains for a point that stands. One that was overruled has a chain of a single link,
// and one that relied only on fallen points has a chain for each way down to an overruling.
pub fn chains(library: Library, cited: CasePoint, date: Date) -> List<Chain> {
  claim result.is_empty() == not has_fallen(library, cited, date)
  claim every chain in result { explains(library, chain, cited, date) }
  claim traces_every_ground(library, result, cited, date)
  claim traces_every_way(library, result, cited, date)
  decreases age(library, cited)

  if overruled_by(library, cited, date) is some(id) {
    return [Chain { links: [cited], overruled_by: id }]
  }

  var found = List<Chain>()
  grounds = sole_grounds(library, cited)
  for at, ground in grounds {
    invariant found.is_empty() == (at == 0)
    invariant every done in grounds[..at] { has_fallen(library, done, date) }
    invariant every done in grounds[..at] {
      any chain in found { runs_through(chain, done) }
    }

    invariant every chain in found {
      if has_fallen(library, cited, date) { explains(library, chain, cited, date) }
    }

    invariant every links: List<CasePoint> {
      if is_way_down(library, links, cited, date) and grounds[..at].has(links[1]) {
        any chain in found { chain.links == links }
      }
    }

    below = chains(library, ground, date)
    if below.is_empty() { return [] }
    for place, chain in below {
      invariant found.is_empty() == (at == 0 and place == 0)
      invariant every done in grounds[..at] {
        any other in found { runs_through(other, done) }
      }

      invariant place == 0 or any other in found { runs_through(other, ground) }
      invariant every other in found {
        if has_fallen(library, cited, date) { explains(library, other, cited, date) }
      }

      invariant every links: List<CasePoint> {
        if is_way_down(library, links, cited, date) and grounds[..at].has(links[1]) {
          any other in found { other.links == links }
        }
      }

      invariant every done in below[..place] {
        any other in found { other.links == [cited] + done.links }
      }

      longer = Chain { ..chain, links: [cited] + chain.links }
      proof extends(library, chain, longer, cited, ground, date)
      found.push(longer)
    }
  }

  found
}

// A holding's grounds are the points that it relies on. This returns none of them if it also has
// reasons of its own.
fn sole_grounds(library: Library, cited: CasePoint) -> List<CasePoint> {
  case = library.cases.get(cited.case) else return []
  holding = case.holding(cited.point) else return []
  if holding.adds_reasons { [] } else { holding.relies_on }
}

// The rest of this file says what those functions have to do, and is only for the prover.

spec fn overrules(library: Library, id: Text, cited: CasePoint, date: Date) -> Bool {
  library.cases.get(id) is some(case) and case.decided <= date and case.overrules.has(cited)
}

spec fn is_first_to_overrule(library: Library, id: Text, cited: CasePoint) -> Bool {
  first = library.cases.get(id) else return false
  every _, case in library.cases {
    if case.overrules.has(cited) { first.decided <= case.decided }
  }
}

pub spec fn is_overruled(library: Library, cited: CasePoint, date: Date) -> Bool {
  any _, case in library.cases { case.decided <= date and case.overrules.has(cited) }
}

// A point has fallen if it was overruled, or if it rests only on points that have all fallen.
pub spec fn has_fallen(library: Library, cited: CasePoint, date: Date) -> Bool {
  decreases age(library, cited)

  if is_overruled(library, cited, date) { return true }
  case = library.cases.get(cited.case) else return false
  holding = case.holding(cited.point) else return false
  holding.is_borrowed() and every ground in holding.relies_on { has_fallen(library, ground, date) }
}

spec fn age(library: Library, cited: CasePoint) -> Int {
  case = library.cases.get(cited.case) else return 0
  (case.decided.year + 10_000) * 400 + case.decided.month * 32 + case.decided.day
}

spec fn rests_on(library: Library, upper: CasePoint, lower: CasePoint) -> Bool {
  library.cases.get(upper.case) is some(case)
    and case.holding(upper.point) is some(holding)
    and not holding.adds_reasons
    and holding.relies_on.has(lower)
}

// The chain leads from `cited`, by citations that were really made, to a real overruling. It never
// passes through a point that stands, and it stops at the first that a court has named.
pub spec fn explains(library: Library, chain: Chain, cited: CasePoint, date: Date) -> Bool {
  links = chain.links
  links.size > 0
    and links[0] == cited
    and overrules(library, chain.overruled_by, links[links.size - 1], date)
    and is_first_to_overrule(library, chain.overruled_by, links[links.size - 1])
    and every i in 1..links.size { rests_on(library, links[i - 1], links[i]) }
    and every link in links { has_fallen(library, link, date) }
    and every i in 0..links.size - 1 { not is_overruled(library, links[i], date) }
}

// A point that fell with its grounds has a chain through each of them.
pub spec fn traces_every_ground(
  library: Library,
  found: [Chain],
  cited: CasePoint,
  date: Date,
) -> Bool {
  if is_overruled(library, cited, date) or not has_fallen(library, cited, date) { return true }
  every ground: CasePoint {
    if rests_on(library, cited, ground) {
      any chain in found { runs_through(chain, ground) }
    }
  }
}

// The links lead from `cited`, each resting on the next, to the first that a court has named.
spec fn is_way_down(library: Library, links: [CasePoint], cited: CasePoint, date: Date) -> Bool {
  decreases links.size

  if links.is_empty() or links[0] != cited { return false }
  if is_overruled(library, cited, date) { return links.size == 1 }
  links.size > 1
    and rests_on(library, cited, links[1])
    and is_way_down(library, links[1..], links[1], date)
}

// No way from a fallen point down to an overruling is left out, however far down it branches.
pub spec fn traces_every_way(
  library: Library,
  found: [Chain],
  cited: CasePoint,
  date: Date,
) -> Bool {
  if not has_fallen(library, cited, date) { return true }
  every links: List<CasePoint> {
    if is_way_down(library, links, cited, date) {
      any chain in found { chain.links == links }
    }
  }
}

spec fn runs_through(chain: Chain, ground: CasePoint) -> Bool {
  chain.links.size > 1 and chain.links[1] == ground
}

// A chain for a ground becomes one for the point that rests on it, by putting that point first.
proof fn extends(
  library: Library,
  chain: Chain,
  longer: Chain,
  cited: CasePoint,
  ground: CasePoint,
  date: Date,
) {
  require explains(library, chain, ground, date) and rests_on(library, cited, ground)
  require not is_overruled(library, cited, date)
  require longer.links == [cited] + chain.links and longer.overruled_by == chain.overruled_by
  claim runs_through(longer, ground)
  claim if has_fallen(library, cited, date) { explains(library, longer, cited, date) }
}

// Whatever was done to a case's other points, one that it reasoned for itself stands until the day
// on which a court names it.
pub proof fn only_named_points_fall(library: Library, cited: CasePoint, date: Date) {
  require library.cases.get(cited.case) is some(case)
    and case.holding(cited.point) is some(holding)
    and (holding.adds_reasons or holding.relies_on.is_empty())
  require every _, later in library.cases {
    if later.overrules.has(cited) { date < later.decided }
  }

  claim not has_fallen(library, cited, date)
}

// Nothing falls, even by a chain, before the first overruling.
pub proof fn nothing_falls_early(library: Library, cited: CasePoint, date: Date) {
  require every _, case in library.cases { case.overrules.is_empty() or date < case.decided }
  claim not has_fallen(library, cited, date)
  decreases age(library, cited)

  case = library.cases.get(cited.case) else return
  holding = case.holding(cited.point) else return
  if holding.is_borrowed() { nothing_falls_early(library, holding.relies_on[0], date) }
}

// A point that has fallen is never shown as good law on a later day.
pub proof fn stays_fallen(library: Library, cited: CasePoint, date: Date, later: Date) {
  require date <= later and has_fallen(library, cited, date)
  claim has_fallen(library, cited, later)
  decreases age(library, cited)

  if is_overruled(library, cited, date) { return }
  case = library.cases.get(cited.case) else return
  holding = case.holding(cited.point) else return
  prove every ground in holding.relies_on { has_fallen(library, ground, later) } by {
    stays_fallen(library, ground, date, later)
  }
}
