// Whether a point still stands on a given day, and if it doesn't, why not.
import time { Date }
import ./cases { Citation, Library }

// How a point came to fall. Each link relied on the next, and the last was overruled by name.
pub data Chain { links: List<Citation>, overruled_by: Text }

// Returns the first case that had overruled this very point by `date`.
pub fn overruled_by(library: Library, cited: Citation, date: Date) -> Text? {
  claim (result is not none) == is_overruled(library, cited, date)
  claim if result is some(id) { overrules(library, id, cited, date) }

  var first: (Date, Text)? = none
  for id, case in library.cases {
    if case.decided > date or not case.overrules.has(cited) { continue }
    if first is some((earliest, _)) and earliest <= case.decided { continue }
    first = (case.decided, id)
  }

  first.map(((_, id)) => id)
}

// Returns no chains for a point that stands. One that was overruled has a chain of a single link,
// and one that relied only on fallen points has a chain for each way down to an overruling.
pub fn chains(library: Library, cited: Citation, date: Date) -> List<Chain> {
  claim result.is_empty() == not has_fallen(library, cited, date)
  claim every chain in result { explains(library, chain, cited, date) }
  decreases age(library, cited)

  if overruled_by(library, cited, date) is some(id) {
    return [Chain { links: [cited], overruled_by: id }]
  }

  var found = List<Chain>()
  for support in sole_supports(library, cited) {
    below = chains(library, support, date)
    if below.is_empty() { return [] }
    for chain in below { found.push(Chain { ..chain, links: [cited] + chain.links }) }
  }

  found
}

// Returns the points that a holding rests on, or none of them if it also has reasons of its own.
fn sole_supports(library: Library, cited: Citation) -> List<Citation> {
  case = library.cases.get(cited.case) else return []
  holding = case.holding(cited.point) else return []
  if holding.adds_reasons { [] } else { holding.relies_on }
}

// The rest of this file says what those functions have to do, and is only for the prover.

spec fn overrules(library: Library, id: Text, cited: Citation, date: Date) -> Bool {
  library.cases.get(id) is some(case) and case.decided <= date and case.overrules.has(cited)
}

pub spec fn is_overruled(library: Library, cited: Citation, date: Date) -> Bool {
  any _, case in library.cases { case.decided <= date and case.overrules.has(cited) }
}

// A point has fallen if it was overruled, or if it rests only on points that have all fallen.
pub spec fn has_fallen(library: Library, cited: Citation, date: Date) -> Bool {
  decreases age(library, cited)

  if is_overruled(library, cited, date) { return true }
  case = library.cases.get(cited.case) else return false
  holding = case.holding(cited.point) else return false
  holding.is_borrowed()
    and every support in holding.relies_on { has_fallen(library, support, date) }
}

spec fn age(library: Library, cited: Citation) -> Int {
  case = library.cases.get(cited.case) else return 0
  (case.decided.year + 10_000) * 400 + case.decided.month * 32 + case.decided.day
}

spec fn rests_on(library: Library, upper: Citation, lower: Citation) -> Bool {
  library.cases.get(upper.case) is some(case)
    and case.holding(upper.point) is some(holding)
    and not holding.adds_reasons
    and holding.relies_on.has(lower)
}

// The chain leads from `cited`, by citations that were really made, to a real overruling.
pub spec fn explains(library: Library, chain: Chain, cited: Citation, date: Date) -> Bool {
  links = chain.links
  links.size > 0
    and links[0] == cited
    and overrules(library, chain.overruled_by, links[links.size - 1], date)
    and every i in 1..links.size { rests_on(library, links[i - 1], links[i]) }
}

// Whatever was done to a case's other points, one that it reasoned for itself stands until the day
// on which a court names it.
pub proof fn only_named_points_fall(library: Library, cited: Citation, date: Date) {
  require library.cases.get(cited.case) is some(case)
    and case.holding(cited.point) is some(holding)
    and (holding.adds_reasons or holding.relies_on.is_empty())
  require every _, later in library.cases {
    if later.overrules.has(cited) { date < later.decided }
  }

  claim not has_fallen(library, cited, date)
}

// Nothing falls, even by a chain, before the first overruling.
pub proof fn nothing_falls_early(library: Library, cited: Citation, date: Date) {
  require every _, case in library.cases { case.overrules.is_empty() or date < case.decided }
  claim not has_fallen(library, cited, date)
  decreases age(library, cited)

  case = library.cases.get(cited.case) else return
  holding = case.holding(cited.point) else return
  if holding.is_borrowed() { nothing_falls_early(library, holding.relies_on[0], date) }
}

// A point that has fallen is never shown as good law on a later day.
pub proof fn stays_fallen(library: Library, cited: Citation, date: Date, later: Date) {
  require date <= later and has_fallen(library, cited, date)
  claim has_fallen(library, cited, later)
  decreases age(library, cited)

  if is_overruled(library, cited, date) { return }
  case = library.cases.get(cited.case) else return
  holding = case.holding(cited.point) else return
  prove every support in holding.relies_on { has_fallen(library, support, later) } by {
    stays_fallen(library, support, date, later)
  }
}
