// Compares the search with a plain model, on invented histories of case law.
import ./cases { Case, Citation, Holding, Side }
import ./courts { Court, binds }
import ./findings { Question }
import ./samples { holds, library_of, sample }
import ./search { Filters, search }
import ./shorthand { day }
import ./topics { Point }

type Year = Int where 2000 <= it <= 2013

// The numbers choose among the points that were decided earlier.
type DraftHolding { favors: Side, relies_on: (u8?, u8?), adds_reasons: Bool }

type DraftCase {
  court: Court,
  holdings: (DraftHolding, DraftHolding?, DraftHolding?),
  overrules: u8?,
}

fn history(drafts: [DraftCase]) -> List<Case> {
  var written = List<Case>(), earlier = List<(Citation, Court)>()
  for index, draft in drafts[..min(drafts.size, 12)] {
    citable = earlier.map(((cited, _)) => cited)
    reachable = earlier.filter(((_, court)) => binds(draft.court, court)).map(((cited, _)) => cited)
    (first, second, third) = draft.holdings
    holdings = [(Point.damp, some(first)), (Point.notice, second), (Point.wear, third)].filter_map(
      ((point, holding)) => holding.map(it => write_holding(it, point, citable))
    )
    overrules = choose(reachable, [draft.overrules])
    case = sample("case {index}", draft.court, 2001 + index, holdings, overrules: overrules)
    for holding in holdings { earlier.push((case.cite(holding.point), case.court)) }
    written.push(case)
  }

  written
}

fn write_holding(draft: DraftHolding, point: Point, citable: [Citation]) -> Holding {
  relies_on = choose(citable, [draft.relies_on.0, draft.relies_on.1])
  holds(point, favors: draft.favors, relies_on: relies_on, adds_reasons: draft.adds_reasons)
}

fn choose(citations: [Citation], numbers: [u8?]) -> List<Citation> {
  if citations.is_empty() { return [] }
  numbers.filter_map(number => number.map(n => citations[Int(n) % citations.size]))
}

// Strikes out what was overruled, and then whatever rested on that alone, from the oldest case on.
fn struck_out(decided: [Case]) -> Set<Citation> {
  var struck = Set.of(decided.flat_map(case => case.overrules))
  for case in decided {
    for holding in case.holdings {
      if holding.adds_reasons or holding.relies_on.is_empty() { continue }
      if holding.relies_on.all(cited => struck.has(cited)) {
        struck.add(Citation { case: case.id, point: holding.point })
      }
    }
  }

  struck
}

test "the search agrees with the model" (
  drafts: List<DraftCase>,
  court: Court,
  year: Year,
  filters: Filters,
) {
  (written, date) = (history(drafts), day("{year}-06-15"))
  results = search(library_of(written), Question { issue: :repairs, court, date }, filters)

  decided = written.filter(case => case.decided.year <= year)
  struck = struck_out(decided)
  var against = 0
  for case in decided {
    left = case.holdings.filter(
      holding => holding.point != :wear
        and not struck.has(Citation { case: case.id, point: holding.point })
    )
    is_binding = not left.is_empty() and binds(case.court, court)
    expected = if left.is_empty() {
      "undermined"
    } else if is_binding {
      "binding"
    } else {
      "persuasive"
    }

    expect results.finding(case.id)?.standing.name == expected
    if is_binding and left.any(holding => holding.favors == :landlord) { against += 1 }
  }

  expect results.found.size == decided.size
  expect results.binding_against.size == against
}

test "nothing decided later changes a day's results" (
  drafts: List<DraftCase>,
  court: Court,
  year: Year,
  filters: Filters,
) {
  question = Question { issue: :repairs, court, date: day("{year}-06-15") }
  written = history(drafts)
  so_far = written.filter(case => case.decided.year <= year)
  expect search(library_of(written), question, filters)
    == search(library_of(so_far), question, filters)
}
