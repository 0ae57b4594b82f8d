// Compares the search with a plain model, on invented histories of case law.
import ../citation
import ../testing/plain { binding_opponents, judge, opponents, rivals_on, suggestions }
import ../testing/plain_words { cited_as }
import ../testing/samples { holds, library_of, sample }
import ./cases { Case, CasePoint, Holding, Side }
import ./courts { Court, binds }
import ./filters { Filters }
import ./findings { Question, Standing }
import ./rivals { rivals }
import ./search { search }
import ./shorthand { day }
import ./shortlist { Shortlist }
import ./suggest { candidates, suggest }
import ./support { supporting_points }
import ./topics { Fact, Point }
import ./worth { Worth, count_supporting, worth }

type Year = Int where 2000 <= it <= 2013

// The numbers choose among the points that were decided earlier.
type DraftHolding { favors: Side, relies_on: (u8?, u8?), adds_reasons: Bool }

type DraftCase {
  court: Court,
  holdings: (DraftHolding, DraftHolding?, DraftHolding?),
  overrules: u8?,
  doubts: u8?,
  facts: List<Fact>,
}

fn history(drafts: [DraftCase]) -> List<Case> {
  var written = List<Case>(), earlier = List<(CasePoint, Court)>()
  for index, draft in drafts[..min(drafts.size, 12)] {
    citable = earlier.map(((cited, _)) => cited)
    reachable = earlier.filter(((_, court)) => binds(draft.court, court)).map(((cited, _)) => cited)
    (first, second, third) = draft.holdings
    holdings = [(Point.damp, some(first)), (Point.notice, second), (Point.wear, third)].filter_map(
      ((point, holding)) => holding.map(it => write_holding(it, point, citable))
    )
    overrules = choose(reachable, [draft.overrules])
    case = sample(
      "case {index}",
      draft.court,
      2001 + index,
      holdings,
      overrules: overrules,
      doubts: choose(citable, [draft.doubts]),
      facts: draft.facts,
    )
    for holding in holdings { earlier.push((case.cite(holding.point), case.court)) }
    written.push(case)
  }

  written
}

fn write_holding(draft: DraftHolding, point: Point, citable: [CasePoint]) -> Holding {
  relies_on = choose(citable, [draft.relies_on.0, draft.relies_on.1])
  holds(point, favors: draft.favors, relies_on: relies_on, adds_reasons: draft.adds_reasons)
}

fn choose(points: [CasePoint], numbers: [u8?]) -> List<CasePoint> {
  if points.is_empty() { return [] }
  numbers.filter_map(number => number.map(n => points[Int(n) % points.size]))
}

test "the search agrees with the model" (
  drafts: List<DraftCase>,
  court: Court,
  year: Year,
  filters: Filters,
  all_needs: List<Point>,
) {
  written = history(drafts)
  question = Question { issue: :repairs, court, date: day("{year}-06-15"), all_needs }
  results = search(library_of(written), question, filters)
  judged = judge(written, question, filters)

  expect results.found.map(it => (it.case.id, it.standing))
    == judged.map(it => (it.case.id, it.standing))
  expect results.found.size == written.count(case => case.decided.year <= year)
  for it in judged { expect results.finding(it.case.id)?.standing == it.standing }
  for standing in Standing.all {
    expect results.shown_as(standing).map(it => it.case.id)
      == judged.filter(it => it.standing == standing and it.is_shown).map(it => it.case.id)
  }

  against = binding_opponents(judged)
  expect results.binding_against.map(it => it.case.id) == against.map(it => it.case.id)
  expect results.hidden_against() == against.count(it => not it.is_shown)
  expect results.strongest_against?.case.id == opponents(judged).first()?.case.id
}

test "support and suggestions agree with the model" (
  drafts: List<DraftCase>,
  court: Court,
  year: Year,
  filters: Filters,
  all_needs: List<Point>,
) {
  written = history(drafts)
  question = Question { issue: :repairs, court, date: day("{year}-06-15"), all_needs }
  library = library_of(written)
  results = search(library, question, filters)
  judged = judge(written, question, filters)
  for it in judged {
    finding = results.finding(it.case.id) else panic("it was decided on the issue")
    expect supporting_points(results, finding) == it.supporting_points(judged)

    due: Worth = if it.won_by(:tenant).is_empty() {
      :lost
    } else if not it.wins_where_it_matters(:tenant) {
      :unneeded
    } else if it.supporting_points(judged).is_empty() {
      :blocked
    } else if it.standing == :binding {
      :binding
    } else {
      :persuasive
    }

    expect worth(library, results, it.case.id) == due
  }

  var list = Shortlist()
  expect candidates(results, list).map(it => it.case.id) == suggestions(judged, [])
  list = suggest(results, list)
  expect list.ids == plain.suggest(judged, [], question)
  expect candidates(results, list).map(it => it.case.id) == suggestions(judged, list.ids)
  expect count_supporting(library, results, list) == list.ids.size
}

test "the cases against her on an open point agree with the model, whatever her needs and filters" (
  drafts: List<DraftCase>,
  court: Court,
  year: Year,
  filters: Filters,
  all_needs: List<Point>,
) {
  written = history(drafts)
  question = Question { issue: :repairs, court, date: day("{year}-06-15") }
  results = search(library_of(written), Question { ..question, all_needs }, filters)
  judged = judge(written, question, Filters {})
  for point in [Point.damp, Point.notice] {
    expect rivals(results.found, point).map(it => it.case) == rivals_on(judged, point)
  }
}

// A case that may rule on any of the four points of repairs, and that a tenant usually wins.
type WideCase { court: Court, wins: u8, loses: Point?, is_moldy: Bool, is_listed: Bool }

// The low four bits choose among the points of repairs.
fn points_of(bits: u8) -> List<Point> {
  [Point.withholding, :notice, :damp, :spending].filter(point => (bits >> Int(point)) & 1 == 1)
}

test "Suggest agrees with the model when cases cover several points, and she has chosen some" (
  drafts: List<WideCase>,
  court: Court,
  unneeded: u8,
  is_filtered: Bool,
) {
  var written = List<Case>(), chosen = List<Text>()
  for index, draft in drafts[..min(drafts.size, 9)] {
    holdings = points_of(draft.wins)
      .map(point => holds(point, favors: if draft.loses == point { :landlord } else { :tenant }))
    facts: List<Fact> = if draft.is_moldy { [:mold] } else { [] }
    written.push(sample("case {index}", draft.court, 2001 + index, holdings, facts: facts))
    if draft.is_listed { chosen.push("case {index}") }
  }

  question = Question {
    issue: :repairs,
    court,
    date: day("2020-01-01"),
    all_needs: points_of(~unneeded),
  }

  filters = Filters { facts: if is_filtered { [:mold] } else { [] } }
  results = search(library_of(written), question, filters)
  judged = judge(written, question, filters)
  for kept in 0..=min(chosen.size, 3) {
    var list = Shortlist()
    for id in chosen[..kept] {
      if results.finding(id) is some(finding) { list.add(finding) }
    }

    due = plain.suggest(judged, list.ids, question)
    list = suggest(results, list)
    expect list.ids == due
  }
}

test "a doubt changes no pile, count or suggestion" (
  drafts: List<DraftCase>,
  court: Court,
  filters: Filters,
) {
  question = Question { issue: :repairs, court, date: day("2020-01-01") }
  written = history(drafts)
  library = library_of(written)
  undoubted = library_of(written.map(case => Case { ..case, doubts: [] }))
  (doubted, trusted) = (search(library, question, filters), search(undoubted, question, filters))
  expect doubted.found.map(it => (it.case.id, it.standing, worth(library, doubted, it.case.id)))
    == trusted.found.map(it => (it.case.id, it.standing, worth(undoubted, trusted, it.case.id)))
  expect doubted.binding_against.size == trusted.binding_against.size
  expect candidates(doubted, Shortlist()).map(it => it.case.id)
    == candidates(trusted, Shortlist()).map(it => it.case.id)
}

test "nothing decided later changes a day's results" (
  drafts: List<DraftCase>,
  court: Court,
  year: Year,
  filters: Filters,
) {
  question = Question { issue: :repairs, court, date: day("{year}-06-15") }
  written = history(drafts)
  so_far = written.filter(case => case.decided.year <= year)
  expect search(library_of(written), question, filters)
    == search(library_of(so_far), question, filters)
}

test "citations agree with the model" (drafts: List<DraftCase>, year: Year) {
  written = history(drafts)
  library = library_of(written)
  date = day("{year}-06-15")
  for case in written {
    expect citation.write(library, case, date) == cited_as(written, case, date)
  }
}
