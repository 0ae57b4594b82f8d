// Compares the figures and lists that she relies on with what the plain model says they should be.
import test_tabs { BrowserTab, css }
import time { Date }
import ./law/cases { Holding, Side }
import ./law/filters { Filters }
import ./law/findings { Question, Standing }
import ./law/plain {
  Judged, binding_opponents, blocker, judge, needs_on_issue, opponents, unsettled_against,
}
import ./law/topics { Issue, Point }
import ./reports/reports { library }

// The texts that have to show for a selector, in order.
pub data Part { selector: Text, texts: List<Text> }

// Returns a line for each part that's wrong, missing or hidden.
pub fn mistakes(tab: BrowserTab, parts: [Part]) -> List<Text> {
  var found = List<Text>()
  for part in parts {
    shown = tab.texts(css(part.selector))
    if shown != part.texts {
      found.push("{part.selector} has [{shown.join(" | ")}] for [{part.texts.join(" | ")}]")
    }
  }

  found
}

pub fn judge_reports(question: Question, filters: Filters) -> List<Judged> {
  judge(library.cases.values(), question, filters)
}

// The count beside the filters, and the panel beside the shortlist.
pub fn against_her(judged: [Judged]) -> List<Part> {
  binding = binding_opponents(judged)
  hidden = binding.count(it => not it.is_shown)
  note = if hidden == 0 { "" } else { " ({hidden} hidden by your filters)" }
  strongest = first_opponent(judged)
  [
    part(".other-way", ["{other_way(judged)}{note}"]),
    part(".against footer b", [other_way(judged)]),
    part(".against li", binding.map(it => it.case.name)),
    part(".shortlist + .against h3", strongest.map(it => it.case.name)),
    part(".against .aside", strongest.flat_map(aside)),
    part(".against .rule", strongest.flat_map(it => rules(it.won_by(:landlord)))),
    part(
      ".against:has(.is-binding) h3",
      strongest.filter(it => it.standing == :binding).map(it => it.case.name),
    ),
  ]
}

// This only shows on a narrow screen.
pub fn dock(judged: [Judged]) -> List<Part> {
  named =
    first_opponent(judged).flat_map(it => ["Strongest against: {it.case.party()}"] + aside(it))
  [part(".dock .versus", [(named + [other_way(judged)]).join(" ")])]
}

// What's said under a case against her, if anything.
pub fn aside(opponent: Judged) -> List<Text> {
  if opponent.wins_where_it_matters(:landlord) { [] } else { ["Not on a point that she needs"] }
}

pub fn piles(judged: [Judged]) -> List<Part> {
  var parts = List<Part>()
  for standing in Standing.all {
    all = judged.filter(it => it.standing == standing)
    shown = all.filter(it => it.is_shown)
    tally = if shown.size == all.size { "{all.size}" } else { "{shown.size} of {all.size}" }
    pile = ".pile-{standing.name}"
    parts.push(part("{pile} .tally", [tally]))
    parts.push(part("{pile} h3", shown.map(it => it.case.name)))
    parts.push(part("{pile} .rule s", shown.flat_map(it => rules(it.fallen))))
    parts.push(part("{pile} .rule:not(:has(s))", shown.flat_map(it => rules(it.left))))
    parts.push(part("{pile} .ruling:has(.chain) .rule", shown.flat_map(it => rules(it.fallen))))
    parts.push(part("{pile} .ruling:has(.flag) .rule", shown.flat_map(it => rules(it.toppled))))
  }

  parts
}

pub fn answers(judged: [Judged], question: Question) -> List<Part> {
  var given = List<Text>()
  for point in question.issue.points() {
    heard = judged
      .filter(it => it.left.any(holding => holding.point == point))
      .sorted_by(it => (it.standing == :binding, Int(it.case.court.level), it.case.decided))
    leading = heard.last() else {
      given.push("Open No ruling stands")
      continue
    }

    wins = heard.map(it => it.won_by(:tenant).any(holding => holding.point == point))
    is_yes = wins[wins.size - 1]
    given.push(
      if leading.standing == :binding {
        "{if is_yes { "Yes" } else { "No" }} {leading.case.party()}"
      } else if wins.has(not is_yes) {
        "Open Other courts differ"
      } else {
        "Open, leans {if is_yes { "yes" } else { "no" }} {leading.case.party()}"
      }
    )
  }

  [part(".answers .answer", given)]
}

// `ids` are the cases on her list, which may not have been decided yet.
pub fn shortlist(judged: [Judged], ids: [Text], issue: Issue) -> List<Part> {
  listed = ids.filter_map(id => judged.first_where(it => it.case.id == id))
  supporting = listed.filter(it => not it.supporting_points(judged).is_empty())
  progress = "{supporting.size} of 3 in support"
  [
    part(".progress", [progress]),
    part(".dock .for", ["Shortlist {progress}"]),
    part(".worth", ids.map(id => worth(judged, id, issue))),
    part(".caution", listed.flat_map(it => cautions(judged, it))),
    part(".shortfall", shortfall(judged, ids)),
    part(
      ".gives-binding h3",
      supporting.filter(it => it.standing == :binding).map(it => it.case.name),
    ),
    part(
      ".gives-persuasive h3",
      supporting.filter(it => it.standing != :binding).map(it => it.case.name),
    ),
  ]
}

// The shortlist's lines on the points that she needs.
pub fn needs(judged: [Judged], ids: [Text], question: Question) -> List<Part> {
  [part(".needs li", needs_on_issue(question).map(point => cover_line(judged, ids, point)))]
}

pub fn cover_line(judged: [Judged], ids: [Text], point: Point) -> Text {
  if blocker(judged, point) is some(by) {
    return "{point.title}: settled against her by {by.party()}"
  }

  supporting = judged.filter(it => it.supporting_points(judged).has(point))
  if supporting.is_empty() { return "{point.title}: no case supports her" }
  listed = ids.filter_map(id => supporting.first_where(it => it.case.id == id))
  if listed.is_empty() { return "{point.title}: not covered yet" }
  "{point.title}: " + listed.map(it => "{it.case.party()} ({it.standing.name})").join(", ")
}

pub fn shortfall(judged: [Judged], ids: [Text]) -> List<Text> {
  unlisted =
    judged.filter(it => not ids.has(it.case.id) and not it.supporting_points(judged).is_empty())
  if ids.size == 3 or unlisted.any(it => it.is_shown) { return [] }
  if unlisted.is_empty() {
    return ["No more cases support her in this court on this date."]
  }

  ["Clear your filters to find more cases."]
}

pub fn worth(judged: [Judged], id: Str, issue: Issue) -> Text {
  if library.case(id).holdings.all(holding => holding.point.issue != issue) {
    return "Not on this issue"
  }

  found = judged.first_where(it => it.case.id == id) else return "Not yet decided on this date"
  if found.won_by(:tenant).is_empty() { return "No longer supports her" }
  if not found.wins_where_it_matters(:tenant) { return "Not on a point that she needs" }
  points = found.supporting_points(judged).map(point => point.term()).join(" and ")
  if points.is_empty() { return "Her court can’t follow it" }
  if found.standing == :binding { "Binding on {points}" } else { "Persuasive on {points}" }
}

pub fn cautions(judged: [Judged], listed: Judged) -> List<Text> {
  var warnings = List<Text>()
  for holding in listed.case.holdings {
    point = holding.point.term()
    if listed.fallen.has(holding) {
      warnings.push("Don’t cite it on {point}, where it has fallen.")
    }

    if listed.won_by(:landlord).has(holding) { warnings.push("It’s against her on {point}.") }
    if not listed.won_by(:tenant).has(holding) { continue }

    if blocker(judged, holding.point) is some(by) {
      warnings.push("{by.party()} binds her court the other way on {point}.")
    }

    for case in unsettled_against(judged, holding.point) {
      cited = "{case.name} [{case.decided.year}] {case.court.code}"
      warnings.push("{cited} goes the other way on {point}, but doesn’t bind her court.")
    }

    warnings.append(doubts(listed, holding))
  }

  warnings
}

pub fn doubts(judged: Judged, holding: Holding) -> List<Text> {
  judged.doubts
    .filter(((point, _)) => point == holding.point)
    .map(((point, by)) => "Doubted on {point.term()} by {by.name}, but not overruled.")
}

// For each issue, cases that fall in whole or in part, or that cut both ways.
pub fn risky_cases(issue: Issue) -> List<Text> {
  match issue {
    :repairs => ["novak", "castellan", "harlow"]
    :deposit => ["delacroix", "whitlock", "pike"]
    :eviction => ["sable", "haddad", "ingram"]
  }
}

pub fn other_way(judged: [Judged]) -> Text {
  match binding_opponents(judged).size {
    0 => "No binding case goes the other way"
    1 => "1 binding case goes the other way"
    count => "{count} binding cases go the other way"
  }
}

// Has the strongest case against her, or nothing.
fn first_opponent(judged: [Judged]) -> List<Judged> {
  all = opponents(judged)
  all[..min(all.size, 1)]
}

fn rules(holdings: [Holding]) -> List<Text> { holdings.map(holding => holding.rule) }

fn part(selector: Str, texts: List<Text>) -> Part { Part { selector, texts } }

// Every way of marking the issue's points, beginning with none.
pub fn possible_needs(issue: Issue) -> List<List<Point>> {
  var ways: List<List<Point>> = [[]]
  for point in issue.points() { ways.append(ways.map(way => way + [point])) }
  ways
}

// The day of each decision on the issue, and the day before it.
pub fn turning_days(issue: Issue) -> List<Date> {
  library.cases.values()
    .filter(case => case.holdings.any(holding => holding.point.issue == issue))
    .flat_map(case => [case.decided.plus_days(-1) else panic("it's a real day"), case.decided])
}
