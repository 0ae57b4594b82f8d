// How the plain model words what it finds. This is meant to repeat the page's own wording, so it
// mustn't call that.
import time { Date }
import ../law/cases { Case, Holding }
import ../law/topics { Issue, Point }
import ../reports/reports { library }
import ./plain { Judged, binding_opponents, blocker, rivals_on }

pub fn answer(judged: [Judged], point: Point) -> Text {
  heard = judged
    .filter(it => it.left.any(holding => holding.point == point))
    .sorted_by(it => (it.standing == :binding, Int(it.case.court.level), it.case.decided))
  leading = heard.last() else return "Open No ruling stands"
  wins = heard.map(it => it.won_by(:tenant).any(holding => holding.point == point))
  is_yes = wins[wins.size - 1]
  if leading.standing == :binding {
    "{if is_yes { "Yes" } else { "No" }} {leading.case.party()}"
  } else if wins.has(not is_yes) {
    "Open Other courts differ"
  } else {
    "Open, leans {if is_yes { "yes" } else { "no" }} {leading.case.party()}"
  }
}

pub fn other_way(judged: [Judged]) -> Text {
  match binding_opponents(judged).size {
    0 => "No binding case goes the other way"
    1 => "1 binding case goes the other way"
    count => "{count} binding cases go the other way"
  }
}

// What's said under a case against her, if anything.
pub fn aside(opponent: Judged) -> List<Text> {
  if opponent.wins_where_it_matters(:landlord) { [] } else { ["Not on a point that she needs"] }
}

pub fn worth_line(judged: [Judged], id: Str, issue: Issue) -> Text {
  if library.case(id).holdings.all(holding => holding.point.issue != issue) {
    return "Not on this issue"
  }

  found = judged.first_where(it => it.case.id == id) else return "Not yet decided on this date"
  if found.won_by(:tenant).is_empty() { return "No longer supports her" }
  if not found.wins_where_it_matters(:tenant) { return "Not on a point that she needs" }
  points = found.supporting_points(judged).map(point => point.term()).join(" and ")
  if points.is_empty() { return "Her court can’t follow it" }
  if found.standing == :binding { "Binding on {points}" } else { "Persuasive on {points}" }
}

pub fn cautions(judged: [Judged], listed: Judged) -> List<Text> {
  var warnings = List<Text>()
  for holding in listed.case.holdings {
    point = holding.point.term()
    if listed.fallen.has(holding) {
      warnings.push("Don’t cite it on {point}, where it has fallen.")
    }

    if listed.won_by(:landlord).has(holding) { warnings.push("It’s against her on {point}.") }
    if not listed.won_by(:tenant).has(holding) { continue }

    if blocker(judged, holding.point) is some(by) {
      warnings.push("{by.party()} binds her court the other way on {point}.")
    }

    for case in rivals_on(judged, holding.point) {
      cited = "{case.name} [{case.decided.year}] {case.court.code}"
      warnings.push("{cited} goes the other way on {point}, but doesn’t bind her court.")
    }

    warnings.append(doubts(listed, holding))
  }

  warnings
}

pub fn doubts(judged: Judged, holding: Holding) -> List<Text> {
  judged.doubts
    .filter(((point, _)) => point == holding.point)
    .map(((point, by)) => "Doubted on {point.term()} by {by.name}, but not overruled.")
}

pub fn cover_line(judged: [Judged], ids: [Text], point: Point) -> Text {
  if blocker(judged, point) is some(by) {
    return "{point.title}: settled against her by {by.party()}"
  }

  supporting = judged.filter(it => it.supporting_points(judged).has(point))
  if supporting.is_empty() { return "{point.title}: no case supports her" }
  listed = ids.filter_map(id => supporting.first_where(it => it.case.id == id))
  if listed.is_empty() { return "{point.title}: not covered yet" }
  "{point.title}: " + listed.map(it => "{it.case.party()} ({it.standing.name})").join(", ")
}

pub fn shortfall(judged: [Judged], ids: [Text]) -> List<Text> {
  unlisted =
    judged.filter(it => not ids.has(it.case.id) and not it.supporting_points(judged).is_empty())
  if ids.size == 3 or unlisted.any(it => it.is_shown) { return [] }
  if unlisted.is_empty() {
    return ["No more cases support her in this court on this date."]
  }

  ["Clear your filters to find more cases."]
}

// How `case` is cited on `date`.
pub fn cited_as(cases: [Case], case: Case, date: Date) -> Text {
  var unnamed = case.holdings.map(holding => holding.point)
  var bare = List<Text>(), pointed = List<Text>()
  for later in cases.sorted_by(it => it.decided) {
    named = later.overrules.filter(cited => cited.case == case.id).map(cited => cited.point)
    if later.decided > date or named.is_empty() { continue }
    unnamed.retain(point => not named.has(point))
    terms = case.holdings.filter(it => named.has(it.point)).map(it => it.point.term())
    bare.push(reported_as(later))
    pointed.push("on {in_a_row(terms)} by {reported_as(later)}")
  }

  if bare.is_empty() { return reported_as(case) }
  "{reported_as(case)}, overruled "
    + if unnamed.is_empty() { "by {in_a_row(bare)}" } else { in_a_row(pointed) }
}

fn reported_as(case: Case) -> Text { "{case.name} [{case.decided.year}] {case.court.code}" }

fn in_a_row(items: [Text]) -> Text {
  var text = ""
  for place, item in items {
    if place > 0 {
      text.add(if place == items.size - 1 { " and " } else { ", " })
    }

    text.add(item)
  }

  text
}
