// What the student should know about a case that she has shortlisted, a place that's empty, or a
// point that she needs.
import ./law/answers { answer }
import ./law/cover { cover }
import ./law/findings { Finding, Ruling }
import ./law/rivals { rivals }
import ./law/search { Results }
import ./law/shortfall { Shortfall }
import ./law/shortlist { Shortlist }
import ./law/support { support, supporting_points }
import ./law/topics { Issue, Point }
import ./reports/reports { library }
import ./wording { not_needed }

// A saved id may name a case that these reports don't have.
pub fn name_of(id: Str) -> Text { library.cases.get(id)?.name else "Unknown case" }

pub table explain(shortfall: Shortfall) -> Str {
  :hidden_by_filters => "Clear your filters to find more cases."
  :no_more_cases     => "No more cases support her in this court on this date."
}

pub fn worth(issue: Issue, results: Results, id: Str) -> Text {
  case = library.cases.get(id) else return "Not in these reports"
  if not case.rules_on(issue) { return "Not on this issue" }
  finding = results.finding(id) else return "Not yet decided on this date"

  given = support(results, id)
  if given == :lost { return "No longer supports her" }
  if given == :unneeded { return not_needed }
  if given == :blocked { return "Her court can’t follow it" }

  points = supporting_points(results, finding).map(point => point.term())
  "{finding.standing.title} on {points.join(" and ")}"
}

pub fn cover_line(results: Results, list: Shortlist, point: Point) -> Text {
  state: Text = match cover(results, list, point) {
    :settled_against(by) => "settled against her by {library.case(by).party()}"
    :covered(ids) =>
      ids.map(id => "{library.case(id).party()} ({support(results, id).name})").join(", ")
    :not_yet => "not covered yet"
    :unsupported => "no case supports her"
  }

  "{point.title}: {state}"
}

pub fn cautions(results: Results, finding: Finding) -> List<Text> {
  var warnings = List<Text>()
  for ruling in finding.rulings {
    point = ruling.point.term()
    if not ruling.stands() {
      warnings.push("Don’t cite it on {point}, where it has fallen.")
    } else if ruling.favors == :landlord {
      warnings.push("It’s against her on {point}.")
    } else {
      if answer(results.found, ruling.point) is :settled(:landlord, by) {
        warnings.push("{library.case(by).party()} binds her court the other way on {point}.")
      }

      for rival in rivals(results.found, ruling.point) {
        warnings.push(
          "{rival.case.title()} goes the other way on {point}, but doesn’t bind her court."
        )
      }

      warnings.append(doubts(ruling))
    }
  }

  warnings
}

// Only for a ruling that stands, since each line says that it wasn't overruled.
pub fn doubts(ruling: Ruling) -> List<Text> {
  point = ruling.point.term()
  ruling.doubted_by.map(id => "Doubted on {point} by {library.case(id).name}, but not overruled.")
}
