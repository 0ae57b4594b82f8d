// What the student should know about a case that she has shortlisted, a place that's empty, or a
// point that she needs.
import ./law/answers { answer }
import ./law/cover { cover }
import ./law/findings { Finding, Ruling }
import ./law/rivals { rivals }
import ./law/search { Results }
import ./law/shortfall { Shortfall }
import ./law/shortlist { Shortlist }
import ./law/support { supporting_points }
import ./law/topics { Point }
import ./law/worth { worth }
import ./reports/reports { library }
import ./wording { not_needed }

// A saved id may name a case that these reports don't have.
pub fn name_of(id: Str) -> Text { library.cases.get(id)?.name else "Unknown case" }

pub table explain(shortfall: Shortfall) -> Str {
  :hidden_by_filters => "Clear your filters to find more cases."
  :no_more_cases     => "No more cases support her in this court on this date."
}

pub fn worth_line(results: Results, id: Str) -> Text {
  match worth(library, results, id) {
    :binding => "Binding on {supporting_terms(results, id)}"
    :persuasive => "Persuasive on {supporting_terms(results, id)}"
    :blocked => "Her court can’t follow it"
    :unneeded => not_needed
    :lost => "No longer supports her"
    :undecided => "Not yet decided on this date"
    :off_issue => "Not on this issue"
    :unknown => "Not in these reports"
  }
}

fn supporting_terms(results: Results, id: Str) -> Text {
  finding = results.finding(id) else panic("a case that supports her was found")
  supporting_points(results, finding).map(point => point.term()).join(" and ")
}

pub fn cover_line(results: Results, list: Shortlist, point: Point) -> Text {
  state: Text = match cover(results, list, point) {
    :settled_against(by) => "settled against her by {library.case(by).party()}"
    :covered(ids) =>
      ids.map(id => "{library.case(id).party()} ({worth(library, results, id).name})").join(", ")
    :not_yet => "not covered yet"
    :unsupported => "no case supports her"
  }

  "{point.title}: {state}"
}

pub fn cautions(results: Results, finding: Finding) -> List<Text> {
  var warnings = List<Text>()
  for ruling in finding.rulings {
    point = ruling.point.term()
    if not ruling.stands() {
      warnings.push("Don’t cite it on {point}, where it has fallen.")
    } else if ruling.favors == :landlord {
      warnings.push("It’s against her on {point}.")
    } else {
      if answer(results.found, ruling.point) is :settled(:landlord, by) {
        warnings.push("{library.case(by).party()} binds her court the other way on {point}.")
      }

      for rival in rivals(results.found, ruling.point) {
        warnings.push(
          "{rival.case.title()} goes the other way on {point}, but doesn’t bind her court."
        )
      }

      warnings.append(doubts(ruling))
    }
  }

  warnings
}

// Only for a ruling that stands, since each line says that it wasn't overruled.
pub fn doubts(ruling: Ruling) -> List<Text> {
  point = ruling.point.term()
  ruling.doubted_by.map(id => "Doubted on {point} by {library.case(id).name}, but not overruled.")
}
