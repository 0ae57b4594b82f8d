// Lays out the map of citations. Time runs across it, and each court has a lane.
import time { Date }
import ./law/cases { Case }
import ./law/courts { Court }
import ./law/findings { Finding }
import ./law/overruling { still_stands }
import ./law/topics { Issue }
import ./reports/reports { first_day, last_day, library }
import ./routing { Spot }

// How far across the map a date is, in percent. One outside the reports is at the nearer edge.
pub fn across(date: Date) -> F64 {
  span = last_day.day_number() - first_day.day_number()
  days: Int = date.day_number() - first_day.day_number()
  100.0 * F64(days.clamp(0, span)) / F64(span)
}

// How far down the map a case is, in lanes.
pub fn down(case: Case) -> F64 { F64(Int(case.court)) + 0.5 }

// On a phone, two names in one lane can meet if their cases are this close, in percent.
const name_width = 17.0

// Whether the next case in its lane is close behind. That goes by the issue's later cases too, so
// that a name stays put as the date moves.
pub fn is_crowded(case: Case, issue: Issue) -> Bool {
  library.cases.any(
    (_, next) => next.rules_on(issue)
      and next.court == case.court
      and 0.0 < across(next.decided) - across(case.decided) < name_width
  )
}

pub type Tie = relies | relies_on_fallen | overrules

// A citation, from the later case to the earlier.
pub data Thread { tie: Tie, from: Text, to: Text }

pub fn threads(found: [Finding], date: Date) -> List<Thread> {
  var drawn = Set<Thread>()
  for finding in found {
    for ruling in finding.rulings {
      holding = finding.case.holding(ruling.point) else panic("a ruling comes from a holding")
      for cited in holding.relies_on {
        tie: Tie = if still_stands(library, cited, date) { :relies } else { :relies_on_fallen }
        drawn.add(Thread { tie, from: finding.case.id, to: cited.case })
      }

      for chain in ruling.chains {
        overruled = chain.links[chain.links.size - 1]
        drawn.add(Thread { tie: :overrules, from: chain.overruled_by, to: overruled.case })
      }
    }
  }

  drawn.keys()
}

// The cases from other issues that a thread leads to.
pub fn guests(found: [Finding], drawn: [Thread]) -> List<Text> {
  ends = Set.of(drawn.flat_map(thread => [thread.from, thread.to]))
  ends.keys().filter(id => not found.any(finding => finding.case.id == id))
}

pub fn Thread.touches(self, id: Str) -> Bool { @from == id or @to == id }

// It avoids the issue's later cases too, so that it stays put as the date moves.
pub fn Thread.path(self, issue: Issue) -> Text {
  obstacles = library.cases.values().filter(case => case.rules_on(issue)).map(spot)
  routing.route(spot(library.case(@to)), spot(library.case(@from)), obstacles, Court.all.size)
    .path()
}

fn spot(case: Case) -> Spot { Spot { x: across(case.decided), y: down(case) } }
