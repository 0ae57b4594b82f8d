// What the chosen court would say on each point of an issue.
import ./cases { Side }
import ./findings { Finding }
import ./search { strength }
import ./topics { Point }

pub type Answer =
  | settled(side: Side, by: Text)  // A case binds the court.
  | leaning(side: Side, by: Text)  // None does, but those that persuade all agree.
  | split
  | unheard

pub fn answer(found: [Finding], point: Point) -> Answer {
  // A point is called settled only on the word of a binding case that still stands on that point.
  claim if result is :settled(side, by) {
    any finding in found {
      finding.case.id == by and finding.standing == :binding and finding.side_on(point) == side
    }
  }

  claim (result is :settled(_, _)) == any finding in found {
    finding.standing == :binding and finding.side_on(point) is not none
  }

  heard = found.filter(finding => finding.side_on(point) is not none)
  leading = heard.max_by(finding => strength(finding, [])) else return :unheard
  side = leading.side_on(point) else panic("it was heard on this point")
  if leading.standing == :binding { return :settled(side, leading.case.id) }
  if heard.all(finding => finding.side_on(point) == side) {
    :leaning(side, leading.case.id)
  } else {
    :split
  }
}
