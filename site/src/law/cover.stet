// How the shortlist stands on each point that she needs.
import ./answers { answer }
import ./search { Results }
import ./shortlist { Shortlist, helps_on, supporting_points }
import ./topics { Point }

pub type Cover =
  | settled_against(by: Text)
  | covered(by: List<Text>)  // The listed cases that support her on it, in the list's order.
  | not_yet                  // Some case supports her on it, though the filters may hide it.
  | unsupported

pub fn cover(results: Results, list: Shortlist, point: Point) -> Cover {
  if answer(results.found, point) is :settled(:landlord, by) { return :settled_against(by) }

  helpers = list.ids.filter(id => helps_on(results, id, point))
  if not helpers.is_empty() { return :covered(helpers) }
  if results.found.any(finding => supporting_points(results, finding).has(point)) {
    :not_yet
  } else {
    :unsupported
  }
}
