// The cases that her opponent could cite on a point that's still open.
import ./answers { answer, rank }
import ./findings { Finding }
import ./topics { Point }

// The highest court's come first, and then the latest. A point that's answered Yes or No has none.
pub fn rivals(found: [Finding], point: Point) -> List<Finding> {
  if answer(found, point) is :settled(_, _) { return [] }
  found.filter(finding => finding.side_on(point) == :landlord).sorted_by(rank).reversed()
}
