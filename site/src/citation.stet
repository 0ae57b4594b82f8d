// Writes a case's citation, as she would give it in a submission.
import time { Date }
import ./law/cases { Case, Library }
import ./law/citing { is_wholly_overruled, overrulers, points_overruled }
import ./wording { join_with_and }

// Such as "Haddad v Pryce [2007] SHT, overruled by Tidewell v Marchetti [2018] NCA".
pub fn write(library: Library, case: Case, date: Date) -> Text {
  overruling = overrulers(library, case, date)
  if overruling.is_empty() { return case.title() }
  if is_wholly_overruled(library, case, date) {
    return "{case.title()}, overruled by {join_with_and(overruling.map(later => later.title()))}"
  }

  // A bare "overruled" would condemn the points that no court has named.
  "{case.title()}, overruled {join_with_and(overruling.map(later => on_points(case, later)))}"
}

fn on_points(case: Case, later: Case) -> Text {
  "on {join_with_and(points_overruled(case, later).map(point => point.term()))} by {later.title()}"
}
