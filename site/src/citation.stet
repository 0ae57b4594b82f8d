// Writes a case's citation, as she would give it in a submission.
import time { Date }
import ./law/cases { Case, Library }
import ./law/citing { is_wholly_overruled, overrulers, points_overruled }
import ./wording { listed }

// Such as "Haddad v Pryce [2007] SHT, overruled by Tidewell v Marchetti [2018] NCA".
pub fn write(library: Library, case: Case, date: Date) -> Text {
  overruling = overrulers(library, case, date)
  if overruling.is_empty() { return case.title() }
  if is_wholly_overruled(library, case, date) {
    return "{case.title()}, overruled by {listed(overruling.map(later => later.title()))}"
  }

  // A bare "overruled" would condemn the points that no court has named.
  "{case.title()}, overruled {listed(overruling.map(later => on_points(case, later)))}"
}

fn on_points(case: Case, later: Case) -> Text {
  "on {listed(points_overruled(case, later).map(point => point.term()))} by {later.title()}"
}
