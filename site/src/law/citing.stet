// What a case's citation has to say of the courts that overruled it.
import time { Date }
import ./cases { Case, Library }
import ./overruling { overruled_by }
import ./topics { Point }

// Returns the cases that had overruled any point of `case` by `date`, the earliest first.
pub fn overrulers(library: Library, case: Case, date: Date) -> List<Case> {
  library.cases.values()
    .filter(later => later.decided <= date and not points_overruled(case, later).is_empty())
    .sorted_by(later => later.decided)
}

// Returns the points of `case` that `later` overruled, on every issue.
pub fn points_overruled(case: Case, later: Case) -> List<Point> {
  case.holdings.map(holding => holding.point).filter(point => later.overrules.has(case.cite(point)))
}

// Whether courts had named every one of its points by `date`.
pub fn is_wholly_overruled(library: Library, case: Case, date: Date) -> Bool {
  case.holdings.all(holding => overruled_by(library, case.cite(holding.point), date) is not none)
}
