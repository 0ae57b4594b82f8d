// What a case's citation has to say of the courts that overruled it.
import time { Date }
import ./cases { Case, CasePoint, Library }
import ./overruling { is_overruled, overruled_by }
import ./topics { Point }

// Returns the cases that had overruled any point of `case` by `date`, the earliest first.
pub fn overrulers(library: Library, case: Case, date: Date) -> List<Case> {
  // They're just the cases that had done so.
  claim every later in result {
    library.cases.get(later.id) == later and later.decided <= date and strikes(later, case)
  }

  claim every _, later in library.cases {
    if later.decided <= date and strikes(later, case) { result.has(later) }
  }

  claim every i in 1..result.size { result[i - 1].decided <= result[i].decided }

  // She never cites an overruled point without a word.
  claim every holding in case.holdings {
    if is_overruled(library, CasePoint { case: case.id, point: holding.point }, date) {
      not result.is_empty()
    }
  }

  library.cases.values()
    .filter(later => later.decided <= date and overrules_any_point(later, case))
    .sorted_by(later => later.decided)
}

fn overrules_any_point(later: Case, case: Case) -> Bool {
  claim result == strikes(later, case)

  case.holdings.any(holding => later.overrules.has(case.cite(holding.point)))
}

// Returns the points of `case` that `later` overruled, on every issue.
pub fn points_overruled(case: Case, later: Case) -> List<Point> {
  claim every point: Point {
    result.has(point)
      == (later.overrules.has(CasePoint { case: case.id, point })
        and any holding in case.holdings { holding.point == point })
  }

  case.holdings.map(holding => holding.point).filter(point => later.overrules.has(case.cite(point)))
}

// Whether courts had named every one of its points by `date`.
pub fn is_wholly_overruled(library: Library, case: Case, date: Date) -> Bool {
  claim result == every holding in case.holdings {
    is_overruled(library, CasePoint { case: case.id, point: holding.point }, date)
  }

  case.holdings.all(holding => overruled_by(library, case.cite(holding.point), date) is not none)
}

spec fn strikes(later: Case, case: Case) -> Bool {
  any cited in later.overrules {
    cited.case == case.id and case.holding(cited.point) is not none
  }
}
