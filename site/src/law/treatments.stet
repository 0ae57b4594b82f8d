// What later courts have said about a point.
import time { Date }
import ./cases { Case, Citation, Library }

pub table Kind | title: Str {
  followed     | "Followed"
  doubted      | "Doubted"
  overruled    | "Overruled"
}

pub data Treatment { kind: Kind, by: Text }

// Lists them in the library's order, leaving out any that came after `date`.
pub fn treatments(library: Library, cited: Citation, date: Date) -> List<Treatment> {
  library.cases.values()
    .filter(case => case.decided <= date)
    .filter_map(case => treats(case, cited).map(kind => Treatment { kind, by: case.id }))
}

fn treats(case: Case, cited: Citation) -> Kind? {
  if case.overrules.has(cited) { return :overruled }
  if case.doubts.has(cited) { return :doubted }
  if case.holdings.any(holding => holding.relies_on.has(cited)) { return :followed }
  none
}
