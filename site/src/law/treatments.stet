// What later courts have said about a point.
import time { Date }
import ./cases { Case, CasePoint, Library }

pub table Kind | title: Str {
  followed     | "Followed"
  doubted      | "Doubted"
  overruled    | "Overruled"
}

pub data Treatment { kind: Kind, by: Text }

// Lists them in the library's order, leaving out any that came after `date`.
pub fn treatments(library: Library, cited: CasePoint, date: Date) -> List<Treatment> {
  // Each entry is something that a court had really said by that day.
  claim every entry in result {
    library.cases.get(entry.by) is some(case)
      and case.decided <= date
      and says(case, entry.kind, cited)
  }

  // No overruling is left out, and nor is a doubt, unless the same case overruled the point too.
  claim every id, case in library.cases {
    if case.decided <= date and (case.overrules.has(cited) or case.doubts.has(cited)) {
      result.has(Treatment {
        kind: if case.overrules.has(cited) { :overruled } else { :doubted },
        by: id,
      })
    }
  }

  library.cases.values()
    .filter(case => case.decided <= date)
    .filter_map(case => treats(case, cited).map(kind => Treatment { kind, by: case.id }))
}

fn treats(case: Case, cited: CasePoint) -> Kind? {
  if case.overrules.has(cited) { return :overruled }
  if case.doubts.has(cited) { return :doubted }
  if case.holdings.any(holding => holding.relies_on.has(cited)) { return :followed }
  none
}

spec fn says(case: Case, kind: Kind, cited: CasePoint) -> Bool {
  match kind {
    :followed => any holding in case.holdings { holding.relies_on.has(cited) }
    :doubted => case.doubts.has(cited)
    :overruled => case.overrules.has(cited)
  }
}
