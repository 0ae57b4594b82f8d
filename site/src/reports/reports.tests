import ../law/courts { binds }
import ../law/overruling { chains, still_stands }

test "every case is within the reports' span, and has a fact to compare on each of its issues" {
  for _, case in library.cases {
    expect first_day < case.decided <= last_day
    for holding in case.holdings {
      expect holding.point.issue.facts().any(fact => case.facts.has(fact))
    }
  }
}

// The page could otherwise offer a ruling that a higher court has contradicted without naming it.
test "on no day does a standing ruling contradict another that binds its court" {
  cases = library.cases.values()
  for date in cases.map(case => case.decided) {
    standing = cases
      .filter(case => case.decided <= date)
      .flat_map(
        case => case.holdings
          .filter(holding => still_stands(library, case.cite(holding.point), date))
          .map(holding => (case.court, holding.point, holding.favors))
      )
    for (upper, point, side) in standing {
      expect standing.all(
        ((lower, other_point, other_side)) => not binds(upper, lower)
          or other_point != point
          or other_side == side
      )
    }
  }
}

// The timeline stops only at an issue's own cases, so it would skip any other overruling.
test "a point only falls through a case on its own issue" {
  for _, case in library.cases {
    for holding in case.holdings {
      for chain in chains(library, case.cite(holding.point), last_day) {
        expect library.case(chain.overruled_by).rules_on(holding.point.issue)
      }
    }
  }
}

// The rules would allow it, and the README says that it doesn't happen.
test "no ruling is brought down by a court that doesn't bind its own" {
  for _, case in library.cases {
    for holding in case.holdings {
      for chain in chains(library, case.cite(holding.point), last_day) {
        expect binds(library.case(chain.overruled_by).court, case.court)
      }
    }
  }
}
