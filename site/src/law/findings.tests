import ../testing/samples { holds, library_of, sample }
import ./shorthand { cite, day }

fn sorted(issue: Issue, court: Court, date: Str) -> List<Text> {
  library = library_of([
    sample("split", :north, 2000, [holds(:damp), holds(:notice)]),
    sample("spread", :north, 2001, [holds(:damp), holds(:wear)]),
    sample("local", :kilnhurst, 2002, [holds(:notice)]),
    sample("top", :supreme, 2010, [holds(:damp, favors: :landlord)], overrules: [
      cite("split", :damp), cite("spread", :damp),
    ]),
  ])

  find(library, Question { issue, court, date: day(date) })
    .map(finding => "{finding.case.id} {finding.standing.name}")
}

test "a case is found from the day that it's decided" {
  expect sorted(:repairs, :kilnhurst, "2000-06-14") == []
  expect sorted(:repairs, :kilnhurst, "2000-06-15") == ["split binding"]
}

test "a case overruled on one point still binds on another, in the same issue or a different one" {
  expect sorted(:repairs, :kilnhurst, "2020-01-01")
    == ["split binding", "spread undermined", "local persuasive", "top binding"]
  expect sorted(:deposit, :kilnhurst, "2020-01-01") == ["spread binding"]
}

test "a Court of Appeal only persuades in the other line" {
  expect sorted(:repairs, :fenwick, "2005-01-01")
    == ["split persuasive", "spread persuasive", "local persuasive"]
}
