import ../testing/samples { holds, library_of, sample }
import ./courts { Court }
import ./shorthand { cite, day }

fn results(filters: Filters, court: Court = :kilnhurst, date: Str = "2020-01-01") -> Results {
  against = holds(:spending, favors: :landlord)
  library = library_of([
    sample("trap", :north, 1999, [holds(:notice)], facts: [:mold]),
    sample("close", :north, 2000, [against], facts: [:mold, :leak]),
    sample("mixed", :north, 2001, [holds(:damp), against], facts: [:leak]),
    sample("distant", :south, 2002, [against], facts: [:mold, :leak]),
    sample("friend", :supreme, 2003, [holds(:damp)], overrules: [cite("trap", :notice)]),
  ])

  search(library, Question { issue: :repairs, court, date: day(date) }, filters)
}

fn ids(listed: [Finding]) -> Text { listed.map(finding => finding.case.id).join(" ") }

test "facts keep the cases that share any of them, or all of them" {
  facts: List<Fact> = [:mold, :leak]
  expect ids(results(Filters {}).shown) == "friend mixed close distant trap"
  expect ids(results(Filters { facts }).shown) == "close mixed distant trap"
  expect ids(results(Filters { facts, match_every_fact: true }).shown) == "close distant"
}

test "the favorable cases include one that cuts both ways, and one that a tenant can't cite" {
  expect ids(results(Filters { only_favorable: true }).shown) == "friend mixed trap"
}

test "no filter changes which binding cases are against her" (filters: Filters) {
  expect results(filters).binding_against.map(finding => finding.case.id).sorted()
    == ["close", "mixed"]
}

test "the strongest case against her binds if it can, and then has the closest facts" {
  expect results(Filters {}).strongest_against?.case.id == "mixed"
  expect results(Filters { facts: [:mold] }).strongest_against?.case.id == "close"
  expect results(Filters {}, court: :fenwick).strongest_against?.case.id == "distant"
  expect results(Filters {}, date: "1999-12-31").strongest_against is none
}
