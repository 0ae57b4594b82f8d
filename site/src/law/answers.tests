import ../testing/samples { holds, library_of, sample }
import ./shorthand { day }
import ./topics { Fact }

test "the ticked facts don't choose between two binding cases of one court and one day" {
  library = library_of([
    sample("yes", :north, 2000, [holds(:damp)], facts: [:mold]),
    sample("no", :north, 2000, [holds(:damp, favors: :landlord)], facts: [:leak]),
  ])

  question = Question { issue: :repairs, court: :kilnhurst, date: day("2020-01-01") }
  ticked = search(library, question, Filters { facts: [each(Fact.mold, Fact.leak)] })
  expect answer(ticked.found, :damp) == answer(search(library, question, Filters {}).found, :damp)
}
