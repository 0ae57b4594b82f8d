import ../testing/samples { holds, library_of, sample, search_assorted, shortlist_of }
import ./shorthand { day }
import ./topics { Point }

test "Suggest keeps her own choices, and prefers binding cases with nothing against her" {
  expect suggest(search_assorted("2020-01-01"), shortlist_of(["local"])).ids
    == ["local", "clean", "mixed"]
}

test "Suggest keeps to the filters" {
  results = search_assorted("2020-01-01", filters: Filters { facts: [:mold] })
  expect suggest(results, Shortlist()).ids == ["distant"]
}

test "Suggest passes over the strongest case, if only two others can cover every point" {
  library = library_of([
    sample("left", :south, 2001, [holds(:withholding), holds(:notice)]),
    sample("right", :south, 2002, [holds(:damp), holds(:spending)]),
    sample("middle", :supreme, 2003, [holds(:notice), holds(:spending)]),
  ])

  all_needs = Point.all.filter(point => point.issue == :repairs)
  question = Question { issue: :repairs, court: :kilnhurst, date: day("2020-01-01"), all_needs }
  found = search(library, question, Filters {})

  // Her own choice covers nothing, and leaves two places.
  expect suggest(found, shortlist_of(["own"])).ids == ["own", "right", "left"]
}
