import ../testing/samples { assorted, holds, library_of, sample, search_assorted, shortlist_of }
import ./shorthand { day }
import ./suggest { candidates }

fn worths(list: Shortlist, date: Str) -> List<Worth> {
  list.ids.map(id => worth(assorted(), search_assorted(date), id))
}

test "a case stops counting when its point for the tenant falls, though it still binds" {
  list = shortlist_of(["doomed", "clean", "local"])
  expect worths(list, "2003-01-01") == [:binding, :binding, :undecided]
  expect worths(list, "2020-01-01") == [:lost, :binding, :persuasive]
  expect count_supporting(assorted(), search_assorted("2020-01-01"), list) == 2
}

test "a case that binds gives no support once a higher one settles its point against her" {
  library = library_of([
    sample("hers", :north, 2000, [holds(:damp)]),
    sample("top", :supreme, 2010, [holds(:damp, favors: :landlord)]),
  ])

  question = Question { issue: :repairs, court: :kilnhurst, date: day("2010-06-15") }
  settled = search(library, question, Filters {})
  expect settled.finding("hers")?.standing == :binding
    and worth(library, settled, "hers") == :blocked
  expect candidates(settled, Shortlist()) == []
}

test "a case on another issue is never called undecided, and nor is one that's unknown" {
  library = assorted()
  date = day(each("1990-01-01", "2020-01-01"))
  results = search(library, Question { issue: :deposit, court: :kilnhurst, date }, Filters {})
  expect worth(library, results, "clean") == :off_issue
  expect worth(library, results, "gone") == :unknown
}
