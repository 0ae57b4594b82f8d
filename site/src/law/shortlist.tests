import ./filters { Filters }
import ./findings { Question }
import ./samples { holds, library_of, sample }
import ./search { Results, search }
import ./shorthand { cite, day }
import ./suggest { candidates, suggest }
import ./support { count_supporting, support }
import ./topics { Point }

fn results(date: Str, filters: Filters = Filters {}) -> Results {
  against = holds(:spending, favors: :landlord)
  library = library_of([
    sample("doomed", :north, 2000, [holds(:notice), against]),
    sample("clean", :north, 2001, [holds(:damp)]),
    sample("mixed", :north, 2002, [holds(:damp), against]),
    sample("distant", :south, 2003, [holds(:damp)], facts: [:mold]),
    sample("local", :kilnhurst, 2004, [holds(:damp)]),
    sample("enemy", :supreme, 2010, [against], overrules: [cite("doomed", :notice)]),
  ])

  search(library, Question { issue: :repairs, court: :kilnhurst, date: day(date) }, filters)
}

fn shortlist_of(ids: [Str], date: Str) -> Shortlist {
  var list = Shortlist()
  for id in ids {
    list.add(results(date).finding(id) else panic("no such case"))
  }

  list
}

test "it takes three different cases, each of which helps" {
  tried: List<Str> = ["enemy", "doomed", "local", "local", "mixed", "clean", "distant"]
  expect shortlist_of(tried, "2020-01-01").ids == ["local", "mixed", "clean"]
}

test "a case can be moved to any place" {
  var list = shortlist_of(["local", "mixed", "clean"], "2020-01-01")
  list.move("local", 2)
  expect list.ids == ["mixed", "clean", "local"]
  list.move("clean", 0)
  expect list.ids == ["clean", "mixed", "local"]
  list.move("distant", 0)
  expect list.ids == ["clean", "mixed", "local"]
}

test "filling keeps her own choices, and prefers binding cases with nothing against her" {
  var list = shortlist_of(["local"], "2020-01-01")
  list = suggest(results("2020-01-01"), list)
  expect list.ids == ["local", "clean", "mixed"]
}

test "filling keeps to the filters" {
  var list = Shortlist()
  list = suggest(results("2020-01-01", filters: Filters { facts: [:mold] }), list)
  expect list.ids == ["distant"]
}

test "filling passes over the strongest case, if only two others can cover every point" {
  library = library_of([
    sample("left", :south, 2001, [holds(:withholding), holds(:notice)]),
    sample("right", :south, 2002, [holds(:damp), holds(:spending)]),
    sample("middle", :supreme, 2003, [holds(:notice), holds(:spending)]),
  ])

  marked = Point.all.filter(point => point.issue == :repairs)
  question = Question { issue: :repairs, court: :kilnhurst, date: day("2020-01-01"), marked }
  found = search(library, question, Filters {})

  // Her own choice covers nothing, and leaves two places.
  var list = json.decode<Shortlist>(`{"ids": ["own"]}`)
  list = suggest(found, list)
  expect list.ids == ["own", "right", "left"]
}

test "a case stops counting when its point for the tenant falls, though it still binds" {
  list = shortlist_of(["doomed", "clean", "local"], "2005-01-01")
  expect list.ids.map(id => support(results("2003-01-01"), id)) == [:binding, :binding, :undecided]
  expect list.ids.map(id => support(results("2020-01-01"), id)) == [:lost, :binding, :persuasive]
  expect count_supporting(results("2020-01-01"), list) == 2
}

test "a case that binds gives no support once a higher one settles its point against her" {
  library = library_of([
    sample("hers", :north, 2000, [holds(:damp)]),
    sample("top", :supreme, 2010, [holds(:damp, favors: :landlord)]),
  ])

  question = Question { issue: :repairs, court: :kilnhurst, date: day("2010-06-15") }
  settled = search(library, question, Filters {})
  expect settled.finding("hers")?.standing == :binding and support(settled, "hers") == :blocked
  expect candidates(settled, Shortlist()) == []
}

expect json.try_decode<Shortlist>(`{"ids": ["a", "b"]}`) is not none
expect json.try_decode<Shortlist>(`{"ids": ["a", "a"]}`) is none
expect json.try_decode<Shortlist>(`{"ids": ["a", "b", "c", "d"]}`) is none
