// Short ways to write the cases that the tests need.
import json
import ../law/cases { Case, CasePoint, Holding, Library, Side }
import ../law/courts { Court }
import ../law/filters { Filters }
import ../law/findings { Question }
import ../law/search { Results, search }
import ../law/shorthand { cite, day }
import ../law/shortlist { Shortlist }
import ../law/topics { Fact, Point }

pub fn holds(
  point: Point,
  favors: Side = :tenant,
  relies_on: List<CasePoint> = [],
  adds_reasons: Bool = false,
) -> Holding {
  Holding { point, favors, rule: "", relies_on, adds_reasons }
}

// Each sample is decided on 15 June.
pub fn sample(
  id: Str,
  court: Court,
  year: Int,
  holdings: List<Holding>,
  overrules: List<CasePoint> = [],
  doubts: List<CasePoint> = [],
  facts: List<Fact> = [],
) -> Case {
  Case { id, name: id, court, decided: day("{year}-06-15"), holdings, overrules, doubts, facts }
}

pub fn library_of(cases: [Case]) -> Library {
  var library = Library()
  for case in cases { library.add(case) }
  library
}

// Any ids will do, as in a list that was saved.
pub fn shortlist_of(ids: [Text]) -> Shortlist {
  json.decode<Shortlist>("\{\"ids\": {json.encode(ids)}\}")
}

// A case of each kind that she might try to list. Each id says what it is to her in Kilnhurst.
pub fn assorted() -> Library {
  against = holds(:spending, favors: :landlord)
  library_of([
    sample("doomed", :north, 2000, [holds(:notice), against]),
    sample("clean", :north, 2001, [holds(:damp)]),
    sample("mixed", :north, 2002, [holds(:damp), against]),
    sample("distant", :south, 2003, [holds(:damp)], facts: [:mold]),
    sample("local", :kilnhurst, 2004, [holds(:damp)]),
    sample("enemy", :supreme, 2010, [against], overrules: [cite("doomed", :notice)]),
  ])
}

pub fn search_assorted(date: Str, filters: Filters = Filters {}) -> Results {
  search(assorted(), Question { issue: :repairs, court: :kilnhurst, date: day(date) }, filters)
}
