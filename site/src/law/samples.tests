// Short ways to write the cases that the tests need.
import ./cases { Case, Citation, Holding, Library, Side }
import ./courts { Court }
import ./shorthand { day }
import ./topics { Fact, Point }

pub fn holds(
  point: Point,
  favors: Side = :tenant,
  relies_on: List<Citation> = [],
  adds_reasons: Bool = false,
) -> Holding {
  Holding { point, favors, rule: "", relies_on, adds_reasons }
}

// Each sample is decided on 15 June.
pub fn sample(
  id: Str,
  court: Court,
  year: Int,
  holdings: List<Holding>,
  overrules: List<Citation> = [],
  doubts: List<Citation> = [],
  facts: List<Fact> = [],
) -> Case {
  Case { id, name: id, court, decided: day("{year}-06-15"), holdings, overrules, doubts, facts }
}

pub fn library_of(cases: [Case]) -> Library {
  var library = Library()
  for case in cases { library.add(case) }
  library
}
