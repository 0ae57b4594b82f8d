// The law reports of Aldermere. Every case, party and court in them is invented.
import ../law/cases { Case, Library }
import ../law/shorthand { day }
import ./deposits
import ./evictions
import ./repairs

// The span of time that the reports cover.
pub const first_day = day("1987-01-01")
pub const last_day = day("2026-12-31")

// This is worked out as the page is built, so an impossible citation stops the build.
pub const library = shelve(repairs.decisions + deposits.decisions + evictions.decisions)

fn shelve(cases: [Case]) -> Library {
  var shelved = Library()
  for case in cases.sorted_by(case => case.decided) {
    shelved.add(case) catch mistake { panic("{case.name}: {mistake.name}") }
  }

  shelved
}
