// Which cases support her, and on which points. A case gives support, and a list of cases covers
// her needs, which is in cover.stet.
import ./answers {
  answer, answers_follow_the_law, is_settled_against, no_means_settled, rulings_are_true, stands_on,
}
import ./cases { Library }
import ./courts { binds }
import ./filters { Filters }
import ./findings { Finding, Question, decided_on_issue, has_needs }
import ./search { Results, finds_by_id, search }
import ./topics { Point }

// The points that the case won for the tenant, that still stand, that matter to her and that aren't
// answered No.
pub fn supporting_points(results: Results, finding: Finding) -> List<Point> {
  claim every point: Point {
    result.has(point)
      == (results.matters(point)
        and answer(results.found, point) is not :settled(:landlord, _)
        and any ruling in finding.rulings {
          ruling.point == point and ruling.stands() and ruling.favors == :tenant
        })
  }

  finding.rulings
    .filter(
      ruling => ruling.stands_for(:tenant)
        and results.matters(ruling.point)
        and answer(results.found, ruling.point) is not :settled(:landlord, _)
    )
    .map(ruling => ruling.point)
}

pub fn supports_her(results: Results, finding: Finding) -> Bool {
  not supporting_points(results, finding).is_empty()
}

pub fn supports_on(results: Results, id: Str, point: Point) -> Bool {
  claim never panics
  claim terminates

  results.finding(id) is some(finding) and supporting_points(results, finding).has(point)
}

pub fn supports_and_binds_on(results: Results, id: Str, point: Point) -> Bool {
  claim never panics
  claim terminates

  supports_on(results, id, point) and results.finding(id)?.standing == :binding
}

// The rest of this file is only for the prover.

// "Binding on" and "Persuasive on" name just the points on which the case supports her.
pub proof fn points_are_right(
  library: Library,
  question: Question,
  filters: Filters,
  finding: Finding,
  point: Point,
) {
  require search(library, question, filters) returns _
  require search(library, question, filters).found.has(finding)
  claim supporting_points(search(library, question, filters), finding).has(point)
    == truly_supports_on(library, question, finding.case.id, point)

  prove decided_on_issue(library, question).has(finding.case)
  prove library.cases.get(finding.case.id) == finding.case and finding.case.decided <= question.date

  rulings_are_true(library, finding, question, point, :tenant)
  if point.issue == question.issue { no_means_settled(library, question, filters, point) }
}

// Suggest goes by `supports_her`, and this says what that means, whatever the filters hide.
pub proof fn supports_her_is_true(library: Library, question: Question, filters: Filters) {
  require search(library, question, filters) returns _

  spec results = search(library, question, filters)
  claim every finding in results.found {
    supports_her(results, finding) == truly_supports_her(library, question, finding.case.id)
  }

  prove every case in decided_on_issue(library, question) { library.cases.get(case.id) == case }
  prove every finding in results.found {
    every point: Point {
      supporting_points(results, finding).has(point)
        == truly_supports_on(library, question, finding.case.id, point)
    }
  } by {
    points_are_right(library, question, filters, finding, point)
  }

  prove every finding in results.found {
    if supports_her(results, finding) { truly_supports_her(library, question, finding.case.id) }
  } by {
    if supporting_points(results, finding).first() is some(point) {
      prove truly_supports_on(library, question, finding.case.id, point)
    }
  }
}

pub proof fn supports_on_is_true(
  library: Library,
  question: Question,
  filters: Filters,
  id: Text,
  point: Point,
) {
  require search(library, question, filters) returns _

  spec results = search(library, question, filters)
  claim supports_on(results, id, point) == truly_supports_on(library, question, id, point)

  finds_by_id(library, question, results, id)
  if results.finding(id) is some(finding) {
    points_are_right(library, question, filters, finding, point)
  }
}

// She's never led to rely on a point that her court has to reject. If a binding case is against her
// on it, then one that's no weaker is for her.
pub proof fn support_is_safe(
  library: Library,
  question: Question,
  filters: Filters,
  finding: Finding,
  point: Point,
) {
  require search(library, question, filters) returns _

  spec results = search(library, question, filters)
  spec binding =
    decided_on_issue(library, question).filter(case => binds(case.court, question.court))
  claim if supporting_points(results, finding).has(point) and point.issue == question.issue {
    every enemy in binding {
      if stands_on(library, enemy, question, point, :landlord) {
        any friend in binding {
          stands_on(library, friend, question, point, :tenant)
            and (Int(enemy.court.level), enemy.decided) <= (Int(friend.court.level), friend.decided)
        }
      }
    }
  }

  if point.issue == question.issue {
    answers_follow_the_law(library, question, filters, point)
    if answer(results.found, point) is :settled(:tenant, by) {
      prove every enemy in binding {
        if stands_on(library, enemy, question, point, :landlord) {
          any friend in decided_on_issue(library, question) {
            binds(friend.court, question.court)
              and stands_on(library, friend, question, point, :tenant)
              and (Int(enemy.court.level), enemy.decided)
                <= (Int(friend.court.level), friend.decided)
          }
        }
      }
    }
  }
}

// The same ideas as `supports_her` and `supports_on`, in the library's own terms.
pub spec fn truly_supports_her(library: Library, question: Question, id: Text) -> Bool {
  any point: Point { truly_supports_on(library, question, id, point) }
}

pub spec fn truly_supports_on(
  library: Library,
  question: Question,
  id: Text,
  point: Point,
) -> Bool {
  case = library.cases.get(id) else return false
  case.decided <= question.date
    and matters(question, point)
    and stands_on(library, case, question, point, :tenant)
    and not is_settled_against(library, question, point)
}

// It's a point of the issue, and either she needs it or she has no needs on the issue.
pub spec fn matters(question: Question, point: Point) -> Bool {
  point.issue == question.issue and (question.all_needs.has(point) or not has_needs(question))
}
