// The three cases that the student means to cite.
import json { Json }
import ./answers {
  answer, answers_follow_the_law, is_settled_against, no_means_settled, rulings_are_true, stands_on,
}
import ./cases { Case, Library }
import ./courts { binds }
import ./filling {
  cannot_be_bettered, fuller_covers_no_less, is_best, is_filling, one_of_two_is_best,
}
import ./findings {
  Finding, Question, describes, has_marks, is_complete, needs_are_met_rightly, on_point, stands_for,
  stands_on_marked,
}
import ./search { Filters, Results, search }
import ./topics { Point }

pub const places = 3

// The claims below go by `places`, so this holds it to the number in the brief.
claim places == 3

pub type Shortlist { pub readonly ids: List<Text> = [] }
  claim @ids.size <= places
  // No case is listed twice.
  // allow(slow-guard): the claim above keeps the list to three.
  claim every later in 0..@ids.size {
    every earlier in 0..later { @ids[earlier] != @ids[later] }
  }

pub Shortlist is Json

pub fn Shortlist.new() -> Shortlist { Shortlist {} }

pub fn Shortlist.is_full(self) -> Bool { @ids.size == places }

// Takes a case only if it has a point for the tenant that still stands. Her court needn't be free
// to follow it, since she may want to keep the point for an appeal.
pub fn Shortlist.add(edit self, finding: Finding) {
  spec is_taken =
    finding.favors(:tenant) and old @ids.size < places and not old @ids.has(finding.case.id)
  claim @ids == if is_taken { old @ids + [finding.case.id] } else { old @ids }

  if @is_full() or @ids.has(finding.case.id) or not finding.favors(:tenant) { return }
  @ids.push(finding.case.id)
}

pub fn Shortlist.remove(edit self, id: Str) {
  claim @ids == old @ids.filter(other => other != id)

  if @ids.find(id) is some(place) { _ = @ids.remove(place) }
}

pub fn Shortlist.move(edit self, id: Str, to: Size) {
  claim is_permutation(@ids, old @ids)
  claim if old @ids.has(id) { @ids[min(to, @ids.size - 1)] == id }
  claim @ids.filter(other => other != id) == old @ids.filter(other => other != id)

  from = @ids.find(id) else return
  moved = @ids.remove(from)
  @ids.insert(min(to, @ids.size), moved)
}

// The points that the case won for the tenant, that still stand, that matter to her and that aren't
// answered No.
pub fn supporting_points(results: Results, finding: Finding) -> List<Point> {
  claim every point: Point {
    result.has(point)
      == (results.matters(point)
        and answer(results.found, point) is not :settled(:landlord, _)
        and any ruling in finding.rulings {
          ruling.point == point and ruling.stands() and ruling.favors == :tenant
        })
  }

  finding.rulings
    .filter(
      ruling => ruling.stands()
        and ruling.favors == :tenant
        and results.matters(ruling.point)
        and answer(results.found, ruling.point) is not :settled(:landlord, _)
    )
    .map(ruling => ruling.point)
}

pub fn is_support(results: Results, finding: Finding) -> Bool {
  not supporting_points(results, finding).is_empty()
}

pub fn helps_on(results: Results, id: Str, point: Point) -> Bool {
  claim never panics
  claim terminates

  results.finding(id) is some(finding) and supporting_points(results, finding).has(point)
}

// The cases that pass the filters and support her, best first. Among those that bind, and among
// those that don't, a case that also has a point against her comes last.
pub fn Shortlist.candidates(self, results: Results) -> List<Finding> {
  claim is_permutation(
    result,
    results.shown.filter(finding => is_support(results, finding) and not @ids.has(finding.case.id)),
  )

  results.shown
    .filter(finding => is_support(results, finding) and not @ids.has(finding.case.id))
    .sorted_by(finding => (finding.standing != :binding, finding.favors(:landlord)))
}

pub fn Shortlist.fill(edit self, results: Results) {
  // Her own choices keep their places, and whatever is added passes the filters and supports her.
  claim old @ids.size <= @ids.size and @ids[..old @ids.size] == old @ids
  claim every id in @ids {
    old @ids.has(id)
      or any finding in results.shown { finding.case.id == id and is_support(results, finding) }
  }

  // A place is only left empty if there's no such case to put in it.
  claim @ids.size == places or every finding in results.shown {
    if is_support(results, finding) { @ids.has(finding.case.id) }
  }

  // No other way of filling the places covers more of her points, or as many with more that bind.
  claim is_best(results, self, old @ids, (old self).candidates(results))
  claim never panics except ["deep recursion"]
  claim terminates

  @ids = @best_filling(results, @candidates(results)).ids
}

// Tries each way of filling the empty places, since taking the best case for one place at a time
// can leave a point uncovered. A tie goes to the way that has the earlier candidate.
fn Shortlist.best_filling(self, results: Results, candidates: [Finding]) -> Shortlist {
  proved require every finding in candidates { finding.favors(:tenant) }
  claim @ids.size <= result.ids.size and result.ids[..@ids.size] == @ids
  claim is_filling(result.ids, @ids, candidates)
  claim result.is_full() or every finding in candidates { result.ids.has(finding.case.id) }
  claim is_best(results, result, @ids, candidates)
  claim never panics except ["deep recursion"]
  claim terminates

  if @is_full() or candidates.is_empty() {
    proof cannot_be_bettered(results, self, candidates)
    return copy self
  }

  var longer = copy self
  longer.add(candidates[0])
  with_first = longer.best_filling(results, candidates[1..])
  if results.needs.is_empty() { return with_first }

  without = @best_filling(results, candidates[1..])
  proof one_of_two_is_best(results, self, candidates, longer, with_first, without)
  proof fuller_covers_no_less(results, self, candidates, with_first, without)
  if without.is_full() and without.coverage(results) > with_first.coverage(results) {
    without
  } else {
    with_first
  }
}

// How many of the needed points the list covers, and how many it covers with a binding case.
pub fn Shortlist.coverage(self, results: Results) -> (Int, Int) {
  (
    results.needs.count(point => @ids.any(id => helps_on(results, id, point))),
    results.needs.count(point => @ids.any(id => binds_on(results, id, point))),
  )
}

pub fn binds_on(results: Results, id: Str, point: Point) -> Bool {
  claim never panics
  claim terminates

  helps_on(results, id, point) and results.finding(id)?.standing == :binding
}

// Why an empty place can't be filled.
pub type Shortfall = hidden_by_filters | no_more_cases

// Returns none if the list is full, or there's a case to suggest.
pub fn Shortlist.shortfall(self, results: Results) -> Shortfall? {
  if @is_full() or not @candidates(results).is_empty() { return none }
  if results.found.any(finding => is_support(results, finding) and not @ids.has(finding.case.id)) {
    :hidden_by_filters
  } else {
    :no_more_cases
  }
}

// A case stays on the list when the court or the date changes, so its worth is worked out afresh.
pub type Support =
  | binding
  | persuasive
  | blocked   // It has standing points for the tenant, but each one that matters is answered No.
  | unneeded  // It has standing points for the tenant, but she needs none of them.
  | lost
  | undecided

pub fn support(results: Results, id: Str) -> Support {
  // A case that has no standing point for the tenant is never passed off as support.
  claim if result is :binding | :persuasive {
    any finding in results.found { finding.case.id == id and finding.favors(:tenant) }
  }

  finding = results.finding(id) else return :undecided
  if not finding.favors(:tenant) { return :lost }
  if results.is_beside_the_point(finding, :tenant) { return :unneeded }
  if not is_support(results, finding) { return :blocked }
  if finding.standing == :binding { :binding } else { :persuasive }
}

pub fn Shortlist.count_supporting(self, results: Results) -> Int {
  @ids.count(id => support(results, id) is :binding | :persuasive)
}

// The rest of this file is only for the prover.

// A listed case is given the worth that it has in the library, whatever the filters hide.
pub proof fn support_is_right(library: Library, question: Question, filters: Filters, id: Text) {
  require search(library, question, filters) returns _

  spec given = support(search(library, question, filters), id)
  claim (given is :binding | :persuasive) == supports_her(library, question, id)
  claim (given is :binding)
    == (supports_her(library, question, id)
      and library.cases.get(id) is some(case)
      and binds(case.court, question.court))
  claim (given is :blocked)
    == (is_on_her_points(library, question, id) and not supports_her(library, question, id))
  claim (given is :unneeded)
    == (is_for_tenant(library, question, id) and not is_on_her_points(library, question, id))
  claim (given is :undecided) == not is_decided(library, question, id)

  finds_by_id(library, question, search(library, question, filters), id)
  findings_give_support(library, question, filters)
  if search(library, question, filters).finding(id) is some(finding) {
    needs_are_met_rightly(library, finding, question, :tenant)
    prove is_on_her_points(library, question, id)
      == if has_marks(question) {
        stands_on_marked(library, finding.case, question, :tenant)
      } else {
        finding.favors(:tenant)
      }
  }
}

// "Binding on" and "Persuasive on" name just the points on which the case supports her.
pub proof fn points_are_right(
  library: Library,
  question: Question,
  filters: Filters,
  finding: Finding,
  point: Point,
) {
  require search(library, question, filters) returns _
  require search(library, question, filters).found.has(finding)
  claim supporting_points(search(library, question, filters), finding).has(point)
    == supports_on(library, finding.case, question, point)

  rulings_are_true(library, finding, question, point, :tenant)
  if point.issue == question.issue { no_means_settled(library, question, filters, point) }
}

// Suggest goes by `is_support`, and this says what that means in the library's own terms.
pub proof fn findings_give_support(library: Library, question: Question, filters: Filters) {
  require search(library, question, filters) returns _

  spec results = search(library, question, filters)
  claim every finding in results.found {
    is_support(results, finding) == supports_her(library, question, finding.case.id)
  }

  prove every case in on_point(library, question) { library.cases.get(case.id) == case }
  prove every finding in results.found {
    every point: Point {
      supporting_points(results, finding).has(point)
        == supports_on(library, finding.case, question, point)
    }
  } by {
    points_are_right(library, question, filters, finding, point)
  }

  prove every finding in results.found {
    if is_support(results, finding) { supports_her(library, question, finding.case.id) }
  } by {
    if supporting_points(results, finding).first() is some(point) {
      prove supports_on(library, finding.case, question, point)
    }
  }
}

// She's never led to rely on a point that her court has to reject. If a binding case is against her
// on it, then one that's no weaker is for her.
pub proof fn support_is_safe(
  library: Library,
  question: Question,
  filters: Filters,
  finding: Finding,
  point: Point,
) {
  require search(library, question, filters) returns _

  spec results = search(library, question, filters)
  spec binding = on_point(library, question).filter(case => binds(case.court, question.court))
  claim if supporting_points(results, finding).has(point) and point.issue == question.issue {
    every enemy in binding {
      if stands_on(library, enemy, question, point, :landlord) {
        any friend in binding {
          stands_on(library, friend, question, point, :tenant)
            and (Int(enemy.court.level), enemy.decided) <= (Int(friend.court.level), friend.decided)
        }
      }
    }
  }

  if point.issue == question.issue {
    answers_follow_the_law(library, question, filters, point)
    if answer(results.found, point) is :settled(:tenant, by) {
      prove every enemy in binding {
        if stands_on(library, enemy, question, point, :landlord) {
          any friend in on_point(library, question) {
            binds(friend.court, question.court)
              and stands_on(library, friend, question, point, :tenant)
              and (Int(enemy.court.level), enemy.decided)
                <= (Int(friend.court.level), friend.decided)
          }
        }
      }
    }
  }
}

// Whatever Suggest adds supports her.
pub proof fn suggestions_support_her(
  library: Library,
  question: Question,
  filters: Filters,
  list: Shortlist,
) {
  require search(library, question, filters) returns _
  claim every id in filled(list, search(library, question, filters)).ids {
    list.ids.has(id) or supports_her(library, question, id)
  }

  findings_give_support(library, question, filters)
  results = search(library, question, filters)
  prove every finding in results.shown {
    if is_support(results, finding) { supports_her(library, question, finding.case.id) }
  }
}

pub proof fn help_is_true(
  library: Library,
  question: Question,
  filters: Filters,
  id: Text,
  point: Point,
) {
  require search(library, question, filters) returns _

  spec results = search(library, question, filters)
  claim helps_on(results, id, point) == covers(library, question, id, point)

  finds_by_id(library, question, results, id)
  if results.finding(id) is some(finding) {
    points_are_right(library, question, filters, finding, point)
  }
}

pub spec fn filled(list: Shortlist, results: Results) -> Shortlist {
  var after = list
  after.fill(results)
  after
}

// She's told to clear her filters just if that would find her a case.
pub proof fn shortfall_is_right(
  library: Library,
  question: Question,
  filters: Filters,
  list: Shortlist,
) {
  require search(library, question, filters) returns _

  spec results = search(library, question, filters)
  spec is_stuck = list.ids.size < 3 and every finding in results.shown {
    list.ids.has(finding.case.id) or not supports_her(library, question, finding.case.id)
  }

  spec has_more = any case in on_point(library, question) {
    not list.ids.has(case.id) and supports_her(library, question, case.id)
  }

  claim (list.shortfall(results) == :hidden_by_filters) == (is_stuck and has_more)
  claim (list.shortfall(results) == :no_more_cases) == (is_stuck and not has_more)

  findings_give_support(library, question, filters)
  prove has_more == any finding in results.found {
    is_support(results, finding) and not list.ids.has(finding.case.id)
  }

  prove every finding in list.candidates(results) {
    results.shown.has(finding)
      and is_support(results, finding)
      and not list.ids.has(finding.case.id)
  }

  if list.candidates(results).first() is some(best) {
    prove results.shown.has(best) and results.found.has(best)
    prove not is_stuck
  }

  prove is_stuck == (not list.is_full() and list.candidates(results).is_empty())
}

// "2 of 3 in support" counts just the cases that she can cite on that day.
pub proof fn support_is_counted(
  library: Library,
  question: Question,
  filters: Filters,
  list: Shortlist,
) {
  require search(library, question, filters) returns _

  spec results = search(library, question, filters)
  claim list.count_supporting(results) == list.ids.count(id => supports_her(library, question, id))

  prove every id in list.ids {
    (support(results, id) is :binding | :persuasive) == supports_her(library, question, id)
  } by {
    support_is_right(library, question, filters, id)
  }
}

spec fn supports_her(library: Library, question: Question, id: Text) -> Bool {
  case = library.cases.get(id) else return false
  case.decided <= question.date and any point: Point { supports_on(library, case, question, point) }
}

// The case had been decided by that day, and supports her on this very point.
pub spec fn covers(library: Library, question: Question, id: Text, point: Point) -> Bool {
  case = library.cases.get(id) else return false
  case.decided <= question.date and supports_on(library, case, question, point)
}

spec fn supports_on(library: Library, case: Case, question: Question, point: Point) -> Bool {
  is_wanted(question, point)
    and stands_on(library, case, question, point, :tenant)
    and not is_settled_against(library, question, point)
}

// It's a point of the issue, and either she has marked it or she has marked none of them.
spec fn is_wanted(question: Question, point: Point) -> Bool {
  point.issue == question.issue and (question.marked.has(point) or not has_marks(question))
}

spec fn is_on_her_points(library: Library, question: Question, id: Text) -> Bool {
  case = library.cases.get(id) else return false
  case.decided <= question.date and any point: Point {
    is_wanted(question, point) and stands_on(library, case, question, point, :tenant)
  }
}

spec fn is_for_tenant(library: Library, question: Question, id: Text) -> Bool {
  case = library.cases.get(id) else return false
  case.decided <= question.date and stands_for(library, case, question, :tenant)
}

spec fn is_decided(library: Library, question: Question, id: Text) -> Bool {
  case = library.cases.get(id) else return false
  case.decided <= question.date
    and any holding in case.holdings { holding.point.issue == question.issue }
}

pub proof fn finds_by_id(library: Library, question: Question, results: Results, id: Text) {
  require is_complete(library, results.found, question)
  claim (results.finding(id) is not none) == is_decided(library, question, id)
  claim if results.finding(id) is some(finding) {
    library.cases.get(id) is some(case) and describes(library, finding, case, question)
  }

  prove every case in on_point(library, question) { library.cases.get(case.id) == case }
  prove if is_decided(library, question, id) and library.cases.get(id) is some(case) {
    on_point(library, question).has(case)
  }
}
