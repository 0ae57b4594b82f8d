// The three cases that the student means to cite.
import json { Json }
import ./findings { Finding }
import ./search { Results }

pub const places = 3

pub type Shortlist { pub readonly ids: List<Text> = [] }
  claim @ids.size <= places
  // No case is listed twice.
  // allow(slow-guard): the claim above keeps the list to three.
  claim every later in 0..@ids.size {
    every earlier in 0..later { @ids[earlier] != @ids[later] }
  }

pub Shortlist is Json

pub fn Shortlist.new() -> Shortlist { Shortlist {} }

pub fn Shortlist.is_full(self) -> Bool { @ids.size == places }

// Takes a case only if it has a point for the tenant that still stands.
pub fn Shortlist.add(edit self, finding: Finding) {
  spec is_taken =
    finding.favors(:tenant) and old @ids.size < places and not old @ids.has(finding.case.id)
  claim @ids == if is_taken { old @ids + [finding.case.id] } else { old @ids }

  if @is_full() or @ids.has(finding.case.id) or not finding.favors(:tenant) { return }
  @ids.push(finding.case.id)
}

pub fn Shortlist.remove(edit self, id: Str) {
  claim not @ids.has(id)
  claim every other in old @ids { other == id or @ids.has(other) }

  if @ids.find(id) is some(place) { _ = @ids.remove(place) }
}

pub fn Shortlist.move(edit self, id: Str, to: Size) {
  claim is_permutation(@ids, old @ids)

  from = @ids.find(id) else return
  moved = @ids.remove(from)
  @ids.insert(min(to, @ids.size), moved)
}

// The cases that pass the filters and would help, best first. Among those that bind, and among
// those that don't, a case that also has a point against her comes last.
pub fn Shortlist.candidates(self, results: Results) -> List<Finding> {
  results.shown
    .filter(finding => finding.favors(:tenant) and not @ids.has(finding.case.id))
    .sorted_by(finding => (finding.standing != :binding, finding.favors(:landlord)))
}

pub fn Shortlist.fill(edit self, results: Results) {
  for finding in @candidates(results) { @add(finding) }
}

// A case stays on the list when the court or the date changes, so its worth is worked out afresh.
pub type Support = binding | persuasive | lost | undecided

pub fn support(results: Results, id: Str) -> Support {
  // A case that has no standing point for the tenant is never passed off as support.
  claim if result is :binding | :persuasive {
    any finding in results.found { finding.case.id == id and finding.favors(:tenant) }
  }

  finding = results.finding(id) else return :undecided
  if not finding.favors(:tenant) { return :lost }
  if finding.standing == :binding { :binding } else { :persuasive }
}

pub fn Shortlist.count_supporting(self, results: Results) -> Int {
  @ids.count(id => support(results, id) is :binding | :persuasive)
}
