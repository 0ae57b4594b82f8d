// The three cases that the student means to cite.
import json { Json }
import ./findings { Finding }

pub const places = 3

// The claims below go by `places`, so this holds it to the number in the brief.
claim places == 3

pub type Shortlist { pub readonly ids: List<Text> = [] }
  claim @ids.size <= places
  // No case is listed twice.
  // allow(slow-guard): the claim above keeps the list to three.
  claim every later in 0..@ids.size {
    every earlier in 0..later { @ids[earlier] != @ids[later] }
  }

pub Shortlist is Json

pub fn Shortlist.new() -> Shortlist { Shortlist {} }

pub fn Shortlist.is_full(self) -> Bool { @ids.size == places }

// Takes a case only if it has a point for the tenant that still stands. Her court needn't be free
// to follow it, since she may want to keep the point for an appeal.
pub fn Shortlist.add(edit self, finding: Finding) {
  spec is_taken =
    finding.favors(:tenant) and old @ids.size < places and not old @ids.has(finding.case.id)
  claim @ids == if is_taken { old @ids + [finding.case.id] } else { old @ids }

  if @is_full() or @ids.has(finding.case.id) or not finding.favors(:tenant) { return }
  @ids.push(finding.case.id)
}

pub fn Shortlist.remove(edit self, id: Str) {
  claim @ids == old @ids.filter(other => other != id)

  if @ids.find(id) is some(place) { _ = @ids.remove(place) }
}

pub fn Shortlist.move(edit self, id: Str, to: Size) {
  claim is_permutation(@ids, old @ids)
  claim if old @ids.has(id) { @ids[min(to, @ids.size - 1)] == id }
  claim @ids.filter(other => other != id) == old @ids.filter(other => other != id)

  from = @ids.find(id) else return
  moved = @ids.remove(from)
  @ids.insert(min(to, @ids.size), moved)
}
