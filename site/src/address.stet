// How the ticked facts and her needs are written in the page's address, as in
// "?facts=mold.children&needs=notice.damp".
import ./law/topics { Fact, Issue, Point }

// Returns `text` with just `ticked` of the issue's facts. It keeps those that the issue doesn't
// show, so that they're still there when she switches back.
pub fn write_facts(text: Str, issue: Issue, ticked: [Fact]) -> Text {
  names = text.split('.').list()
  kept = Fact.all.filter(fact => names.has(fact.name) and not issue.facts().has(fact))
  (kept + ticked).map(fact => fact.name).join(".")
}

// A fact that the issue has no button for is left out, since she couldn't see why it hid a case.
pub fn read_facts(text: Str, issue: Issue) -> List<Fact> {
  names = text.split('.').list()
  issue.facts().filter(fact => names.has(fact.name))
}

pub fn write_needs(points: [Point]) -> Text {
  Point.all.filter(point => points.has(point)).map(point => point.name).join(".")
}

// This keeps every issue's points, so that her needs are still there when she switches back.
pub fn read_needs(text: Str) -> List<Point> {
  names = text.split('.').list()
  Point.all.filter(point => names.has(point.name))
}

expect read_facts(write_facts("", :repairs, [:children, :mold]), :repairs) == [:mold, :children]
expect write_facts("mold.pet.children.nonsense.pet", :repairs, [:leak]) == "pet.leak"
expect read_facts("mold.pet.mold..nonsense", :repairs) == [:mold]
expect write_needs([:damp, :notice, :damp]) == "notice.damp"
expect read_needs("sale.nonsense.motive.sale..damp") == [:damp, :motive, :sale]
