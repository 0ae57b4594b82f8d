// How the ticked facts are written in the page's address, as in "?facts=mold.children".
import ./law/topics { Fact, Issue }

pub fn write_facts(facts: [Fact]) -> Text { facts.map(fact => fact.name).join(".") }

// A fact that the issue has no button for is left out, since nobody could see it or untick it.
pub fn read_facts(text: Str, issue: Issue) -> List<Fact> {
  names = text.split('.').list()
  issue.facts().filter(fact => names.has(fact.name))
}

expect read_facts(write_facts([:children, :mold]), :repairs) == [:mold, :children]
expect read_facts("mold.pet.mold..nonsense", :repairs) == [:mold]
