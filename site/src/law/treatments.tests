import ../testing/samples { holds, library_of, sample }
import ./shorthand { cite, day }

test "a point's history has what was said of that point, up to the day" {
  damp = cite("root", :damp)
  library = library_of([
    sample("root", :north, 2000, [holds(:damp), holds(:notice)]),
    sample("friend", :kilnhurst, 2001, [holds(:damp, relies_on: [damp])]),
    sample("critic", :south, 2002, [holds(:damp)], doubts: [damp]),
    sample("top", :supreme, 2003, [holds(:damp)], overrules: [damp]),
  ])

  history = treatments(library, damp, day("2003-06-15"))
  expect history.map(it => "{it.kind.name} {it.by}")
    == ["followed friend", "doubted critic", "overruled top"]
  expect treatments(library, damp, day("2003-06-14")) == history[..2]
  expect treatments(library, cite("root", :notice), day("2020-01-01")) == []
}
