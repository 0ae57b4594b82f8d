import ../testing/samples { holds, library_of, sample }
import ./shorthand { cite, day }

// "root" decides two points, of which "top" overrules one in 2010. The rest rely on "root".
fn family() -> Library {
  (damp, notice) = (cite("root", :damp), cite("root", :notice))
  library_of([
    sample("root", :north, 2000, [holds(:damp), holds(:notice)]),
    sample("child", :south, 2001, [holds(:damp, relies_on: [damp])]),
    sample("grandchild", :fenwick, 2002, [holds(:damp, relies_on: [cite("child", :damp)])]),
    sample("forked", :tansy, 2003, [holds(:damp, relies_on: [damp, cite("child", :damp)])]),
    sample("propped", :tansy, 2004, [holds(:damp, relies_on: [damp, notice])]),
    sample("reasoned", :tansy, 2005, [holds(:damp, relies_on: [damp], adds_reasons: true)]),
    sample("doubter", :south, 2006, [holds(:notice)], doubts: [notice]),
    sample("top", :supreme, 2010, [holds(:damp, favors: :landlord)], overrules: [damp]),
    sample("again", :supreme, 2015, [holds(:damp)], overrules: [damp, cite("top", :damp)]),
  ])
}

fn routes(cited: CasePoint, date: Str) -> List<Text> {
  chains(family(), cited, day(date))
    .map(chain => "{chain.links.map(link => link.case).join(" > ")} by {chain.overruled_by}")
}

test "an overruling takes effect on its own day" {
  expect routes(cite("root", :damp), "2010-06-14") == []
  expect routes(cite("root", :damp), "2010-06-15") == ["root by top"]
}

test "a point that wasn't named stands, even if it was doubted" {
  expect routes(cite("root", :notice), "2020-01-01") == []
}

test "a case that relies only on a fallen point falls with it, on the same day" {
  expect routes(cite("grandchild", :damp), "2010-06-14") == []
  expect routes(cite("grandchild", :damp), "2010-06-15") == ["grandchild > child > root by top"]
}

test "there's a chain for each fallen ground" {
  expect routes(cite("forked", :damp), "2012-01-01")
    == ["forked > root by top", "forked > child > root by top"]
}

test "one sound ground, or a reason of its own, keeps a point standing" {
  expect routes(cite("propped", :damp), "2020-01-01") == []
  expect routes(cite("reasoned", :damp), "2020-01-01") == []
}

test "the first overruling is the one named, and overruling that doesn't revive the point" {
  expect routes(cite("top", :damp), "2020-01-01") == ["top by again"]
  expect routes(cite("root", :damp), "2020-01-01") == ["root by top"]
}

test "a ruling falls with its only ground, even if a lower court overruled that" {
  damp = cite("root", :damp)
  library = library_of([
    sample("root", :kilnhurst, 2000, [holds(:damp)]),
    sample("high", :supreme, 2001, [holds(:damp, relies_on: [damp])]),
    sample("lower", :north, 2002, [holds(:notice)], overrules: [damp]),
  ])

  expect chains(library, cite("high", :damp), day("2002-06-15")).map(chain => chain.overruled_by)
    == ["lower"]
}
