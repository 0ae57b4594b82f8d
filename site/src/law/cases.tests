import ../testing/samples { holds, library_of, sample }
import ./shorthand { cite }

fn first() -> Case { sample("first", :north, 2000, [holds(:damp)]) }

test "a case can't take another's id, or decide a point twice" {
  expect library_of([first(), first()]) fails Mistake.id_taken
  torn = sample("torn", :north, 2001, [holds(:damp), holds(:damp, favors: :landlord)])
  expect library_of([torn]) fails Mistake.point_decided_twice
}

test "a case can only cite a point that was decided before it" {
  for (year, cited) in [
    (2001, cite("nobody", :damp)),
    (2001, cite("first", :notice)),
    (2000, cite("first", :damp)),
    (1999, cite("first", :damp)),
  ] {
    for second in [
      sample("second", :north, year, [holds(:damp, relies_on: [cited])]),
      sample("second", :north, year, [holds(:damp)], overrules: [cited]),
      sample("second", :north, year, [holds(:damp)], doubts: [cited]),
    ] {
      expect library_of([first(), second]) fails Mistake.no_earlier_holding
    }
  }
}

test "a Court of Appeal is only overruled by itself or the Supreme Court" (court: Court) {
  second = sample("second", court, 2001, [holds(:damp)], overrules: [cite("first", :damp)])
  if court is :north | :supreme {
    expect library_of([first(), second]).cases.keys() == ["first", "second"]
  } else {
    expect library_of([first(), second]) fails Mistake.no_power_to_overrule
  }
}
