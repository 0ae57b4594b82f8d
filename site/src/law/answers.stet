// What the chosen court would say on each point of an issue.
import time { Date }
import ./cases { Case, CasePoint, Library, Side, decides_each_point_once }
import ./courts { binds }
import ./filters { Filters }
import ./findings { Finding, Question, decided_on_issue, describes, strength }
import ./overruling { has_fallen }
import ./search { search }
import ./topics { Point }

pub type Answer =
  | settled(side: Side, by: Text)  // A case binds the court.
  | leaning(side: Side, by: Text)  // None does, but those that persuade all agree.
  | split
  | unheard

pub fn answer(found: [Finding], point: Point) -> Answer {
  claim never panics

  // A point is called settled only on the word of a binding case that still stands on that point.
  claim if result is :settled(side, by) {
    any finding in found {
      finding.case.id == by and finding.standing == :binding and finding.side_on(point) == side
    }
  }

  claim (result is :settled(_, _)) == any finding in found {
    finding.standing == :binding and finding.side_on(point) is not none
  }

  // The case that's named is the strongest that was heard on the point, and went the way it says.
  claim if result is :settled(side, by) | :leaning(side, by) {
    any named in found {
      named.case.id == by
        and named.side_on(point) == side
        and every other in found { other.side_on(point) is none or rank(other) <= rank(named) }
    }
  }

  claim if result is :leaning(side, _) {
    every finding in found {
      finding.side_on(point) is none or finding.side_on(point) == side
    }
  }

  claim if result is :split {
    every side: Side {
      any finding in found { finding.side_on(point) == side }
    }
  }

  claim (result is :unheard) == every finding in found { finding.side_on(point) is none }

  heard = found.filter(finding => finding.side_on(point) is not none)
  leading = heard.max_by(rank) else return :unheard
  side = leading.side_on(point) else panic("it was heard on this point")
  if leading.standing == :binding { return :settled(side, leading.case.id) }
  if heard.all(finding => finding.side_on(point) == side) {
    :leaning(side, leading.case.id)
  } else {
    :split
  }
}

// The id breaks a tie, which would otherwise go by the order that the ticked facts gave the cases.
fn rank(finding: Finding) -> ((Bool, Int, Int, Date), Text) {
  (strength(finding, []), finding.case.id)
}

// The rest of this file is only for the prover.

// What each answer means in the library's own terms, whatever the filters are.
pub proof fn answers_follow_the_law(
  library: Library,
  question: Question,
  filters: Filters,
  point: Point,
) {
  require point.issue == question.issue

  spec found = search(library, question, filters).found
  spec given = answer(found, point)
  spec cases = decided_on_issue(library, question)

  // Yes or No is the word of the leading case that binds the court and stands on this very point.
  claim if given is :settled(side, by) {
    any case in cases {
      case.id == by
        and binds(case.court, question.court)
        and stands_on(library, case, question, point, side)
        and leads(library, case, question, point)
    }
  }

  // She's never told that a point is open when such a case has settled it.
  claim every case in cases {
    if binds(case.court, question.court) and is_heard(library, case, question, point) {
      given is :settled(_, _)
    }
  }

  // An open point leans one way only if every ruling that stands goes that way.
  claim if given is :leaning(side, by) {
    any case in cases {
      case.id == by and stands_on(library, case, question, point, side)
    }
      and every case in cases {
        if is_heard(library, case, question, point) {
          stands_on(library, case, question, point, side)
        }
      }
  }

  claim if given is :split {
    every side: Side {
      any case in cases { stands_on(library, case, question, point, side) }
    }
  }

  claim (given is :unheard) == every case in cases { not is_heard(library, case, question, point) }

  prove every finding in found {
    every side: Side {
      (finding.side_on(point) == side) == stands_on(library, finding.case, question, point, side)
    }
  } by {
    sides_are_true(library, finding, question, point, :tenant)
    sides_are_true(library, finding, question, point, :landlord)
  }

  prove every finding in found {
    (finding.side_on(point) is not none) == is_heard(library, finding.case, question, point)
  }

  prove every finding in found {
    if finding.side_on(point) is not none {
      (finding.standing == :binding) == binds(finding.case.court, question.court)
    }
  }

  prove every named in found {
    if named.side_on(point) is not none
        and every other in found { other.side_on(point) is none or rank(other) <= rank(named) } {
      leads(library, named.case, question, point)
    }
  }
}

// No filter changes a Yes or a No, or the case that's named for it.
pub proof fn settled_answers_ignore_filters(
  library: Library,
  question: Question,
  filters: Filters,
  others: Filters,
  point: Point,
) {
  require point.issue == question.issue

  spec given = answer(search(library, question, filters).found, point)
  claim if given is :settled(_, _) {
    answer(search(library, question, others).found, point) == given
  }

  answers_follow_the_law(library, question, filters, point)
  answers_follow_the_law(library, question, others, point)
  prove every case in decided_on_issue(library, question) { library.cases.get(case.id) == case }
  if given is :settled(side, by) {
    other = answer(search(library, question, others).found, point)
    prove other is :settled(_, _)
    if other is :settled(other_side, other_by) {
      prove other_by == by
      if library.cases.get(by) is some(case) {
        prove stands_on(library, case, question, point, side)
        prove stands_on(library, case, question, point, other_side)
        prove decides_each_point_once(case)
      }
    }
  }
}

// The page says No just if the law is settled against her.
pub proof fn no_means_settled(
  library: Library,
  question: Question,
  filters: Filters,
  point: Point,
) {
  require point.issue == question.issue
  claim (answer(search(library, question, filters).found, point) is :settled(:landlord, _))
    == is_settled_against(library, question, point)

  answers_follow_the_law(library, question, filters, point)
  prove every case in decided_on_issue(library, question) { library.cases.get(case.id) == case }
}

// The leading case that binds her court on the point went the landlord's way.
pub spec fn is_settled_against(library: Library, question: Question, point: Point) -> Bool {
  any case in decided_on_issue(library, question) {
    binds(case.court, question.court)
      and stands_on(library, case, question, point, :landlord)
      and leads(library, case, question, point)
  }
}

// No case that binds on the point is from a higher court or, at the same level, from a later day.
// On the same day, the id decides.
spec fn leads(library: Library, case: Case, question: Question, point: Point) -> Bool {
  every other in decided_on_issue(library, question) {
    if binds(other.court, question.court) and is_heard(library, other, question, point) {
      binds(case.court, question.court)
        and (Int(other.court.level), other.decided, other.id)
          <= (Int(case.court.level), case.decided, case.id)
    }
  }
}

pub spec fn is_heard(library: Library, case: Case, question: Question, point: Point) -> Bool {
  stands_on(library, case, question, point, :tenant)
    or stands_on(library, case, question, point, :landlord)
}

// The case decided this very point for `side`, and that ruling hasn't fallen.
pub spec fn stands_on(
  library: Library,
  case: Case,
  question: Question,
  point: Point,
  side: Side,
) -> Bool {
  any holding in case.holdings { holding.point == point and holding.favors == side }
    and not has_fallen(library, CasePoint { case: case.id, point }, question.date)
}

// A finding has a standing ruling just where its case stands on a point of the issue.
pub proof fn rulings_are_true(
  library: Library,
  finding: Finding,
  question: Question,
  point: Point,
  side: Side,
) {
  require describes(library, finding, finding.case, question)
  claim (any ruling in finding.rulings {
    ruling.point == point and ruling.stands() and ruling.favors == side
  }) == (point.issue == question.issue and stands_on(library, finding.case, question, point, side))
}

pub proof fn sides_are_true(
  library: Library,
  finding: Finding,
  question: Question,
  point: Point,
  side: Side,
) {
  require point.issue == question.issue and describes(library, finding, finding.case, question)
  require decides_each_point_once(finding.case)
  claim (finding.side_on(point) == side) == stands_on(library, finding.case, question, point, side)
}
