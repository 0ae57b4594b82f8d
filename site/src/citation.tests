import ./law/shorthand { cite, day }
import ./law/topics { Issue }
import ./reports/reports
import ./testing/plain_words { cited_as }
import ./testing/samples { holds, library_of, sample }
import ./testing/trials { turning_days }

fn cited(id: Str, date: Str = "2026-12-31") -> Text {
  write(reports.library, reports.library.case(id), day(date))
}

test "being followed or doubted adds nothing, and nor does resting on overruled law" {
  expect cited("abara") == "Abara v Finch [1990] SC"
  expect cited("wexcombe") == "Wexcombe v Tran [2011] SCA"
  expect cited("novak") == "Novak v Stroud Property [2005] FHT"
}

test "an overruling is named from its own date" {
  expect cited("haddad", date: "2018-10-14") == "Haddad v Pryce [2007] SHT"
  expect cited("haddad", date: "2018-10-15")
    == "Haddad v Pryce [2007] SHT, overruled by Tidewell v Marchetti [2018] NCA"
}

test "a case that's overruled in part says on which point, even if the rest is on another issue" {
  expect cited("harlow")
    == "Harlow v Brandt Estates [1989] NCA, overruled on notice by "
      + "Okafor v Meridian Homes [2014] SC"
  expect cited("pike")
    == "Pike v Corvane Lettings [1992] SCA, overruled on damp by Adeyemi v Longacre [2020] SCA"
}

test "a case that's overruled a point at a time names each case, the earliest first" {
  expect cited("fairlie", date: "2025-04-13")
    == "Fairlie v Drummond [2004] NCA, overruled on motive by Nwosu v Halcyon Living [2021] SC"
  expect cited("fairlie", date: "2025-04-14")
    == "Fairlie v Drummond [2004] NCA, overruled by Nwosu v Halcyon Living [2021] SC "
      + "and Eastlake v Brannigan [2025] NCA"
}

test "each case is named once and by date, however it was shelved and whatever it overruled" {
  (damp, notice, wear) = (cite("Old", :damp), cite("Old", :notice), cite("Old", :wear))
  first = sample("Old", :north, 2000, [holds(:damp), holds(:notice), holds(:wear)])
  library = library_of([
    first,
    sample("Last", :supreme, 2003, [holds(:wear)], overrules: [wear]),
    sample("Both", :north, 2001, [holds(:damp)], overrules: [notice, damp, damp]),
    sample("Again", :supreme, 2002, [holds(:damp)], overrules: [damp]),
  ])

  expect write(library, first, day("2002-12-31"))
    == "Old [2000] NCA, overruled on damp and notice by Both [2001] NCA "
      + "and on damp by Again [2002] SC"
  expect write(library, first, day("9999-12-31"))
    == "Old [2000] NCA, overruled by Both [2001] NCA, Again [2002] SC and Last [2003] SC"
}

test "every citation agrees with the model on the day of every decision, and on the day before" {
  cases = reports.library.cases.values()
  for date in turning_days(each(Issue.all)) {
    for case in cases {
      expect write(reports.library, case, date) == cited_as(cases, case, date)
    }
  }
}
