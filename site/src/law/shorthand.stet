// For writing cases out by hand, in the reports and in tests.
import time { Date }
import ./cases { CasePoint }
import ./topics { Point }

pub fn day(text: Str) -> Date {
  Date.parse(text) else panic("a date is written as 2014-09-30")
}

pub fn cite(case: Str, point: Point) -> CasePoint { CasePoint { case, point } }
