// Phrases that more than one part of the page uses.
import time { Date }
import ./law/answers { Answer }
import ./law/cases { Side }
import ./law/courts { Court, binds }
import ./law/overruling { Chain }
import ./reports/reports { library }

const months: List<Text> = [
  "January", "February", "March", "April", "May", "June", "July", "August", "September", "October",
  "November", "December",
]

pub fn long_date(date: Date) -> Text { "{date.day} {months[date.month - 1]} {date.year}" }

pub fn join_with_and(items: [Text]) -> Text {
  if items.size < 2 { return items.join("") }
  "{items[..items.size - 1].join(", ")} and {items[items.size - 1]}"
}

pub table for_side(side: Side) -> Str {
  :tenant   => "for the tenant"
  :landlord => "for the landlord"
}

pub table verdict(given: Answer) -> Str {
  :settled(:tenant, _)   => "Yes"
  :settled(:landlord, _) => "No"
  :leaning(:tenant, _)   => "Open, leans yes"
  :leaning(:landlord, _) => "Open, leans no"
  :split or :unheard     => "Open"
}

pub const not_needed = "Not on a point that she needs"

pub fn other_way(count: Int) -> Text {
  if count == 0 { return "No binding case goes the other way" }
  "{count.with_noun("binding case goes", "binding cases go")} the other way"
}

// Says whether a decision of `court` binds `forum`, and if it doesn't, why not.
pub fn reach(court: Court, forum: Court) -> Text {
  if binds(court, forum) { return "Where it still stands, it binds the {forum.title}." }
  if court.level == :tribunal {
    return "It can only persuade, since a tribunal binds no court, not even itself."
  }

  place = if binds(forum, court) { "a higher court" } else { "in another line of appeal" }
  "It can only persuade the {forum.title}, which is {place}."
}

expect reach(:north, :supreme) == "It can only persuade the Supreme Court, which is a higher court."
expect reach(:tansy, :tansy).contains("a tribunal binds no court")

// One line of a chain of citations. The name of `case` goes between the two pieces of text.
pub data Step { before: Text, case: Text, after: Text }

pub fn steps(chain: Chain) -> List<Step> {
  var told = List<Step>()
  for link in chain.links[1..] {
    before = if told.is_empty() { "Relied on" } else { "which relied on" }
    told.push(Step { before, case: link.case, after: "({library.case(link.case).decided.year})," })
  }

  point = chain.links[chain.links.size - 1].point.term()
  verb = if told.is_empty() { "Overruled" } else { "which was overruled" }
  date = long_date(library.case(chain.overruled_by).decided)
  told.push(Step { before: "{verb} on {point} by", case: chain.overruled_by, after: "on {date}." })
  told
}
