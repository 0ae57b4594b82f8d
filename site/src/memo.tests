import test_tabs { css, open_tab }
import ./law/cases { Side }
import ./law/courts { Court }
import ./law/filters { Filters }
import ./law/search { search }
import ./law/topics { Issue }
import ./testing/page { add_by_hand, listed, memo, picks, toggle_needs }
import ./testing/plain { Judged, binding_opponents, opponents }
import ./testing/plain_words
import ./testing/samples { shortlist_of }
import ./testing/trials { judge_reports, possible_needs, risky_cases, turning_days }

with test_tabs

test "a memo has her cases with their warnings, and those against her that the filters hid" {
  tab = open_tab("/?date=2008-01-01")
  expect not tab.is_visible("Write memo")
  tab.click("Shortlist Harlow v Brandt Estates")
  tab.click("Shortlist Ibsen v Calloway")
  tab.visit("/?favorable=true&facts=children")
  tab.click("Write memo")
  tab.click("Copy")
  expect tab.copied() == """
    MEMO: rent withheld over disrepair
    Before the Saltmarket Housing Tribunal, on the law of 31 December 2026

    SHORTLIST

    1. Harlow v Brandt Estates [1989] NCA
    Binding on withholding.
    “Rent is the price of a fit home, and may be withheld while the home is unfit.”
    Doubted on withholding by Wexcombe v Tran, but not overruled.
    Don’t cite it on notice, where it has fallen.
    Overruled on notice by Okafor v Meridian Homes on 30 September 2014.

    2. Ibsen v Calloway [2001] SCA
    No longer supports her.
    Don’t cite it on spending, where it has fallen.
    Relied on Marsh v Tolliver (1996), which was overruled on spending by Greyfriars Trust v Bell on 18 June 2009.

    AGAINST THE TENANT

    2 binding cases go the other way.

    Strongest: Greyfriars Trust v Bell [2009] SC, binding
    “Disputed rent must be set aside. A tenant who spends it is in arrears.”

    Also: Castellan Rents v Moss [2017] NCA, binding
    “Whatever part of the rent was spent is owed at once.”
    """
}

test "a memo for a day before her cases says so, and can be downloaded" {
  tab = open_tab("/")
  tab.click("Shortlist Marsh v Tolliver")
  tab.type("Date", "1988-01-01")
  tab.click("Write memo")
  expect tab.has_text(css("pre"), "Not yet decided on this date.")
  expect tab.has_text(css("pre"), "No case that stands goes against her.")
  tab.click("Download")
  expect tab.downloads().size == 1
  tab.click("Copy")
  expect tab.copied() == tab.downloads()[0].text()
}

test "a memo is about the issue and the court that she has chosen, and has that issue's list" {
  tab = open_tab("/?court=tansy")
  tab.click("Shortlist Marsh v Tolliver")
  tab.type("Issue", "a deposit that was kept")
  tab.click("Shortlist Kaur v Brightwater")
  tab.click("Write memo")
  tab.click("Copy")
  expect tab.copied() == """
    MEMO: a deposit that was kept
    Before the Tansy Vale Housing Tribunal, on the law of 31 December 2026

    SHORTLIST

    1. Kaur v Brightwater [2008] SCA
    Binding on cleaning.
    “A fee that is charged whether or not there was any loss is void.”
    Doubted on cleaning by Crane Wharf v Ellery, but not overruled.

    AGAINST THE TENANT

    1 binding case goes the other way.

    Strongest: Holloway Estates v Dacosta [2018] SC, binding
    “A penalty is owed only if the deposit was kept in bad faith.”
    """
}

test "a memo has no word of an overruling on another issue" {
  tab = open_tab("/?issue=deposit&court=fenwick")
  tab.click("Shortlist Pike v Corvane Lettings")
  expect picks(tab) == ["Pike v Corvane Lettings", "Binding on wear"]
  expect memo(tab).cut_text("SHORTLIST\n\n").1?.cut_text("\n\nAGAINST").0 == """
    1. Pike v Corvane Lettings [1992] SCA
    Binding on wear.
    “Paint that has faded with the years is no charge on a deposit.”
    """
}

test "a memo still quotes a ruling that her court can't follow, and gives each doubt on both sides" {
  tab = open_tab("/?issue=deposit&facts=cleaning_clause")
  add_by_hand(tab, ["Ferris v Nakamura", "Kaur v Brightwater"])
  expect memo(tab) == """
    MEMO: a deposit that was kept
    Before the Saltmarket Housing Tribunal, on the law of 31 December 2026

    SHORTLIST

    1. Ferris v Nakamura [2021] THT
    Persuasive on inventory.
    “Photographs taken after a tenant moved in are not an inventory.”
    “Calling a fee “professional cleaning” does not save it.”
    Crane binds her court the other way on cleaning.

    2. Kaur v Brightwater [2008] SCA
    Her court can’t follow it.
    “A fee that is charged whether or not there was any loss is void.”
    Crane binds her court the other way on cleaning.
    Doubted on cleaning by Crane Wharf v Ellery, but not overruled.

    AGAINST THE TENANT

    3 binding cases go the other way.

    Strongest: Holloway Estates v Dacosta [2018] SC, binding
    “A penalty is owed only if the deposit was kept in bad faith.”

    Also: Thackeray Lets v Osei [1993] NCA, binding
    “A tenant who signs for a fixed cleaning fee must pay it.”
    Doubted on cleaning by Kaur v Brightwater, but not overruled.

    Also: Crane Wharf v Ellery [2023] NCA, binding
    “Holding a deposit during an honest dispute is not bad faith.”
    “In the north, an agreed cleaning fee is still enforced.”
    """
}

test "the memo begins with what she needs, and is as it was once the marks are off" {
  tab = open_tab("/?court=fenwick")
  tab.click("Children at home")
  tab.click("Damp or mold")
  toggle_needs(tab, [:damp, :withholding])
  tab.click("Suggest cases")
  expect listed(tab) == "Adeyemi Marsh Yilmaz"
  expect tab.texts(css(".worth"))[2] == "Persuasive on damp"

  (opening, rest) = memo(tab).cut_text("\n\nSHORTLIST\n\n1. Adeyemi")
  expect opening == """
    MEMO: rent withheld over disrepair
    Before the Fenwick Housing Tribunal, on the law of 31 December 2026

    WHAT SHE NEEDS

    May she withhold rent until the repair is done? No.
    Withholding: settled against her by Wexcombe

    Is damp the landlord’s to cure? Yes.
    Damp: Adeyemi (binding), Marsh (persuasive), Yilmaz (persuasive)

    Her facts: Damp or mold, Children at home
    """
  expect rest?.cut_text("AGAINST THE TENANT\n\n").1 == """
    2 binding cases go the other way.

    Strongest: Wexcombe v Tran [2011] SCA, binding
    “A tenant must go on paying, and sue for the repair separately.”
    Doubted on withholding by Castellan Rents v Moss, but not overruled.

    Also: Greyfriars Trust v Bell [2009] SC, binding
    Not on a point that she needs.
    “Disputed rent must be set aside. A tenant who spends it is in arrears.”
    """

  toggle_needs(tab, [:damp, :withholding])
  expect memo(tab) == """
    MEMO: rent withheld over disrepair
    Before the Fenwick Housing Tribunal, on the law of 31 December 2026

    SHORTLIST

    1. Adeyemi v Longacre [2020] SCA
    Binding on damp.
    “A home must be able to stay dry under ordinary living.”

    2. Marsh v Tolliver [1996] NCA
    Persuasive on damp.
    “Damp is a fault in the building unless the landlord proves otherwise.”
    Don’t cite it on spending, where it has fallen.
    Overruled on spending by Greyfriars Trust v Bell on 18 June 2009.

    3. Yilmaz v Ashby [2024] KHT
    Persuasive on notice and damp.
    “A voice message is notice once it has been heard.”
    “Mold in a child’s bedroom calls for repair without delay.”

    AGAINST THE TENANT

    2 binding cases go the other way.

    Strongest: Greyfriars Trust v Bell [2009] SC, binding
    “Disputed rent must be set aside. A tenant who spends it is in arrears.”

    Also: Wexcombe v Tran [2011] SCA, binding
    “A tenant must go on paying, and sue for the repair separately.”
    Doubted on withholding by Castellan Rents v Moss, but not overruled.
    """
}

test "the memo gives an open point's answer as the page does, and no facts unless she ticked some" {
  tab = open_tab("/?court=supreme&date=2000-01-01&needs=withholding.notice.damp&facts=pet")
  add_by_hand(tab, ["Harlow v Brandt Estates"])
  expect memo(tab).cut_text("WHAT SHE NEEDS\n\n").1?.cut_text("\n\nSHORTLIST").0 == """
    May she withhold rent until the repair is done? Open, leans yes.
    Withholding: Harlow (persuasive)

    Is a spoken complaint notice enough? Open, leans no.
    Notice: no case supports her

    Is damp the landlord’s to cure? Open.
    Damp: not covered yet
    """
}

test "every memo names each binding case against her, and quotes only rulings that stand" {
  (issue, court) = (each(Issue.all), each(Court.all))
  ids = risky_cases(issue)
  list = shortlist_of(ids)

  // No case has all of an issue's facts, so these hide everything.
  filters = Filters { facts: issue.facts(), match_every_fact: true, only_favorable: true }
  all_needs = each(possible_needs(issue))
  for date in turning_days(issue) {
    question = Question { issue, court, date, all_needs }
    results = search(library, question, filters)
    expect results.shown.is_empty()

    judged = judge_reports(question, filters)
    text = write(question, results, list, filters.facts)
    (hers, theirs) = text.cut_text("\n\nAGAINST THE TENANT\n\n")
    listed = ids.filter_map(id => judged.first_where(it => it.case.id == id))
    quoted = hers.lines().filter(line => line.starts_with("“")).map(line => Text(line))
    expect quoted == listed.flat_map(it => quotes(it, :tenant))
    expect theirs == expected_against(judged)
  }
}

test "whichever case she lists, its memo gives its worth and each warning that's due, and no other" {
  (issue, court) = (each(Issue.all), each(Court.all))
  for date in turning_days(issue) {
    question = Question { issue, court, date }
    results = search(library, question, Filters { only_favorable: true })
    judged = judge_reports(question, Filters {})
    for listed in judged {
      list = shortlist_of([listed.case.id])
      hers = write(question, results, list, []).cut_text("AGAINST THE TENANT").0
      expect hers.lines().has("{plain_words.worth_line(judged, listed.case.id, issue)}.")
      signs = ["against her", "fallen", "other way", "Doubted"]
      warnings = hers.lines().filter(line => signs.any(words => line.contains(words)))
      expect warnings.map(line => Text(line)) == plain_words.cautions(judged, listed)
    }
  }
}

test "any case on any list is called undecided, or not on this issue, just if that's so" {
  issue = each(Issue.all)
  for date in turning_days(issue) + [reports.first_day, reports.last_day] {
    question = Question { issue, court: :saltmarket, date }
    results = search(library, question, Filters {})
    for id, case in library.cases {
      list = shortlist_of([id])
      text = write(question, results, list, [])
      is_on_issue = case.holdings.any(holding => holding.point.issue == issue)
      expect text.contains("Not yet decided on this date.") == (is_on_issue and date < case.decided)
      expect text.contains("Not on this issue.") == not is_on_issue
    }
  }
}

fn expected_against(judged: [Judged]) -> Text {
  strongest = opponents(judged).first() else return "No case that stands goes against her."
  var text = "{plain_words.other_way(judged)}.\n\nStrongest: {entry(strongest)}"
  for other in binding_opponents(judged) {
    if other != strongest { text.add("\n\nAlso: {entry(other)}") }
  }

  text
}

fn entry(judged: Judged) -> Text {
  case = judged.case
  doubts = judged.won_by(:landlord).flat_map(holding => plain_words.doubts(judged, holding))
  "{case.name} [{case.decided.year}] {case.court.code}, {judged.standing.name}\n"
    + (plain_words.aside(judged).map(line => "{line}.") + quotes(judged, :landlord) + doubts).join(
      "\n"
    )
}

fn quotes(judged: Judged, side: Side) -> List<Text> {
  judged.won_by(side).map(holding => "“{holding.rule}”")
}
