// Follows a student who has marked the points that her tenant needs.
import test_tabs { BrowserTab, css, open_tab }
import ./testing/page {
  add_by_hand, cover_lines, listed, memo, needs_of, parties, picks, progress, toggle_needs,
}

with test_tabs

const not_needed = "Not on a point that she needs"

// The strongest case against her, any note on it, the count and the cases that are counted.
fn against(tab: BrowserTab) -> List<Text> {
  [parties(tab, ".against h3")]
    + tab.texts(css(".against .aside, .against footer b"))
    + [parties(tab, ".against li")]
}

fn empty_list(tab: BrowserTab) {
  for name in tab.texts(css(".pick h3")) { tab.click("Remove {name}") }
}

test "Suggest covers the sale in Fenwick, in place of a second case on motive" {
  tab = open_tab("/?issue=eviction&court=fenwick")
  tab.click("Suggest cases")
  expect listed(tab) == "Nwosu Okafor Sable" and cover_lines(tab) == []

  toggle_needs(tab, [:motive, :protection, :sale])
  expect progress(tab) == "3 of 3 in support"
  expect cover_lines(tab) == [
    "Motive: Nwosu (binding), Sable (binding)",
    "Protection: Okafor (binding)",
    "Sale: not covered yet",
  ]

  empty_list(tab)
  tab.click("Suggest cases")
  expect listed(tab) == "Nwosu Okafor Eastlake"
    and cover_lines(tab)[2] == "Sale: Eastlake (persuasive)"
  expect against(tab) == ["Kestrel", not_needed, "1 binding case goes the other way", "Kestrel"]
  tab.resize(390, 740)
  expect tab.texts(css(".dock .versus"))
    == ["Strongest against: Kestrel {not_needed} 1 binding case goes the other way"]
}

test "a persuasive case that covers two points beats a binding one that covers one" {
  tab = open_tab("/")
  toggle_needs(tab, [:withholding, :notice, :damp])
  add_by_hand(tab, ["Harlow v Brandt Estates", "Castellan Rents v Moss"])
  tab.click("Suggest cases")
  expect listed(tab) == "Harlow Castellan Yilmaz"
  expect cover_lines(tab) == [
    "Withholding: Harlow (binding), Castellan (binding)",
    "Notice: Yilmaz (persuasive)",
    "Damp: Yilmaz (persuasive)",
  ]

  counted: List<Text> = ["2 binding cases go the other way", "Greyfriars Castellan"]
  expect against(tab) == ["Wexcombe"] + counted
  expect tab.texts(css(".against small")) == ["Persuasive · Southern Appeal · 25 January 2011"]
  toggle_needs(tab, [:withholding, :notice, :damp])
  expect against(tab) == ["Greyfriars"] + counted
}

test "once every point is covered, Suggest covers more of them with binding cases" {
  tab = open_tab("/?issue=deposit&court=fenwick")
  toggle_needs(tab, [:wear, :cleaning])
  add_by_hand(tab, ["Pike v Corvane Lettings", "Ferris v Nakamura"])
  tab.click("Suggest cases")
  expect listed(tab) == "Pike Ferris Kaur"
  expect cover_lines(tab)
    == ["Wear: Pike (binding)", "Cleaning: Ferris (persuasive), Kaur (binding)"]
  expect tab.texts(css(".worth"))[1] == "Persuasive on cleaning"
}

test "only a needed point gives support, and a case that has none says so" {
  tab = open_tab("/?issue=deposit")
  toggle_needs(tab, [:cleaning])
  add_by_hand(tab, ["Ferris v Nakamura", "Abara v Finch"])
  crane = "Crane binds her court the other way on cleaning."
  expect picks(tab)
    == ["Ferris v Nakamura", "Her court can’t follow it", crane, "Abara v Finch", not_needed]
  expect progress(tab) == "0 of 3 in support" and tab.is_disabled("Suggest cases")
  expect tab.texts(css(".shortfall")) == ["No more cases support her in this court on this date."]
  expect cover_lines(tab) == ["Cleaning: settled against her by Crane"]
  expect against(tab) == ["Crane", "3 binding cases go the other way", "Thackeray Holloway Crane"]

  toggle_needs(tab, [:inventory])
  expect picks(tab)
    == ["Ferris v Nakamura", "Persuasive on inventory", crane, "Abara v Finch", not_needed]
  tab.click("Suggest cases")
  expect listed(tab) == "Ferris Abara Varga" and progress(tab) == "2 of 3 in support"
  tab.resize(390, 740)
  expect tab.texts(css(".dock .for")) == ["Shortlist 2 of 3 in support"]
}

test "her marks outlast clearing the filters, switching issues and a reload" {
  tab = open_tab("/?issue=eviction")
  tab.click("Landlord says it’s for sale")
  toggle_needs(tab, [:protection, :sale])
  tab.click("Suggest cases")
  expect listed(tab) == "Eastlake Redfern" and progress(tab) == "2 of 3 in support"
  expect cover_lines(tab)[0] == "Protection: not covered yet"
  expect tab.texts(css(".shortfall")) == ["Clear your filters to find more cases."]

  tab.click("Clear filters")
  tab.click("Suggest cases")
  expect needs_of(tab) == [:protection, :sale] and listed(tab) == "Eastlake Redfern Okafor"

  tab.type("Issue", "rent withheld over disrepair")
  expect needs_of(tab) == [] and cover_lines(tab) == []
  toggle_needs(tab, [:damp])
  tab.type("Issue", "eviction after a complaint")
  expect needs_of(tab) == [:protection, :sale]
  tab.reload()
  expect needs_of(tab) == [:protection, :sale]
  tab.type("Issue", "rent withheld over disrepair")
  expect needs_of(tab) == [:damp]
}

test "no case supports her on the sale until the day of Redfern" {
  tab = open_tab(
    "/?issue=eviction&court=fenwick&date=2016-03-20&needs=sale.nonsense.motive.sale.damp"
  )
  tab.click("Suggest cases")
  expect needs_of(tab) == [:motive, :sale] and listed(tab) == "Sable"
  expect cover_lines(tab) == ["Motive: Sable (binding)", "Sale: no case supports her"]
  expect against(tab) == ["Fairlie", "1 binding case goes the other way", "Kestrel"]

  tab.type("Date", "2016-03-21")
  expect cover_lines(tab) == ["Motive: Sable (binding)", "Sale: not covered yet"]
  tab.click("Suggest cases")
  expect listed(tab) == "Sable Redfern"
}

test "a point's line names its listed cases in her order, even those that the filters hide" {
  tab = open_tab("/?court=fenwick&needs=damp.notice.withholding")
  add_by_hand(tab, ["Marsh v Tolliver", "Harlow v Brandt Estates", "Adeyemi v Longacre"])
  tab.click("Leaking roof or pipes")
  expect tab.count(css("[data-case=marsh], [data-case=okafor], [data-case=yilmaz]")) == 0
  expect cover_lines(tab) == [
    "Withholding: settled against her by Wexcombe",
    "Notice: not covered yet",
    "Damp: Marsh (persuasive), Adeyemi (binding)",
  ]
  expect tab.texts(css(".is-lost, .is-covered")) == [cover_lines(tab)[0], cover_lines(tab)[2]]

  tab.type("Date", "1988-01-01")
  expect cover_lines(tab) == [
    "Withholding: no case supports her",
    "Notice: no case supports her",
    "Damp: no case supports her",
  ]
}

test "the memo begins with what she needs, and is as it was once the marks are off" {
  tab = open_tab("/?court=fenwick")
  tab.click("Children at home")
  tab.click("Damp or mold")
  toggle_needs(tab, [:damp, :withholding])
  tab.click("Suggest cases")
  expect listed(tab) == "Adeyemi Marsh Yilmaz"
  expect tab.texts(css(".worth"))[2] == "Persuasive on damp"

  (opening, rest) = memo(tab).cut_text("\n\nSHORTLIST\n\n1. Adeyemi")
  expect opening == """
    MEMO: rent withheld over disrepair
    Before the Fenwick Housing Tribunal, on the law of 31 December 2026

    WHAT SHE NEEDS

    May she withhold rent until the repair is done? No.
    Withholding: settled against her by Wexcombe

    Is damp the landlord’s to cure? Yes.
    Damp: Adeyemi (binding), Marsh (persuasive), Yilmaz (persuasive)

    Her facts: Damp or mold, Children at home
    """
  expect rest?.cut_text("AGAINST THE TENANT\n\n").1 == """
    2 binding cases go the other way.

    Strongest: Wexcombe v Tran [2011] SCA, binding
    “A tenant must go on paying, and sue for the repair separately.”
    Doubted on withholding by Castellan Rents v Moss, but not overruled.

    Also: Greyfriars Trust v Bell [2009] SC, binding
    Not on a point that she needs.
    “Disputed rent must be set aside. A tenant who spends it is in arrears.”
    """

  toggle_needs(tab, [:damp, :withholding])
  expect memo(tab) == """
    MEMO: rent withheld over disrepair
    Before the Fenwick Housing Tribunal, on the law of 31 December 2026

    SHORTLIST

    1. Adeyemi v Longacre [2020] SCA
    Binding on damp.
    “A home must be able to stay dry under ordinary living.”

    2. Marsh v Tolliver [1996] NCA
    Persuasive on damp.
    “Damp is a fault in the building unless the landlord proves otherwise.”
    Don’t cite it on spending, where it has fallen.
    Overruled on spending by Greyfriars Trust v Bell on 18 June 2009.

    3. Yilmaz v Ashby [2024] KHT
    Persuasive on notice and damp.
    “A voice message is notice once it has been heard.”
    “Mold in a child’s bedroom calls for repair without delay.”

    AGAINST THE TENANT

    2 binding cases go the other way.

    Strongest: Greyfriars Trust v Bell [2009] SC, binding
    “Disputed rent must be set aside. A tenant who spends it is in arrears.”

    Also: Wexcombe v Tran [2011] SCA, binding
    “A tenant must go on paying, and sue for the repair separately.”
    Doubted on withholding by Castellan Rents v Moss, but not overruled.
    """
}

test "the memo gives an open point's answer as the page does, and no facts unless she ticked some" {
  tab = open_tab("/?court=supreme&date=2000-01-01&needs=withholding.notice.damp&facts=pet")
  add_by_hand(tab, ["Harlow v Brandt Estates"])
  expect memo(tab).cut_text("WHAT SHE NEEDS\n\n").1?.cut_text("\n\nSHORTLIST").0 == """
    May she withhold rent until the repair is done? Open, leans yes.
    Withholding: Harlow (persuasive)

    Is a spoken complaint notice enough? Open, leans no.
    Notice: no case supports her

    Is damp the landlord’s to cure? Open.
    Damp: not covered yet
    """
}
