import test_tabs { css, open_tab }

with test_tabs

test "a memo has her cases with their warnings, and those against her that the filters hid" {
  tab = open_tab("/?date=2008-01-01")
  expect not tab.is_visible("Write memo")
  tab.click("Shortlist Harlow v Brandt Estates")
  tab.click("Shortlist Ibsen v Calloway")
  tab.visit("/?favorable=true&facts=children")
  tab.click("Write memo")
  tab.click("Copy")
  expect tab.copied() == """
    MEMO: rent withheld over disrepair
    Before the Saltmarket Housing Tribunal, on the law of 31 December 2026

    SHORTLIST

    1. Harlow v Brandt Estates [1989] NCA
    Binding on withholding.
    “Rent is the price of a fit home, and may be withheld while the home is unfit.”
    Don’t cite it on notice, where it has fallen.
    Overruled on notice by Okafor v Meridian Homes on 30 September 2014.

    2. Ibsen v Calloway [2001] SCA
    No longer supports her.
    Don’t cite it on spending, where it has fallen.
    Relied on Marsh v Tolliver (1996), which was overruled on spending by Greyfriars Trust v Bell on 18 June 2009.

    AGAINST THE TENANT

    2 binding cases go the other way.

    Strongest: Greyfriars Trust v Bell [2009] SC, binding
    “Disputed rent must be set aside. A tenant who spends it is in arrears.”

    Also: Castellan Rents v Moss [2017] NCA, binding
    “Whatever part of the rent was spent is owed at once.”
    """
}

test "a memo for a day before her cases says so, and can be downloaded" {
  tab = open_tab("/")
  tab.click("Shortlist Marsh v Tolliver")
  tab.type("Date", "1988-01-01")
  tab.click("Write memo")
  expect tab.has_text(css("pre"), "Not yet decided on this date.")
  expect tab.has_text(css("pre"), "No case that stands goes against her.")
  tab.click("Download")
  expect tab.downloads().size == 1
}
