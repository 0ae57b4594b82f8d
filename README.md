# Cases That Still Stand

A case law finder for a law clinic student who needs three cases for a tenant. It has 41 decisions
from the seven courts of Aldermere, an invented country, and none of it is legal advice.

1. Pick an issue, a court and a date. The cases sort into **binding**, **persuasive** and
   **undermined**, and the map shows who relied on whom. Drag the timeline, or press Replay, to
   watch points fall.
2. Mark the points that your tenant needs, and tick the facts that are like hers. Open any case for
   its citation, its story and its later history.
3. Shortlist three. The strongest case against her stays beside them, and goes into your memo.

The question, the marks and the filters are in the address, so you can share a link. Each issue's
shortlist is kept in your browser. There's no server.

It's written in Stet, whose pages are experimental, and it has only been tried in Chromium.

    stet run --watch      # serves it at http://127.0.0.1:8080, and needs Node 22.15 or later
    stet prove            # proves the claims
    stet test --scripts   # runs the tests, some of them in Chromium
    stet release          # writes the site to site/dist, to be served at the top of a site

## Support and doubts

- **A case supports her just if it has a standing point for the tenant that the page doesn't answer
  No,** for the chosen court and date. An open point gives support, whichever way it leans. "N of 3
  in support" counts only such cases, and "Binding on" and "Persuasive on" name only such points.
  Her marks narrow this, as the next section says.
- **A listed case whose standing points for her are all answered No reads "Her court can’t follow
  it".** A warning names the binding case, and the memo still quotes the ruling. She may add such a
  case by hand, to keep the point for an appeal. No change of court or date takes a case off her
  list.
- **A listed case that decides no point of the issue reads "Not on this issue",** on any date. It
  gives no support, and she can remove it.
- **Suggest adds only cases that support her,** and leaves a place empty if there's none. The
  shortlist then tells her to clear her filters if they hide an unlisted case that supports her, and
  otherwise that there are no more.
- **The shortlist and the memo tell of each doubt** of a listed case's standing points for the
  tenant. So does the memo for each ruling that it quotes against her. A doubt appears from its own
  date, and changes no pile, count or suggestion.
- **Where a listed case stands for her on a point that's answered Open, the shortlist and the memo
  warn of each case that stands for the landlord on it,** and of no other: "Kestrel Homes v Doyle
  [2010] SCA goes the other way on arrears, but doesn’t bind her court." The highest court comes
  first and then the latest, ahead of that point's doubts. A point that's answered Yes or No gets no
  such line, and the lines change no support, count or suggestion.
- **Filters never change whether a listed case counts as support, or the warnings under it.**
- **On a laptop, the strongest case against her and the count that goes the other way stay in view**
  beside a full shortlist, however many warnings it has. Each panel scrolls by itself if it must.
- **In a narrow window, the bar at the foot keeps them in view,** over the shortlist too, with or
  without marks. At the end of the page it covers nothing. Every message stays clear of it: just
  above it, or at the top of the window while the memo is open.

## The points that she needs

Each answer has a toggle, "She needs this". The marks of all three issues are in the address, as
`needs=notice.damp`, and unknown names are ignored. They aren't filters: they hide no case, and
"Clear filters" leaves them. These rules apply only while one of the chosen issue's points is
marked.

- **A case supports her only on needed points.** A listed case with standing points for her, none of
  them needed, reads "Not on a point that she needs". If some are needed, and all of those are
  answered No, it reads "Her court can’t follow it". Marks change no warning, and she may add the
  same cases by hand.
- **The shortlist has a line for each needed point.** It names the case that settled it against her,
  or else the listed cases that support her on it, which *cover* it. Failing those, it's "not
  covered yet" if any case supports her on it, even a hidden one, and otherwise "no case supports
  her".
- **Suggest fills as many places as it can, so that the whole list covers the most needed points,**
  and then the most with binding cases. Among equal choices it takes the one whose first case comes
  earliest in its usual order, then its second, then its third. No other way of filling the empty
  places from the shown cases would cover more.
- **A case with a standing point for the landlord that she needs is the strongest against her,**
  ahead of any other, even a binding one. If the strongest has no such point, it's shown with "Not
  on a point that she needs", in its panel and in the bar of a narrow window. So is each such case
  against her in the memo.
- **The memo begins with what she needs:** each point's question, answer and line, and then any
  facts that she has ticked.
- **Marks never change the piles, the answers, or which binding cases go the other way and their
  count.**
- **The strongest case against her and that count stay in view,** on a phone and a laptop, with all
  four points marked. On a laptop the lines scroll with her cases.

## Her facts

- **Ticking or unticking a fact changes that fact alone,** and the address keeps the facts of all
  three issues. A fact that two issues share is ticked on both.
- **"Clear filters" unticks only the facts that the chosen issue shows.** It also turns off the two
  switches, which all the issues share.
- **A fact that the chosen issue doesn't show changes nothing on it.**

## Citations

A case's report has a line headed "Cite as" above its story, unless the case hadn't been decided on
the chosen date.

- **A citation is the name, the year and the court's letters,** as in "Abara v Finch [1990] SC".
- **It names each case that had overruled it by the chosen date,** once, and the earliest first:
  "Fairlie v Drummond [2004] NCA, overruled by Nwosu v Halcyon Living [2021] SC and Eastlake v
  Brannigan [2025] NCA". Being doubted or followed adds nothing.
- **Until all of its points have been overruled, it says which were,** on whatever issue. So in 2022
  Fairlie is "overruled on motive by Nwosu v Halcyon Living [2021] SC".
- **A case has the same citation whichever issue, court, marks and filters she has chosen.**
- **"Copy citation" copies exactly the citation that's shown,** as one line of plain text, and says
  whether the browser let it. The report stays open, and she can always select the text.

## Reading and printing

- **Opening the memo or a report pauses Replay** on the day that's shown. Closing it doesn't start
  Replay again.
- **An open memo is printed whole, on as many sheets as it needs,** without buttons, a scroll bar or
  the page behind it. The paper says all that the screen does.
- **No memo or report has a blank sheet after it.**

## Where the brief was silent

The owner has accepted these readings.

- **Is a case undermined if only one of its points has fallen?** No. It stays binding or persuasive
  while any point on the chosen issue stands, and the fallen one is struck through.
- **Does a case that rests only on overruled law still bind, if no court has named it?** No. It's
  undermined, whichever side it favored, so it leaves the count of binding cases against her too.
- **Does it matter which court overruled that support?** No. A ruling falls with its only support,
  whichever court overruled that. So a lower court could bring down a higher court's ruling in this
  way, though none of today's cases falls so.
- **Does overruling an overruling bring the first case back?** No.
- **What's the strongest case against her?** One on a point that she needs, then one that binds,
  then the highest court, then the most ticked facts, then the latest. So facts can break a tie, but
  never rule a case out.
- **What if a persuasive case is for her, but a binding one goes the other way on that point?** It
  stays in the persuasive pile, but that point gives her no support. The shortlist and the memo warn
  her which case binds her court.
- **What does "Only wins for tenants" keep?** Cases with a standing point for her, even if another
  is against her, and undermined cases that a tenant once won, since she might cite those by
  mistake.
- **How is a case cited if only some of its points were overruled?** The citation names them:
  "Harlow v Brandt Estates [1989] NCA, overruled on notice by Okafor v Meridian Homes [2014] SC".
- **Does a citation warn of a case that only rests on overruled law, such as Novak?** No. It keeps a
  plain citation, and its report flags it.
- **Does a citation follow the chosen date?** Yes, so it leaves out any later overruling.
- **Does the memo tell of an overruling on another issue?** No, only of those on its own.
- **What if the saved text can't be read?** The shortlists start empty.
- **Does the browser's Back close a report?** No. It leaves the page, even from a report.
- **Does everything stay in view in a very short window?** No. A laptop's window that's under 560
  pixels high may need scrolling.

## The rules, and what's proved

These are proved for any library of cases and any question. The proofs cover the answers that are
worked out in site/src/law/. Showing them on the page, and putting them into words, is only tested.

### The law

- **Courts bind downward.** A court binds those below it in its own line of appeal, and binds itself
  unless it's a tribunal.
- **The library takes every sound case, and no other.** A case is unsound if its id is taken, it
  decides a point twice, it cites a point that wasn't decided on an earlier day, or it overrules a
  court that it doesn't bind.
- **An overruling affects only the points that it names, and only from its own date.** A point has
  *fallen* if it has been overruled by the chosen day, or if it rests only on earlier points, with
  no reasons of its own, and all of those have fallen. It then stays fallen. Any other point is
  *standing*.
- **Every fallen point has a chain of citations, and no other point does.** A chain follows real
  citations through fallen points, stops at the first that was overruled, and names the earliest
  case to overrule it. If there are several such routes, each has a chain.
- **A point's later history has only what courts had said by that day,** and names every case that
  had overruled or doubted it. A standing point has all of its doubts up to that day, and no others.
  Carrying those doubts to the cards, the shortlist and the memo is only tested.
- **For a case's citation, every case that had overruled it by that day is found, and no other,**
  the earliest first, each with the points that it overruled. It counts as wholly overruled just if
  every one of its points had been overruled. Resting on overruled law doesn't count, so the
  citation gives no warning of that. That no case is named twice is only tested.

### The search

- **Every case decided on the issue by that day is in the right pile, once, unless a filter hides
  it.** It's undermined if it has no standing point on the issue. Otherwise it's binding if its
  court binds hers, and persuasive if not. A pile's total includes the hidden cases.
- **The filters hide only what she asks them to.** They keep the cases that share any of the ticked
  facts, or all of them if she chooses. "Only wins for tenants" keeps the cases with a standing
  point for her, and undermined cases that a tenant once won.
- **A point is answered Yes or No just if a binding case has a standing ruling on it.** The highest
  such court's latest case gives the answer, and the cases' ids break a tie on one day. An open
  point leans only if all of its standing rulings agree.
- **The binding cases that go the other way are all counted.** They're the cases that bind her court
  and have a standing point for the landlord on the issue. The number of them that the filters hide
  is right too.
- **If any case stands against her, the strongest is put forward,** by the order under "Where the
  brief was silent". It and the counted cases have the same standing and rulings as in the piles.
  Each is "Not on a point that she needs" just if she has marked some points, and it stands for the
  landlord on none of them.
- **Filters never change** which binding cases go the other way, a Yes or No and the case that's
  named for it, or a listed case's support, rulings and doubts. They never rule a case out as the
  strongest against her.
- **Marks never change** the piles, their order, which binding cases go the other way, or the
  rulings that the answers are worked out from.

### The shortlist

Here the *needed* points are those of the issue that she has marked, or all four if she has marked
none.

- **A shortlist has at most three cases, and none twice.** A case is only added while it has a
  standing point for the tenant.
- **A case supports her on just those needed points where it stands for the tenant and the answer
  isn't No.** It's counted as support if it has such a point, and as binding support if its court
  also binds hers.
- **She's never given support that her court has to reject.** If a binding case is against her on a
  point where she has support, a binding case that's no weaker is for her on it.
- **A listed case that stands for the tenant but gives no support is given the right reason.** It's
  "Not on a point that she needs" if she needs none of the points that it stands for her on, and
  "Her court can’t follow it" if those that she needs are all answered No.
- **For a point that's answered Open, every case that stands for the landlord on it is found, once,
  and no other,** whatever her marks and filters. None of them binds her court, and the highest
  court comes first, and then the latest. None is found for a point that's answered Yes or No.
  Putting them under the right listed cases is only tested.
- **Each marked point is rightly called settled against her, covered, not covered yet or
  unsupported,** whatever the filters hide. A covered point names the listed cases that support her
  on it, in her order.
- **Suggest keeps her own choices, and fills every place that it can** with cases that support her
  and pass the filters. It adds no others. A place that it can't fill is put down to the filters
  just if they hide an unlisted case that supports her.
- **Suggest covers as many marked points as the shown cases allow,** given her own choices, and then
  as many as it can with binding cases. Which of several equal choices it takes is only tested.
- **A search and Suggest always end, and don't crash,** unless the library is so large that they run
  out of memory or stack.

### Where the proofs stop

Nothing is proved of the screen, the map, the timeline or saving, or of the wording of the warnings,
the citations and the memo. It isn't proved that the page passes on the question that she asked. Nor
is it proved that the 41 cases were typed in as they were meant, though the build stops if the
library refuses one.

Nothing limits the number of chains. No point in the reports has more than two, but a run of 25
cases that each rest on the two before would give the last 75,025. With points marked, Suggest
tries every choice of up to three cases, so its work grows with the cube of their number.

## What's only tested

A plain model of the law, in site/src/testing/plain.tests, shares no logic with the search.

- **What the page says.** The count, the strongest case, the piles, the struck and flagged rulings,
  the answers and the shortlist's advice are read back and compared with the model. That's done on
  the day of every decision and the day before, in three courts, with only wins showing. The count
  and the strongest case are also compared after each step of one random session. All of that and
  the lines on her points are read back for every way of marking each issue, in one court on one
  day.
- **The memo.** Its cases against her, what each listed case is worth, its warnings, its doubts and
  the rulings that it quotes are compared with the model on those days, in every court. The cases
  against her and their notes are compared for every way of marking too. Its other wording,
  including "WHAT SHE NEEDS", is compared with memos written by hand. Whether a case is called
  undecided, or not on this issue, is tried for every case on every issue's list.
- **Suggest's order, and the sentence about an empty place,** against the model on those days, in
  three courts, with no filter and with each fact ticked. With marks, they and the wording of the
  lines are compared for every way of marking, and Suggest's choice on generated histories too. The
  owner's examples are followed on the page, in site/src/advice.tests and site/src/needs.tests.
- **Citations.** Their wording is compared with the model for every case on the day of every
  decision and the day before, and on generated histories. That the report shows one, copies just
  that, and gives the same under another question is tried on the owner's examples, in
  site/src/copying.tests. A browser's refusal to copy is faked there.
- The wording of the chains, a case's report, the map and the timeline, against answers worked out
  by hand. The model checks which decisions the timeline tells of, and which cases it says have lost
  their footing, in the reports and in generated sequels to them.
- The order of a pile.
- That the history lists each case that followed a point, and that a card names those that doubted
  it.
- That a decision never changes the results for an earlier day, and that a doubt changes no pile,
  count or suggestion, on generated histories.
- That no ruling in the reports is brought down by a court that doesn't bind its own.
- That no standing ruling in the reports ever contradicts another that binds its court, and that a
  point only falls through a case on its own issue, since the timeline would skip any other.
- Saving, including beside a damaged list or from a tab that missed another's changes, and the
  address.
- That each issue keeps its facts, and ignores the others', on generated links and steps.
- That the case against her stays in view on a phone, and beside a full shortlist on a laptop, in
  windows as small as 1120 by 560, with no marks and with all four.
- That no two names on the map touch at 360 or 390 pixels wide, and that no thread leaves the lanes.
- That the bar at the foot of a narrow window never covers the control that she has tabbed to, and
  stays over the shortlist, and that no message covers it or the memo's buttons.
- That the longest citation and its button fit a window of 360 by 640.
- That the memo and a report stay as they were opened, at five moments of a replay, and from each
  part of the page that opens one.
- Printing. site/test/printing.mjs has Chromium print some memos, every report and the guide to PDF,
  and reads the sheets back. No real printer has been tried.

## What's checked as it runs

Each issue's saved shortlist is checked as it's read. One that's damaged, or has more than three
cases or a repeat, starts empty, and the others are kept. If the saved text isn't a list of entries
at all, they all start empty.

## The code

site/src/law/ has the rules, site/src/reports/ the cases, and site/src/views/ the views. The files
between them hold the wording, the map's geometry and the saved shortlists. site/test/ has the script
that prints.

It uses Stet's look, icons, dialogs, toasts, tooltips and sortable list. These parts were left:

- tree_view, because the court tree heads the map's lanes, so it can't fold or scroll by itself.
- data_table, because a case is a card of rulings and chains, and not a row of columns.
- tabs, because the three piles are meant to be seen together.
- combobox, because each issue has six facts, which fit as buttons.
- zoomable, because the map fits a phone, and has to stay lined up with its slider.
