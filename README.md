# Cases That Still Stand

This page helps a law clinic student find three cases for a tenant. She picks an issue, a court and
a date, and it sorts the cases into binding, persuasive and undermined. A decision that was
overruled on one point may still be sound on another, so it follows each point by itself. The
strongest case against her stays beside her shortlist, and goes into her memo.

Its 41 decisions come from the seven courts of Aldermere, an invented country, so none of it is
legal advice.

## Running it

The page is written in Stet and has no server. You need Stet and Node 22.15 or later, and Chromium
for the tests. Stet's pages are experimental, and this one has only been tried in Chromium.

    stet run --watch      # serves it at http://127.0.0.1:8080
    stet prove            # proves the claims
    stet test --scripts   # runs the tests, in about five minutes
    stet release          # writes the site to site/dist, to be served at the top of a site

## From a tenant's question to a memo

A tenant in Saltmarket told her landlord about the mold in her flat, but never wrote. Nothing was
done, so she held back her rent. Was she allowed to?

1. Open the page. It begins on "rent withheld over disrepair", in the Saltmarket Housing Tribunal,
   on 31 December 2026. The map shows who relied on whom, and Replay shows the points falling.
2. Under the map are the issue's four points, each with her court's answer. Press "She needs this"
   under the first three, which are about withholding, notice and damp.
3. Tick "Damp or mold" and "Complaint not in writing". The three piles narrow to cases like hers,
   and you can press any name to read that case's report.
4. Press "Suggest cases". The shortlist gets Okafor, Marsh and Harlow, and reads "3 of 3 in
   support". Wexcombe is the strongest case against her, though the ticked facts hide it from its
   pile. You can also shortlist cases by hand, and drag them into order.
5. Press "Write memo". You can copy, download or print what it gives:

```
MEMO: rent withheld over disrepair
Before the Saltmarket Housing Tribunal, on the law of 31 December 2026

WHAT SHE NEEDS

May she withhold rent until the repair is done? Yes.
Withholding: Harlow (binding)

Is a spoken complaint notice enough? Yes.
Notice: Okafor (binding)

Is damp the landlord’s to cure? Yes.
Damp: Marsh (binding)

Her facts: Damp or mold, Complaint not in writing

SHORTLIST

1. Okafor v Meridian Homes [2014] SC
Binding on notice.
“A landlord who knows of a fault has notice of it, however he was told.”

2. Marsh v Tolliver [1996] NCA
Binding on damp.
“Damp is a fault in the building unless the landlord proves otherwise.”
Don’t cite it on spending, where it has fallen.
Overruled on spending by Greyfriars Trust v Bell on 18 June 2009.

3. Harlow v Brandt Estates [1989] NCA
Binding on withholding.
“Rent is the price of a fit home, and may be withheld while the home is unfit.”
Doubted on withholding by Wexcombe v Tran, but not overruled.
Don’t cite it on notice, where it has fallen.
Overruled on notice by Okafor v Meridian Homes on 30 September 2014.

AGAINST THE TENANT

2 binding cases go the other way.

Strongest: Wexcombe v Tran [2011] SCA, persuasive
“A tenant must go on paying, and sue for the repair separately.”
Doubted on withholding by Castellan Rents v Moss, but not overruled.

Also: Greyfriars Trust v Bell [2009] SC, binding
Not on a point that she needs.
“Disputed rent must be set aside. A tenant who spends it is in arrears.”

Also: Castellan Rents v Moss [2017] NCA, binding
Not on a point that she needs.
“Whatever part of the rent was spent is owed at once.”
```

## The rules

A rule that's *proved* holds of what site/src/law/ works out, for any library of cases and any
question. Putting that into words and showing it on the page is always only tested. A dagger (†)
marks a reading where the brief was silent, and the owner has accepted each of those.

Her *needs* are the points of the issue that she has marked with "She needs this". The points that
*matter* are her needs, or all four while she has none.

### The law

These are proved.

- **A court binds those below it in its own line of appeal,** and itself unless it's a tribunal.
- **The library takes every sound case, and no other.** A case is unsound if its id is taken, it
  decides a point twice, it cites a point that wasn't decided on an earlier day, or it overrules a
  court that it doesn't bind.
- **An overruling affects only the points that it names, and only from its own date.** A point has
  *fallen* if it has been overruled. It also falls if it has no reasons of its own and all the
  points that it rests on have fallen, whichever court overruled them.† It then stays fallen, even
  if the overruling is overruled.† Any other point *stands*.
- **Every fallen point has a chain of citations, and no other point does.** A chain follows real
  citations through fallen points, stops at the first that was overruled, and names the earliest
  case to overrule it. If there are several such routes, each has a chain.
- **A point's later history has only what courts had said by that day.** It names every case that
  had overruled or doubted it, and a standing point has all of its doubts and no others.

It's only tested that the history names each case that followed a point, that a decision changes
nothing for an earlier day, and that a doubt changes no pile, count or suggestion.

### The piles, the answers and the case against her

These are proved.

- **Each case decided on the issue by that day is in one pile, unless a filter hides it.** It's
  undermined if none of its points on the issue stands, even if no court has named it.† While any
  of them stands,† it's binding if its court binds hers, and persuasive if not. A pile's total
  includes the hidden cases.
- **The filters hide only what she asks them to.** They keep the cases that share any of the ticked
  facts, or all of them if she chooses. "Only wins for tenants" keeps each case with a standing
  point for her, even if another is against her, and undermined cases that a tenant once won, since
  she might cite those by mistake.†
- **A point is answered Yes or No just if a binding case stands on it.** The highest such court's
  latest case gives the answer, and the cases' ids break a tie on one day. Any other point is Open,
  and leans only if all of its standing rulings agree.
- **Every binding case with a standing point for the landlord is counted as going the other way.**
  So is the number of them that the filters hide.
- **If any case stands against her, the strongest is put forward.** One that's against her on a need
  comes first, then one that binds, then the highest court, then the most ticked facts, and then the
  latest.† It and the counted cases have the same standing and rulings as in the piles. Each is "Not
  on a point that she needs" just if she has needs and it's against her on none of them.
- **Filters never change** which binding cases go the other way, a Yes or No and the case that's
  named for it, or a listed case's support, rulings and doubts. They never rule a case out as the
  strongest against her.
- **Needs never change** the piles or their order, which binding cases go the other way, or the
  rulings that the answers come from.

It's only tested that a pile goes by the highest court, then the most ticked facts and then the
latest, and that a card strikes through its fallen points and names the cases that doubted the rest.

### The shortlist

These are proved.

- **A shortlist has at most three cases, and none twice.** While there's room, she may add any case
  that has a standing point for the tenant, and no other. Her court needn't be free to follow it,
  since she may want to keep the point for an appeal.
- **A case *supports* her on each point that matters, where it stands for the tenant and the answer
  isn't No.** An open point gives support whichever way it leans. A point that's answered No gives
  none, though the case stays in its pile.† So if a binding case is against her where she has
  support, one that's no weaker is for her. "N of 3 in support" counts just the cases with such a
  point, and "Binding on" and "Persuasive on" name just those points.
- **A listed case that gives no support has the first of these reasons that's true of it.**

  | It reads | When |
  |-|-|
  | Not in these reports | The saved list names a case that the library doesn't have. |
  | Not on this issue | It decides no point of the issue, on any date. |
  | Not yet decided on this date | Its decision comes after the chosen day. |
  | No longer supports her | It has no standing point for the tenant. |
  | Not on a point that she needs | None of its standing points for the tenant matters. |
  | Her court can’t follow it | Those that matter are all answered No. |

- **Each need has a line.** It names the case that settled the point against her, or else the listed
  cases that support her on it, in her order. The list then *covers* it. Failing those, it's "not
  covered yet" if any case supports her on it, even a hidden one, and otherwise "no case supports
  her".
- **Suggest keeps her own choices, and fills every place that it can** with cases that support her
  and pass the filters. No other way of filling those places from the shown cases covers more of her
  needs, or covers as many and more of them with binding cases.
- **If a place can't be filled,** she's told to clear her filters just if they hide an unlisted case
  that supports her, and otherwise that there are no more.
- **An open point's *rivals* are all the cases that stand for the landlord on it,** whatever her
  needs and filters. None binds her court. Each comes once, with the highest court first and then
  the latest. A point that's answered Yes or No has none.

These are only tested.

- **Among equal choices, Suggest takes the one whose first case comes earliest,** then its second,
  and then its third. It goes by the order of the piles, except that within a pile, a case that also
  has a point against her comes last.
- **No change of court or date takes a case off her list,** and she can remove any case.
- **The shortlist and the memo warn her about a listed case's points.** They say which have fallen
  and which are against her. Where it stands for her, they name the binding case that makes the
  answer No,† or else each rival, as in "Kestrel Homes v Doyle [2010] SCA goes the other way on
  arrears, but doesn’t bind her court." Each doubt of that point follows, from its own date. Her
  needs and filters change no warning, and a warning changes no support, count or suggestion.

### Citations

A report has a line headed "Cite as" above its story, once the case has been decided. It's the name,
the year and the court's letters, as in "Abara v Finch [1990] SC". For these two rules, finding the
cases and the points is proved, and writing them out is only tested.

- **A citation names each case that had overruled it by the chosen date,†** the earliest first, and
  no other. Being doubted or followed adds nothing. Nor does resting on overruled law, which only
  the report flags.†
- **Until all of its points have been overruled, it says which were,†** on whatever issue. So in
  2022 Fairlie is "overruled on motive by Nwosu v Halcyon Living [2021] SC".

It's also only tested that no case is named twice, and that a citation is the same whichever issue,
court, needs and filters she has chosen.

### The memo and the page

These are only tested.

- **If she has needs, the memo begins with them,** giving each one's question, answer and line, and
  then any ticked facts. It quotes each standing ruling that a listed case has for her, even one
  that her court can't follow. It ends with the strongest case against her and those that are
  counted, with their rulings and doubts. It tells of overrulings on its own issue only.†
- **Copying gives exactly the citation or the memo that's shown,** and says whether the browser let
  it. A citation is one line of plain text. The report or the memo stays open, so she can select the
  one or download the other.
- **Opening the memo or a report pauses Replay on the day that's shown,** and closing it doesn't
  start Replay again. The browser's Back leaves the page, even from a report.†
- **An open memo is printed whole,** without buttons, a scroll bar or the page behind it. No memo or
  report has a blank sheet after it.
- **The strongest case against her and the count stay in view,** however many needs and warnings she
  has. On a laptop they're beside the shortlist, and each panel scrolls by itself, though a window
  under 560 pixels high may need scrolling too.† In a narrow window they're in a bar at the foot,
  with any note that the case isn't on a point that she needs.
- **That bar stays over the shortlist, but covers nothing at the end of the page,** nor the control
  that she has tabbed to. Messages go just above it, or to the top while the memo is open.
- **The address has her question, and the needs and filters of all three issues,** so she can share
  a link such as `/?needs=notice.damp&facts=mold`. Unknown names are ignored.
- **Ticking or unticking a fact changes that fact alone.** One that two issues share is ticked on
  both, and one that the chosen issue doesn't show changes nothing on it. "Clear filters" unticks
  just the facts that it shows, turns off the two switches that all the issues share, and leaves her
  needs.
- **Each issue's shortlist is saved in her browser, and checked whenever it's read.** One that's
  damaged, too long or has a repeat starts empty, and the others are kept. If the saved text can't
  be read at all, they all start empty.†

## Where the checks stop

A search and Suggest are proved to end without crashing, unless they run out of memory or stack.
Their time isn't limited. No point in the reports has more than two chains, but a run of 25 cases
that each rest on the two before would give the last 75,025. Once she has needs, Suggest's work
grows with the cube of the number of cases.

Nothing is proved of the screen, the map, the timeline or saving, or that the page passes on the
question that she asked. Tests check those, and the wording, in these ways.

- **A plain model of the law** is compared with the search and the citations on generated histories.
  It's also compared with the page, the memo and the timeline's news on the day of each decision
  and the day before. The page is compared with it for every choice of needs too, though only on one
  day, and the case against her through one random session.
- **Answers worked out by hand** check the reports, the chains, the map and whole memos, including
  the one above.
- **Chromium** checks the layout on phones and laptops, including that the map's names don't touch,
  that its threads keep to the lanes, and that the longest citation fits a phone. It also prints to
  PDF. No real printer has been tried, and a browser's refusal to copy is faked.

Nothing shows that the 41 cases were typed in as they were meant, though the build stops if the
library refuses one. Tests do show that no standing ruling contradicts one that binds its court,
that none is brought down by a court that doesn't bind its own, and that a point only falls through
a case on its own issue, since the timeline would skip any other.

## The code

| Where | What's there |
|-|-|
| site/src/law/ | The rules, a file for each job, with its proofs at the foot. Begin with search.stet. |
| site/src/reports/ | The cases. |
| site/src/ | The page itself in app.stet, the wording, the map's geometry and saving. |
| site/src/views/ | The parts of the page. |
| site/src/testing/ | The tests' helpers, and the plain model with its wording. |
| site/test/ | Scripts that read printed sheets and colors from the built page. |

A test is filed beside the code or the view whose rule it checks. The spec functions and the plain
model repeat the code on purpose, so keep them independent of it.

The page uses Stet's look, icons, dialogs, toasts, tooltips and sortable list. It leaves out these
parts:

- tree_view, because the court tree heads the map's lanes, so it can't fold or scroll by itself.
- data_table, because a case is a card of rulings and chains, and not a row of columns.
- tabs, because the three piles are meant to be seen together.
- combobox, because each issue has six facts, which fit as buttons.
- zoomable, because the map fits a phone, and has to stay lined up with its slider.
