# Cases That Still Stand

A case law finder for a law clinic student who needs three cases for a tenant. It has 41 decisions
from the seven courts of Aldermere, an invented country, and none of it is legal advice.

1. Pick an issue, a court and a date. The cases sort into **binding**, **persuasive** and
   **undermined**, and the map shows who relied on whom. Drag the timeline, or press Replay, to
   watch points fall.
2. Tick the facts that are like your tenant's. Open any case for its story and its later history.
3. Shortlist three. The strongest case against her stays beside them, and goes into your memo.

The question and the filters are in the address, so you can share a link. Each issue's shortlist is
kept in your browser. There's no server.

It's written in Stet, whose pages are experimental, and it has only been tried in Chromium.

    stet run --watch    # serves it at http://127.0.0.1:8080, and needs Node 22.15 or later
    stet prove          # proves the claims
    stet test           # runs the tests, some of them in Chromium
    stet release        # writes the site to site/dist, to be served at the top of a site

## Where the brief was silent

- **Is a case undermined if only one of its points has fallen?** No. It stays binding or persuasive
  while any point on the chosen issue stands, and the fallen one is struck through.
- **Does a case that rests only on overruled law still bind, if no court has named it?** No. It's
  undermined, whichever side it favored, so it leaves the count of binding cases against her too.
- **Does overruling an overruling bring the first case back?** No.
- **What's the strongest case against her?** One that binds, then the highest court, then the most
  ticked facts, then the latest. So facts can break a tie, but never rule a case out.
- **What does "Only wins for tenants" keep?** Cases with a standing point for her, even if another
  is against her, and undermined cases that a tenant once won, since she might cite those by mistake.

## The rules, and what's proved

These are proved of the code in site/src/law/, for any library of cases and any question.

- **Courts bind downward.** A court binds those below it in its own line of appeal, and binds itself
  unless it's a tribunal. The library holds no overruling of a court that isn't bound, and no
  citation of a point that hadn't been decided.
- **An overruling affects only the points that it names, and only from its own date.** A point has
  fallen just if it has been overruled by that day, or has no reasons of its own and relies only on
  points that have fallen. It then stays fallen.
- **Every fallen point has a chain of citations, and no other point does.** Each link is a citation
  that was really made, and the last is a point that had been overruled by that day.
- **Every case decided on the issue by that day is found, and given the right standing.** With no
  filters, none is left out.
- **Filters never change the count of binding cases that go the other way.** It's the number of
  cases that bind the court and have a standing point for the landlord on the issue.
- **If any case stands against her, the strongest is put forward,** whatever the filters hide. It's
  a binding one if there is one.
- **A point is answered Yes or No only by a binding case that stands on that point.**
- **A shortlist has at most three cases, and none twice.** A case is only added while it has a
  standing point for the tenant, and only counted as support while it still has one.

## What's only tested

- All that the page draws, including the count, the chains, the map, the timeline and the memo. Page
  tests read them back and compare them with answers worked out by hand.
- Which cases a fact or the outcome filter keeps, their order in a pile, and which are suggested.
- That a point with several fallen supports shows a chain for each, and names its first overruling.
- The lists of later citations and doubts, and which way an open point leans.
- That a decision never changes the results for an earlier day. Generated histories check this, and
  also compare the sorting and the count with a plain model.
- That no standing ruling in the reports ever contradicts another that binds its court.
- Saving, the address, and the layout on a phone.

## The code

site/src/law/ has the rules, site/src/reports/ the cases, and site/src/views/ the views. The files
between them hold the wording, the map's geometry and the saved shortlists.

It uses Stet's look, icons, dialogs, toasts, tooltips and sortable list. These parts were left:

- tree_view, because the court tree heads the map's lanes, so it can't fold or scroll by itself.
- data_table, because a case is a card of rulings and chains, and not a row of columns.
- tabs, because the three piles are meant to be seen together.
- combobox, because each issue has six facts, which fit as buttons.
- zoomable, because the map fits a phone, and has to stay lined up with its slider.
