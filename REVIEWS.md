# Reviews

## 9 January 2027, of commit 73fd924

**No bug was found.**

### What was tried

All of it was on the built page, in Chromium.

- **The law.** 1,500 random mixes of issue, court, marks and filters, on the day of a decision, the
  day before, or the last day, were compared with a model written for this review. The piles and
  their order, the answers, the strongest case, the count against her, Suggest's choice and one
  citation each time all agreed.
- **Dates.** Typed key by key, typed during Replay, dragged, impossible (31 June, which gets a
  warning), in the years 1 and 9999, and in mangled links.
- **The shortlist.** Double clicks, dragging, one case on two issues' lists, two tabs, saved text
  that's cut short, and storage that's full or blocked, which gets a warning.
- **Copying.** A citation on the real clipboard, one that changes under Replay, the memo's download,
  and a real refusal by the browser to copy a citation or a memo.
- **Layout.** Phones from 320 pixels wide, one on its side, and short laptop windows.

### For the owner to decide

Each of these was seen, and could hurt her, but may be what you want. The worst is first.

1. **A case that rests only on overruled law is cited as if it were sound.** Open Novak on the first
   screen. Its report says "Nothing in it still stands", but its citation is just "Novak v Stroud
   Property [2005] FHT", so her submission would carry no warning. Twelve of the 41 cases are like
   this on the last day. Tenants won six of them, so she might cite those: Ibsen, Novak, Rook,
   Whitlock, Mbeki and Corrigan. README.md has this as an open question.
2. **The memo can leave out a higher court that's against her on the very point that she cites.**
   Choose eviction, Saltmarket and 1 January 2015, and press "Suggest cases" and "Write memo". The
   memo gives Haddad, a tribunal's case, as "Persuasive on arrears", with no warning. It never
   mentions Kestrel, where the Southern Court of Appeal had gone the other way on arrears and
   overruled the one ruling that Haddad cites. Kestrel neither binds her court nor is the strongest
   against her, so it's only among the persuasive cases on the page.
3. **The memo and "Cite as" differ on a case that was overruled on another issue.** Choose deposits,
   shortlist Pike and write the memo. It has "Pike v Corvane Lettings [1992] SCA" and no word of an
   overruling, while the report's citation adds "overruled on damp by Adeyemi v Longacre [2020]
   SCA". The ticket left the memo as it was, but also says that a lawyer never cites an overruled
   case without saying so.
4. **A citation follows the chosen date, and nothing beside it says so.** If the timeline is left on
   14 October 2018, Haddad's is "Haddad v Pryce [2007] SHT", with no mention of Tidewell. That's
   right for that day, and wrong in a submission that she's writing now.
5. **Saved text that can't be read empties every shortlist without a word.** This was seen by
   cutting the text short by hand, and nothing that she can do on the page was found to cause it.
6. **The case against her can go out of view.** On a phone, "Your shortlist has its three cases"
   covers the bar at the foot for some seconds. In a window of 1280 by 420, which is shorter than
   README.md says was tested, the count is below the edge beside a full shortlist with four marks.

## 9 January 2027, a second review, of commit ea81ac9

**One bug was found, in printing the memo.**

### The bug

**A printed memo is cut off, and loses the cases against her.**

- **Input.** On the first screen (repairs, Saltmarket, 31 December 2026), with an empty shortlist,
  mark all four points. Press "Suggest cases" and "Write memo", and print from the browser. This was
  seen with Chromium's printing to PDF, on Letter paper, with its default settings.
- **The right answer.** The whole memo is on paper. README.md says that the strongest case against
  her "goes into your memo", and a supervisor who's handed this one would never see that case's
  ruling, or the warnings on hers.
- **What it did.** The first sheet stops partway down, through the middle of Marsh's line "Don’t
  cite it on spending, where it has fallen." Three blank sheets follow. Marsh's overruling, Harlow's
  entry with its doubt and overruling, and all of "AGAINST THE TENANT", with the count, are on no
  sheet. The only signs are the cut line and a printed scroll bar.
- **It needs no marks.** Without them, Letter paper stops through the line "Strongest: Greyfriars",
  so neither case against her can be read. A4 has Greyfriars, drops Castellan, and adds five blank
  sheets.

The page has no Print button, and the memo on the screen is whole.

### What was tried

All of it was on the built page, in Chromium, and is what the first review doesn't list.

- **Reports and the map.** For each issue, on the day of every decision, the day before and the last
  day, the map's cases and threads were compared with a model written for this review. So were the
  struck rulings, flags, chains, grounds and later history in the report of each case on the map.
  All 252 maps and 1,942 reports agreed. The timeline's news of each fall was read by hand.
- **Printing** the page, in light and dark, the memo and three reports. The reports were whole,
  though each had three blank sheets after it.
- **Leaving and coming back.** Back and Forward, coming back after another tab changed the list, a
  reload after a long drag of the timeline, and a restart of the browser.
- **The keyboard and touch.** Following links in a report, the slider, reordering the shortlist,
  and dropping a case that another tab had just removed. Every case on the map was tapped, at 320,
  360 and 390 pixels wide.
- **Her settings.** Six time zones and languages, dark mode, forced colors, large text, and windows
  the size of a laptop's at 200% and 400% zoom.

### For the owner to decide

The first review's six still stand. These are smaller, and each was seen.

1. **Replay goes on behind an open memo, and rewrites it.** Shortlist some cases, press "Replay" and
   then "Write memo". Every two seconds or so it becomes the memo for another day, so she may copy
   one that she hasn't read. Its heading does give the date.
2. **Ticking a fact on one issue forgets her facts on another.** Tick "Kept a pet" on deposits,
   switch to eviction, tick "Rent owed", and switch back. "Kept a pet" is no longer ticked, though
   each issue keeps its own marks and shortlist.
3. **The browser's Back leaves the page while a report is open.** On a phone the report fills the
   screen, so she may expect Back to close it. Forward brings her question back, without the report.
