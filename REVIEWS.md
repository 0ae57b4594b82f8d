# Reviews

## 9 January 2027, of commit 73fd924

**No bug was found.**

### What was tried

All of it was on the built page, in Chromium.

- **The law.** 1,500 random mixes of issue, court, marks and filters, on the day of a decision, the
  day before, or the last day, were compared with a model written for this review. The piles and
  their order, the answers, the strongest case, the count against her, Suggest's choice and one
  citation each time all agreed.
- **Dates.** Typed key by key, typed during Replay, dragged, impossible (31 June, which gets a
  warning), in the years 1 and 9999, and in mangled links.
- **The shortlist.** Double clicks, dragging, one case on two issues' lists, two tabs, saved text
  that's cut short, and storage that's full or blocked, which gets a warning.
- **Copying.** A citation on the real clipboard, one that changes under Replay, the memo's download,
  and a real refusal by the browser to copy a citation or a memo.
- **Layout.** Phones from 320 pixels wide, one on its side, and short laptop windows.

### For the owner to decide

Each of these was seen, and could hurt her, but may be what you want. The worst is first.

1. **A case that rests only on overruled law is cited as if it were sound.** Open Novak on the first
   screen. Its report says "Nothing in it still stands", but its citation is just "Novak v Stroud
   Property [2005] FHT", so her submission would carry no warning. Twelve of the 41 cases are like
   this on the last day. Tenants won six of them, so she might cite those: Ibsen, Novak, Rook,
   Whitlock, Mbeki and Corrigan. README.md has this as an open question.
2. **The memo can leave out a higher court that's against her on the very point that she cites.**
   Choose eviction, Saltmarket and 1 January 2015, and press "Suggest cases" and "Write memo". The
   memo gives Haddad, a tribunal's case, as "Persuasive on arrears", with no warning. It never
   mentions Kestrel, where the Southern Court of Appeal had gone the other way on arrears and
   overruled the one ruling that Haddad cites. Kestrel neither binds her court nor is the strongest
   against her, so it's only among the persuasive cases on the page.
3. **The memo and "Cite as" differ on a case that was overruled on another issue.** Choose deposits,
   shortlist Pike and write the memo. It has "Pike v Corvane Lettings [1992] SCA" and no word of an
   overruling, while the report's citation adds "overruled on damp by Adeyemi v Longacre [2020]
   SCA". The ticket left the memo as it was, but also says that a lawyer never cites an overruled
   case without saying so.
4. **A citation follows the chosen date, and nothing beside it says so.** If the timeline is left on
   14 October 2018, Haddad's is "Haddad v Pryce [2007] SHT", with no mention of Tidewell. That's
   right for that day, and wrong in a submission that she's writing now.
5. **Saved text that can't be read empties every shortlist without a word.** This was seen by
   cutting the text short by hand, and nothing that she can do on the page was found to cause it.
6. **The case against her can go out of view.** On a phone, "Your shortlist has its three cases"
   covers the bar at the foot for some seconds. In a window of 1280 by 420, which is shorter than
   README.md says was tested, the count is below the edge beside a full shortlist with four marks.
