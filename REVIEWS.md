# Reviews

## 2027-01-09, at 8df5daa: no bug found

### What was tried
- **The rules:** 1,800 random steps on the built server (saving, deleting, settling, approving with and without keeping readings, retiring, correcting a last day, removing and restarting). Verdicts, reviews, all-clears, counts and refusals all matched a separate model that lists every split.
- **Callers:** a visitor, an observer at someone else's remark and at the chief's calls, two chiefs who disable each other at once, and a demoted or disabled first chief after a restart. A kill in the middle of saving lost none of 867 acknowledged remarks.
- **The page, in Chromium:** codes such as `/`, `//` and `RA+` in links and searches, dates back to the year 0, a two-digit year, another time zone, bad addresses, a reload with a draft, and typing ahead on a slow or dead network. Also a review that changes as its page is turned, two people correcting one remark, and a code that's removed under the form for its last day.
- **Size:** 75,000 remarks and about 1,000 codes. The list of waiting proposals took 7 s, with 11 one-character codes among its 12. An approval that kept 38,419 readings took 3 s, and each other call that was timed took under 2 s.

### For the owner to decide
NOTES.md allows each of these, but each was seen and could hurt a user. The worst is first. In 1 and 2, the book and the log start as in the ticket's cases, with H2 retired on 2003-06-30.

1. **A true last day can be refused, and the refusal's advice can make things worse.** Save H2RA dated 2004-05-10 and H2OK dated 2026-05-10, which are both unexplained. Correcting H2's last day to 2005-03-31 is refused, though it would only explain H2RA, and the chief is told to propose bringing H2 back. Once that's approved, retiring H2 on 2005-03-31 is refused too, since the 2026 remark now relies on it. So H2's last day can't be before 2026-05-10, and that remark is called clear with a code that ended in 2005. Only deleting or correcting a remark gets round it. This bears on the open question in NOTES.md, whose way round fails here.
2. **A mistyped last day may not be correctable.** Save PH2XQ dated 2020-05-10, which is unexplained. Correct H2's last day to 2025-03-31, meaning 2005. That's accepted with no warning, and the remark now shows as P, H2, XQ. Both 2005-03-31 and the old 2003-06-30 are then refused, since it relies on H2.
3. **An observer can pass for the chief.** Ann changes her name to "Station chief", and settles her own remark. Its screen says "Settled by Station chief", with nothing to tell the two apart. Anyone with an email address can join and do this.
4. **The desk keeps an old date for as long as it's open.** On 2027-03-01, save a remark dated the day before. Thirty hours later, type another and save it without touching the date. It's saved as 2027-02-28, which only the date field showed beforehand.
5. **A review can leave out the reading that it warns of.** With NO, SIG, RA and NOSIG in the book, save NOSIGRA and propose SIGRA, "heavy shower". Now and After both show NO SIG RA and NOSIG RA, and After only adds "It has other readings too." NO SIGRA is never shown. After the approval, a search for "shower" doesn't find the remark either.
6. **A search for some days finds the whole month.** "Jan 2" found the remarks of 2027-01-09 and 2020-01-01, and "Jan 27" those of 2027-01-09.

## 2027-01-09, at 239d5fb: three bugs, none of which loses saved data

### What was tried
This looked where the review above didn't.
- **Saved data:** upgrading from the builds at 3c441f7 and dea82a7, whose logs and histories read as before, and going back, which is refused. Each of the store's files was cut short, damaged and deleted in turn, and the server either had every remark or wouldn't start. A save that was repeated after a kill was saved once.
- **Accounts:** an invitee who joins instead, inviting a member, ADMIN_EMAIL set to an observer's address, odd names, Back after signing out, and one person signing in over another's unsaved remark.
- **Forms, key by key in Chromium:** changing a date after choosing a reading, drafts across reloads, tabs and days, double clicks, a remark that arrives under an open confirmation, and leaving each form half done.
- **Queries and load:** odd pages, filters and searches. With 20,000 remarks, about 400 codes and six other tabs following changes, no save at the desk took over 0.3 s.

### Bugs
The book has NO "no", ICE "icing", SIG, NOSIG, OK and H2, which was retired on 2003-06-30.

1. **A review says that no remark would be affected, and approving it changes what one says.**
   - Input: save NOICEX, which is unexplained and spelled out as "no · icing · [X?]". Propose NOICE, "noisy telemetry", and approve it.
   - Right answer: the review lists the remark, or the remark is spelled out as before. SPEC.md only asks for the remarks that are explained or made ambiguous, but the review also tells the chief that the rest aren't affected, and that has to be true.
   - What it did: the list said "Changes no remark", and the review counted it under "Would not affect" and said "No saved remark would be affected." It warned only of a clash in a remark like NOICE. Approve asked nothing. The remark then read "noisy telemetry · [X?]", a search for "icing" no longer found it, and NOICE's screen listed it as relying on the code.
2. **Retyping the date at the desk throws away a chosen reading that still fits, and its reason.**
   - Input: in Chromium, type NOSIGH2 with the date 04/02/1998, choose NOSIG H2 and type a reason. Go to the date's day, type `0` and `3`, and save.
   - Right answer: it's saved as settled, with the reason. NOTES.md drops a choice "once it no longer fits the letters and the date that are typed", and this one fits both dates.
   - What it did: the choice and the reason went, with no message, and it was saved as ambiguous on 1998-04-03. Typing the month as `05` or the year as `1999` did the same. Typing the day as `15` kept them, as did `03` for a remark with no retired code.
3. **Pressing Correct throws away a reason that hasn't been sent.**
   - Input: on the screen of the ambiguous NOSIGOK, choose NOSIG OK and type a reason. Before settling it, press Correct, and then either cancel or save a new note.
   - Right answer: the reason is kept or quoted, as it is when someone else corrects the remark. README.md says that a form doesn't lose what's typed in it without a word.
   - What it did: the choice and the reason went, with no question or message. Neither picking the same reading nor a reload brought the reason back.

### For the owner to decide
Each was seen, and could hurt a user.

1. **An approval can lock a meaning at once, when its review lists no remark.** With RA and DRY in the book, save RADRYX, and approve AD as "advektion". Mending that to "advection" is refused for good, since the unexplained remark has the letters AD. NOTES.md allows it, but the chief isn't told beforehand.
2. **A remark that's begun before midnight in UTC is saved with the next day's date.** Type one at 23:55 on 2027-03-01, with that date showing, and save it at 00:01. It's dated 2027-03-02. A test asks for this, but NOTES.md doesn't mention it.
3. **An invitation from the first release outlives its sender.** On the build at 3c441f7, a second chief invites another address as a chief. Upgrade, and disable the sender. The link still works, and makes a chief, though NOTES.md says that such invitations are withdrawn. This only matters for the week that a link lasts, after an upgrade from before a49a179.
