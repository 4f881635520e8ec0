# Reviews

## 2027-01-09, at 8df5daa: no bug found

### What was tried
- **The rules:** 1,800 random steps on the built server (saving, deleting, settling, approving with and without keeping readings, retiring, correcting a last day, removing and restarting). Verdicts, reviews, all-clears, counts and refusals all matched a separate model that lists every split.
- **Callers:** a visitor, an observer at someone else's remark and at the chief's calls, two chiefs who disable each other at once, and a demoted or disabled first chief after a restart. A kill in the middle of saving lost none of 867 acknowledged remarks.
- **The page, in Chromium:** codes such as `/`, `//` and `RA+` in links and searches, dates back to the year 0, a two-digit year, another time zone, bad addresses, a reload with a draft, and typing ahead on a slow or dead network. Also a review that changes as its page is turned, two people correcting one remark, and a code that's removed under the form for its last day.
- **Size:** 75,000 remarks and about 1,000 codes. The list of waiting proposals took 7 s, with 11 one-character codes among its 12. An approval that kept 38,419 readings took 3 s, and each other call that was timed took under 2 s.

### For the owner to decide
NOTES.md allows each of these, but each was seen and could hurt a user. The worst is first. In 1 and 2, the book and the log start as in the ticket's cases, with H2 retired on 2003-06-30.

1. **A true last day can be refused, and the refusal's advice can make things worse.** Save H2RA dated 2004-05-10 and H2OK dated 2026-05-10, which are both unexplained. Correcting H2's last day to 2005-03-31 is refused, though it would only explain H2RA, and the chief is told to propose bringing H2 back. Once that's approved, retiring H2 on 2005-03-31 is refused too, since the 2026 remark now relies on it. So H2's last day can't be before 2026-05-10, and that remark is called clear with a code that ended in 2005. Only deleting or correcting a remark gets round it. This bears on the open question in NOTES.md, whose way round fails here.
2. **A mistyped last day may not be correctable.** Save PH2XQ dated 2020-05-10, which is unexplained. Correct H2's last day to 2025-03-31, meaning 2005. That's accepted with no warning, and the remark now shows as P, H2, XQ. Both 2005-03-31 and the old 2003-06-30 are then refused, since it relies on H2.
3. **An observer can pass for the chief.** Ann changes her name to "Station chief", and settles her own remark. Its screen says "Settled by Station chief", with nothing to tell the two apart. Anyone with an email address can join and do this.
4. **The desk keeps an old date for as long as it's open.** On 2027-03-01, save a remark dated the day before. Thirty hours later, type another and save it without touching the date. It's saved as 2027-02-28, which only the date field showed beforehand.
5. **A review can leave out the reading that it warns of.** With NO, SIG, RA and NOSIG in the book, save NOSIGRA and propose SIGRA, "heavy shower". Now and After both show NO SIG RA and NOSIG RA, and After only adds "It has other readings too." NO SIGRA is never shown. After the approval, a search for "shower" doesn't find the remark either.
6. **A search for some days finds the whole month.** "Jan 2" found the remarks of 2027-01-09 and 2020-01-01, and "Jan 27" those of 2027-01-09.
