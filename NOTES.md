# Notes

## Rules that always hold
Who may do what:
- A visitor who hasn't signed in sees nothing of the station.
- An observer sees the whole log, the code book and every proposal, but nobody's email address. They save remarks and propose codes, always in their own name.
- Only its author or the chief corrects, deletes, settles or reopens a remark. Its last correction and its settlement each say who made them, and when. Settling isn't a correction.
- Only the chief approves or declines a proposal, or changes the code book. Only its author withdraws a proposal.
- When a chief is demoted or disabled, the invitations that they sent are withdrawn, unless they've been accepted.

Reading a remark:
- A remark is called clear only when exactly one split uses all its characters, and unexplained only when none does. An ambiguous one is shown with two different readings, each of which uses all its characters.
- Dates are in UTC, and no remark's date or code's last day is after today. A retired code reads every remark dated up to its last day, whenever it was typed in, and none dated after it.
- A settled remark always has at least two splits, and its chosen reading is one of them. It's never called clear.
- Correcting a remark's letters or date ends its settlement, and correcting them back doesn't restore it. A new note keeps it, and no change to the code book alters or ends it.
- A remark relies on each code that's in any of its splits, even if it's ambiguous or settled. An unexplained remark relies on every code whose letters it has, unless that code's last day was before the remark's date.

Proposals and reviews:
- Nobody changes what a proposal says, and a decision on one is final. A review or a list shows each with its own words and author, and never another's.
- A code only gets into the book by an approval, which adds just the letters and the meaning that were proposed and reviewed. It never replaces a code that's in use, or changes what a retired one means.
- A review lists every saved remark that would come to rely on the code, and says what would become of each. After the approval, every other remark is spelled out as before, and doesn't newly rely on the code.
- An approval is refused if anything that its review shows has changed since the chief looked, on any of its pages. That includes the readings and the warning of a clash with its date, but not how many remarks are unaffected. It's also refused if a listed remark has been settled or reopened, even if that was then undone.
- After an approval that keeps readings, every remark that was clear or settled is spelled out just as it was before. It settles only the clear remarks that it would have made ambiguous, and it's saved together with those settlements or not at all.
- A proposed code gets the all-clear only if it can't be mistaken for other codes in a remark of any date.

The code book:
- Once a saved remark has relied on a code, the code is locked: it's never reworded or removed, however the reliance began or ended. So nothing that anyone does, in any number of steps, gives those letters a different meaning.
- Rewording, retiring or removing a code never changes a saved remark's splits, or what their codes mean. Nor does correcting its last day, for a remark that had any.
- A last day is never before the date of a saved remark that relies on the code. Correcting one changes nothing else in the book, and makes no remark rely on the code unless the chief confirmed that.
- A code's history has one line for each change to it, in the name of the chief who made it, and no others. Nobody can rewrite it.

## Other rules
Remarks and the desk:
- Codes and remarks are made of A to Z, 0 to 9, `+`, `-` and `/`. Small letters become capitals, and spaces are dropped. A code has up to 8 characters, and a remark up to 60.
- The desk suggests today's date, or the last saved remark's if that was an earlier one. At midnight in UTC, a remark that was begun under today's date takes the new one, unless its date was typed.
- A remark that hasn't been saved stays on that device for its author, even after they sign out.
- A search finds a day as 2027-02-15, or by its month's English name, as in Feb 15.

Settling:
- Any of an ambiguous remark's readings can be chosen, with an optional reason of up to 200 characters. Choosing another later, or reopening the remark, leaves no record of the earlier choice.
- Settling or reopening is refused if the remark's letters, date or settlement have changed since the person looked, even if they've changed back. A correction that would end a settlement is refused if the form hadn't yet said so.
- At the desk, a reading is only chosen by picking it, and typed spaces choose nothing. The choice is dropped once it no longer fits the letters and the date that are typed. The desk then says so and quotes any reason, until that's dismissed or the remark is saved. An unfinished date drops nothing.
- On a remark's screen, a choice that hasn't been sent stays, with its reason, while the remark is being corrected. It's dropped once anyone corrects the letters or the date, and the reason is then quoted.
- Settled is a verdict of its own, and each remark counts under just one. Lists and searches go by the chosen reading alone, and not by the reason. The remark's screen adds who settled it, when and why, and one reading that wasn't chosen.

Proposals and reviews:
- Several meanings can be proposed for the same letters. Once one is approved, the others can't be.
- Waiting proposals are listed oldest first, 12 to a page. A remark's screen lists the oldest 12 that would change it, and counts the rest.
- A review puts each remark that it lists in one group: clear and would become ambiguous, unexplained and would become ambiguous, ambiguous and would gain a reading, settled and would gain one, explained, partly explained, or explained no further. The last group says that approving locks the meaning. Previews, the list of waiting proposals and a remark's screen go by the same groups.
- A remark with three or more readings is shown with two. Wherever a review or a preview shows two readings as they would be after the approval, at least one uses the proposed code. A settled remark's other is its chosen one.
- The chief only has to confirm an approval that would make a remark ambiguous. If any of those is clear now, they choose between keeping those readings and leaving them ambiguous. A kept one is settled in their name, with a reason such as "Kept when NOSIG was approved".
- A code that can clash with the codes in use gets the full warning, with no date. One that can only clash in a remark that's early enough for retired codes to read it gets a milder one, with the latest log date that could have a clash, and the shortest such remark for that date. A preview shows the same, and neither warning stops an approval.

The code book:
- A code that isn't locked can be reworded or removed, and any code's topic can be changed. If a remark once relied on a code and none does now, its count of remarks is 0, and its screen and the refusal say why it's locked.
- A retired code comes back by a new proposal with the same meaning, and then reads remarks of any date.
- In retiring a code or correcting its last day, the chief may give any day from that of the latest remark that relies on it now up to today. A refusal says why, and leaves the typed day in the form.
- Only a retired code's last day can be corrected, and its history then gives both days. Saving the day that it already has changes nothing. If its meaning or its last day has changed since the form was opened, even if it has changed back, the form has to be opened again.
- A later last day is refused if it would give a new split to a clear, settled or ambiguous remark, and the refusal gives the letters and the date of the earliest. If unexplained remarks would come to rely on the code, the chief has to confirm. They see how many would be explained, become ambiguous and stay unexplained, the latest with its date, and that the last day can't then go back past it. Canceling leaves the typed day in the form.
- Confirming is refused if those remarks, or how they would be spelled out, have changed since. That includes a new note, and a correction that has been undone, but not a code's topic. Saving again asks afresh.
