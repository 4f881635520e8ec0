# Notes

## Rules that always hold
Who may do what:
- A visitor who hasn't signed in sees nothing of the station.
- An observer sees the whole log, the code book and every proposal, but nobody's email address. They save remarks and propose codes, always in their own name.
- Only its author or the chief corrects or deletes a remark. A corrected remark says who last corrected it, and when.
- Only its author or the chief makes, changes or ends a remark's settlement, in their own name. Settling isn't a correction, and names no corrector.
- Only the chief approves or declines a proposal, and only the chief changes the code book.
- Only its author withdraws a proposal.
- When a chief is demoted or disabled, the invitations that they sent are withdrawn, unless they've been accepted.

Reading:
- A remark is called clear only when exactly one split uses all its characters.
- An ambiguous remark is shown with two different readings, each of which uses all its characters.
- A settled remark always has at least two splits, and its chosen reading is one of them. It's never called clear.
- Correcting a remark's letters or date ends its settlement, and correcting them back doesn't restore it. No change to the code book alters or ends one.
- A remark is called unexplained only when no split uses all its characters.
- Retirement goes by the log date, in UTC, since old log books get typed in late. A retired code reads every remark dated up to its last day, and none dated after it.
- A remark relies on each code that's in any of its splits, even if it's ambiguous or settled. An unexplained remark relies on every code whose letters it has, unless that code's last day was before the remark's date.

The code book:
- A code only gets into the book by a proposal that the chief approves, with the meaning that was proposed.
- A review or a list shows each proposal with its own words and author, and never another's.
- Every approval puts in the book just the letters and the meaning that its review showed. It never replaces a code that's in use, or changes what a retired one means.
- Before approving, the chief sees which saved remarks the code would explain and which it would make ambiguous. If anything that the review shows has changed since they looked, on any of its pages, the approval is refused. That includes the readings and the warning of a clash with its date, but not how many remarks are unaffected. It's also refused if a remark in the review has been settled or reopened, even if that was then undone.
- A review lists every remark that would come to rely on the code. After an approval, every remark that its review didn't list is spelled out as before, and hasn't come to rely on the code.
- After an approval that keeps readings, every remark that was clear or settled is spelled out just as it was before. It settles only the clear remarks that it would have made ambiguous, and it's saved together with those settlements or not at all.
- A proposed code gets the all-clear only if it can't be mistaken for other codes in a remark of any date.
- Once a saved remark has relied on a code, that code is never reworded or removed, however the reliance began or ended. So nothing that anyone does, in any number of steps, gives those letters a different meaning.
- Only the chief corrects a last day, and each correction is in the code's history, in their name.
- Correcting a last day leaves the code retired, with its meaning and its topic, and changes no other code.
- Retiring a code, or correcting its last day, never cuts it off from a saved remark that relies on it.
- Rewording, retiring or removing a code never changes a saved remark's splits, or what their codes mean. Nor does correcting its last day, for a remark that had any.
- No remark comes to rely on a code by a corrected last day unless the chief confirmed that.
- Nobody changes what a proposal says, and a decision on one is final.
- A code's history has one line for each change to it, and no others. Nobody can rewrite it.

## Other rules
- Anyone with an email address may join, as an observer. The chief can disable an account.
- There's no quota on the remarks or proposals that one person saves.
- Two people may have the same name. A name gives no rights, even if it's "Station chief".
- Dates are in UTC, as launch logs are. No remark is dated after today.
- The desk suggests today's date, or the last saved remark's if that was an earlier one. A remark that hasn't been saved stays on that device for its author, even after they sign out.
- A search finds a day as 2027-02-15, or by its month's English name, as in Feb 15.
- Codes and remarks are made of A to Z, 0 to 9, `+`, `-` and `/`. Small letters become capitals, and spaces are dropped. A code has up to 8 characters, and a remark up to 60.
- Any of an ambiguous remark's readings can be chosen, with an optional reason of up to 200 characters. Its author or the chief may later choose another, or reopen it. Either is refused if its letters, date or settlement have changed since they looked, even if they've changed back.
- At the desk, a reading is only chosen by picking it, and typed spaces choose nothing. The choice is dropped once it no longer fits the letters and the date that are typed. The desk then says so and quotes any reason, until that's dismissed or the remark is saved. An unfinished date drops nothing.
- On a remark's screen, a choice that hasn't been sent stays, with its reason, while the remark is being corrected. It's dropped once anyone corrects the letters or the date, and the reason is then quoted.
- Settled is a verdict of its own, and each remark counts under just one. Lists and searches go by the chosen reading alone, and not by the reason. The remark's screen adds who settled it, when and why, and one reading that wasn't chosen.
- A remark keeps only its present settlement, so a reopened one doesn't say who reopened it.
- A remark in a review has been given another reading when someone chooses another for it. One that only gains a split, by the approval of a different code, puts the review out of date if that changes the readings that the review has of it.
- Correcting only the note keeps a settlement. A correction that would end one is refused if the form hadn't yet said so.
- A settled remark that would gain a reading stays settled. Previews, reviews and the list of waiting proposals count those apart, and a review shows each with its chosen reading and one that uses the proposed code.
- Unexplained remarks that would come to rely on a proposed code, but be explained no further, have a group of their own, which says that approving locks the meaning. They aren't counted as unaffected or as partly explained, and need no confirmation. Previews, the list of waiting proposals and a remark's screen have them too.
- The chief has to confirm an approval that would make any remark ambiguous. If any of those is clear now, they choose between keeping those readings and leaving them ambiguous. A kept one is settled in their name, with a reason such as "Kept when NOSIG was approved".
- A code that no remark has ever relied on can be reworded or removed. If one once did and none does now, the code's screen and the refusal say so.
- A code's count of remarks goes by the log as it is now. Its last day is today, or any earlier day back to the latest remark that relies on it now.
- The chief can correct a retired code's last day, to an earlier or a later one up to today. Its history gives both days. Saving the day that it already has changes nothing.
- That correction is refused if the code isn't retired, or if its meaning or last day has changed since the form was opened, even if it has changed back. The form then has to be opened again. A refusal says why, and leaves the typed day in the form.
- A later last day may reach unexplained remarks, even if that gives them splits. If any would come to rely on the code, the chief has to confirm first. They see how many would be explained, become ambiguous and stay unexplained, the latest with its date, and that the last day can't then go back past it. Cancelling leaves the typed day in the form.
- Confirming is refused if those remarks, or how they would be spelled out, have changed since. That includes a new note, and a correction that has been undone, but not a code's topic. Saving again asks afresh.
- A last day that would give a new split to a clear, settled or ambiguous remark is refused, even with a confirmation. The refusal gives the letters and the date of the earliest such remark.
- A retired code comes back by a new proposal with the same meaning, and then reads remarks of any date.
- A code's topic isn't part of its meaning, so the chief can always change it.
- Several meanings can be proposed for the same letters. Once one is approved, the others can't be.
- Waiting proposals are listed oldest first, 12 to a page. A remark's screen lists the oldest 12 that would change it, and counts the rest.
- A chief adds a code by proposing it and then approving it, and so sees its effect too.
- A code that can clash with the codes in use gets the full warning, with no date. One that can only clash in a remark that's early enough for retired codes to read it gets a milder one, with the latest log date that could have a clash, and the shortest such remark for that date. A preview shows the same, and neither warning stops an approval.
- An ambiguous remark with three or more readings is shown with two. Wherever a review or a preview shows one as ambiguous afterwards, or in its warning of a clash, at least one of the two uses the proposed code.
