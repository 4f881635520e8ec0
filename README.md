# The Launch Log Shorthand

A weather balloon station's code book. Observers type in run-together remarks such as `GWBLNBST`, and it splits each into codes and spells it out, shows two readings if it's ambiguous, or marks the letters that nothing explains. Its author or the chief can settle an ambiguous remark by choosing the reading that was meant. Anyone can propose a code. Before the chief approves it, they see which saved remarks it would explain, which it would make ambiguous, and the shortest remark in which it could be mistaken for other codes. If that takes a retired code, they also see the latest log date on which it could happen. In approving, they can keep the readings of the clear remarks that it would make ambiguous. The chief can also retire a code, and later correct its last day, so long as no saved remark would be split differently.

    ADMIN_EMAIL=you@example.com ADMIN_PASSWORD=choose-a-password stet run --watch

Then open http://127.0.0.1:8081, and sign in as the chief with those. Others join as observers, with a code that's mailed to them, which `stet run` prints. The server also starts with no settings, but there's then no chief to approve anything. A chief can appoint, demote or disable other chiefs. `stet run --watch` and `stet test` need Node 22.15 or later.

NOTES.md has the rules, and what was decided where the brief is silent.

Once a saved remark has relied on a code, its meaning is locked for good. That goes for the remarks in data from a release that had no such lock too. But a reliance that had already ended there can't be known, so it locks nothing. Data from before remarks could be settled opens with none settled.

## What's proved
`stet prove` shows these for every code book and log, whenever the call returns. The proofs take the store's word for how its tables work, and the sign-in's for who is calling.

Reading a remark (share/):
- A remark is called clear just when exactly one split uses all its characters, and unexplained just when none does. An ambiguous one gets two different splits. The codes in those splits have the book's meanings.

Settling a remark (src/settlements.stet and src/state.stet):
- Settling a saved remark succeeds just when its author or a chief chooses one of its two or more splits, and its counts of corrections and settlements are those that they saw. It saves that split and their reason, in their name, and changes no other remark. That each change adds to those counts is only tested.
- A remark's screen is sent a settled remark as settled, with the chosen split and a different one, and no other remark as settled. So is any row that's made for a list.

Reviewing a proposal (src/reviews.stet). These go from the saved book and log to what the query returns, and stop before the page:
- A proposal that can be approved gets a review, whose pages have every saved remark whose splits would change. They have none twice, and none that isn't in the log.
- Each remark there has the right verdict before and after, and the right readings where it's clear or ambiguous. A settled one has its chosen reading, and afterwards another that uses the proposed code. That those two differ is checked on every call.
- The counts are of all the review's remarks, on each page and in the list of waiting proposals. That list's pages have every proposal that's waiting, and none that has ended.
- A preview's pages and counts are right in the same ways.
- A review has the letters, the meaning, the topic, the reason and the author of the proposal that was asked for. Each row of a list has its own proposal's, be it the waiting ones, the earlier ones or those on a remark's screen.

Changing the book (src/approval_proofs.stet and src/revision_proofs.stet). These are about today's mutations, so a new one needs its own:
- An approval has the effect that the chief was sent, whatever happened in between. Each remark in the review goes from one verdict to the other as listed, and every other remark keeps its splits. If it keeps readings, those that were listed as going from clear to ambiguous are settled instead, in the chief's name, as the split that each had. No remark changes in any other way. This assumes no collision in SHA-256. That the readings, the gaps and the warning of a clash are still those that were shown is only tested, as is the reason that a kept remark is given.
- After an approval that keeps readings, every remark that was clear or settled is clear or settled, with the same codes and the same meanings.
- An approval puts in the book the letters and the meaning that its review was sent with, and changes no other code. This rests on the rule below that a proposal's words never change.
- An approval of a review that's up to date isn't refused.
- Rewording, retiring or removing a code, or correcting its last day, changes no saved remark's splits, or what their codes mean.
- A last day is only corrected for a retired code (src/revisions.stet). That stays retired, with the day that was sent and with its meaning and its topic, and no other code changes. Saving the day that it already has changes nothing.

The store's rules (src/state.stet) are proved for every mutation, and are also checked on every write. They're about changes, so they don't look at rows that were saved before a rule was added.
- Once a saved remark has relied on a code, that code keeps its meaning and stays in the book, through any number of changes by anyone (src/lock_proofs.stet). One part of this is proved but not checked on each write: that a change which ends a reliance notes the code.
- A code's last day is never put before the day of a remark that relies on it now, or corrected to one that gives a saved remark a new split. A remark relies on a code just when the code is in one of its splits, or when it has no split and contains a code that was in use on its day.
- Only a chief changes the code book, or approves or declines a proposal. A code only gets in by an approval, with the letters and the meaning that were proposed.
- An approval puts its code in the book. It never replaces a code that's in use, or changes what a retired one means.
- A proposal's words never change, its outcome is final, and only its author withdraws it.
- Nobody saves a remark or a proposal in another's name, and only a chief sets someone else's name.
- Only its author or a chief changes, settles or reopens a remark. A corrected one says who last corrected it and when, and no other names a corrector. A settlement says who made it and when.
- A settled remark always has at least two splits, and its chosen reading is one of them (src/settlement_proofs.stet). A write only checks that of the remarks that it changes.
- Correcting a remark's letters or date ends its settlement. No change to the code book alters or ends one.
- No remark's date or code's last day is after today.
- A code's history gets one line for each change to it, with who made it and when, and no others. It's never rewritten. How its screen words those lines is only tested.

## What's only tested
- All that the page draws, including the totals that it adds up, and that Approve sends back the review that it showed.
- The rest of what the queries return: the log and its searches, which proposals are listed as ended, the rest of a remark's screen, the desk's counts and the code book's screens.
- Tidying what's typed, that a mutation saves what was typed, and that any allowed change other than an approval or settling a saved remark is accepted. That includes rewording or removing a code that no remark has ever relied on, and correcting a last day where that harms no remark. Both are compared with slow models on generated runs.
- Which remarks are settled after a run of changes by several people, and that the picker leads to every reading. Both are compared with slow models. That a choice, a reopening, an approval or a last day's correction from an older view is refused is tested by examples.
- Why a proposal can't be approved, and who ended it and when, as they're sent with its review or in a list.
- Which remarks a code would partly explain. It's only proved that those are unexplained before and after.
- The nearest reading of an unexplained remark, whether there's a third reading, the code book's counts and the warning of a clash, with its date and the all-clear. Each is compared with a slow model on generated books.
- That a form doesn't lose what's typed in it without a word.
- Accounts and invitations, that a visitor sees nothing, and that only a chief sees email addresses. Everything else is for all who have signed in, so no table is private.
- Crashes, restarts, lost replies, and ten races between two people, which `--thorough` runs about 2,100 times in all.

No reading is stored but a chosen one, so most screens go through the whole log. With 20,000 remarks and 400 codes (test/large_log.py), they take under 100 ms. The list of proposals goes through the log once for each of the 12 on a page, which took 0.6 s. An approval that kept 3,000 readings took under 100 ms, and one that kept 20,000 of the longest remarks took 2 s. Correcting a last day across that many of them took 0.7 s. test/floods.py checks that no reply grows with the number of proposals, and that the longest remarks cost no query more than a few passes through the log.

## Finding your way
- share/ reads a remark, for both the server and the page. Start at splits.stet.
- src/ is the server. state.stet has the data and its rules, effect.stet and impact.stet try a new code, and reliance.stet says which codes a remark relies on. impact_spec.stet and the files named `_proofs` never run.
- site/src/ is the page, and src/screens/ has its tests.

The page uses Stet's look, data table, dialogs, toasts, menus and icons. It leaves three parts that might have fitted: extra/diff_view compares lines or prose, and not two ways to cut the same letters; tabs would hide a proposal's harm behind its benefit; and a combobox's list would cover the reading as it's typed.

## Putting it online
Stet's pages are experimental, and `stet doc KNOWN.pages` lists their known bugs.

For a hosting service, run `stet release --verify --target x86_64-linux-gnu` and then `stet deploy docker`, which adds a Dockerfile and out/backup. Ship everything in out/, and give it these settings. `stet doc DEPLOY BACKUPS` has the rest.
- HOST=0.0.0.0 serves other machines, and PORT is 8080 by default. HOSTS lists the names that people call it by, separated by commas, such as notes.example.com or a router's nas.lan or nas.fritz.box. The server refuses any other, apart from an address or a local name such as localhost.
- STET_BEHIND_PROXY=https says that a proxy in front of it handles TLS. With no proxy, as on a local network, set it to `none`. Passwords and cookies then travel unencrypted.
- DATA is the folder that it saves in, which has to be on a disk that lasts. After the first start, set DATA_THERE=1, so that it won't start empty if that disk is missing. Back it up with `out/backup --from FOLDER --to NEW_FOLDER`, and never with cp.
- ADMIN_EMAIL and ADMIN_PASSWORD add the first chief. Use an address that's yours, since its mail can reset the password. If no chief can sign in, a new address adds another.
- SMTP is the mail relay's HOST:PORT, and SMTP_LOGIN is user:password@HOST if it needs a login. MAIL_FROM is the sender's address, and SITE_URL is where a mail's links lead.
