# The Launch Log Shorthand

A weather balloon station's code book. Observers type in run-together remarks such as `GWBLNBST`, and it splits each into codes and spells it out, shows two readings if it's ambiguous, or marks the letters that nothing explains. Its author or the chief can settle an ambiguous remark by choosing the reading that was meant. Anyone can propose a code. Before the chief approves it, they see which saved remarks it would explain, which it would make ambiguous, which would only come to rely on it, and the shortest remark in which it could be mistaken for other codes. If that takes a retired code, they also see the latest log date on which it could happen. In approving, they can keep the readings of the clear remarks that it would make ambiguous. The chief can also retire a code, and later correct its last day, so long as that changes the splits of no remark that has any. A later day can reach unexplained remarks, once they confirm that.

    ADMIN_EMAIL=you@example.com ADMIN_PASSWORD=choose-a-password stet run --watch

Then open http://127.0.0.1:8081, and sign in as the chief with those. Others join as observers, with a code that's mailed to them, which `stet run` prints. The server also starts with no settings, but there's then no chief to approve anything. A chief can appoint, demote or disable other chiefs. `stet run --watch` and `stet test` need Node 22.15 or later.

NOTES.md has the rules, and what was decided where the brief is silent.

Once a saved remark has relied on a code, its meaning is locked for good. That goes for the remarks in data from a release that had no such lock too. But a reliance that had already ended there can't be known, so it locks nothing. Data from before remarks could be settled opens with none settled.

## What's proved
`stet prove` shows these for every code book and log, whenever the call returns. A *split* is a way to cut a whole remark into codes that were in use on its date.

The proofs stop before the page, so what's drawn is only tested. They trust the store's tables, and the sign-in to say who is calling. "In someone's name" means by their account: two people can have the same name, and anyone can change their own.

Reading a remark (share/):
- A remark is called clear just when it has exactly one split, and unexplained just when it has none. An ambiguous one gets two different splits. Their codes have the book's meanings.

Settling a remark (src/settlements.stet and src/logbook.stet):
- Its author or a chief can settle a saved remark as any of its two or more splits, unless its letters, date or settlement have changed since they looked. Every other attempt is refused. That each such change is noticed is only tested.
- Settling saves that split and the reason, in their name, and changes no other remark.
- The server says that a remark is settled just when it is, and gives the chosen split and a different one. That's for its own screen and for its row in a list. Which rows a list of remarks has is only tested.

Reviewing a proposal (src/reviews.stet):
- A proposal that can be approved gets a review, whose pages have every saved remark whose splits would change, or that would come to rely on the code. They have none twice, and none that isn't in the log.
- Each remark there has the right verdict before and after. A clear one has its split, and an ambiguous one has two of its splits.
- If a remark there would be ambiguous, one of its two readings uses the proposed code, and so does one in the warning of a clash. A settled remark has its chosen reading, and afterwards another that uses the code. That such a reading is found, and differs from the other, is checked on every call.
- A review's counts cover all its pages, as do those in the list of waiting proposals. That list has every proposal that's waiting, and none that has ended.
- The preview of a code that's being proposed is right in the same ways.
- A review or a list has each proposal's own words and author, and never another's.

Changing the book (src/approval_proofs.stet, src/revision_proofs.stet and src/revisions.stet). A new way to change it would need its own proofs:
- An approval does what its review said, whatever happened in between. Each listed remark goes from one verdict to the other, and every other remark keeps its splits and relies on just the codes that it did. This assumes no collision in SHA-256. That those others are still shown with the same readings and gaps is only tested. That the review's readings, gaps and warning of a clash are still up to date is only tested.
- If the chief keeps readings, each clear remark that would have become ambiguous is settled as it read before, in their name. The reason that it's given is only tested. An approval changes no remark in any other way.
- After an approval that keeps readings, every remark that was clear or settled is still one or the other, with the same codes and meanings.
- An approval puts in the book the letters and the meaning in its review, and changes no other code.
- An approval is accepted if nothing at the station has changed since its review. That unrelated changes don't stop it is only tested.
- Rewording, retiring or removing a code changes no saved remark's splits, or what their codes mean. Nor does correcting its last day, for a remark that had any.
- No remark comes to rely on a code by a corrected last day, unless the call confirms that. The confirmation has the code, the day, the three counts and the latest such remark, all right for the log as it is when the day is saved (src/reach.stet). That it's also refused if the remarks have changed in a way that leaves those the same is only tested.
- Only a retired code's last day can be corrected. The code gets the day that was sent, and stays retired with its meaning and its topic. No other code changes. Saving the day that it already has changes nothing.

Every change to the saved data (src/state.stet). These say nothing of what was saved before a rule was added. A remark *relies on* each code in any of its splits. If it has no split, it relies on each code whose letters it contains and that was in use on its date.
- Once a saved remark has relied on a code, that code keeps its meaning and stays in the book, through any number of changes by anyone (src/lock_proofs.stet).
- A code's last day is never put before the date of a remark that relies on it now, or corrected to one that gives a new split to a remark that had any.
- Only a chief changes the code book, or approves or declines a proposal. A code only gets in by an approval, with the letters and the meaning that were proposed.
- An approval puts its code in the book. It never replaces a code that's in use, or changes what a retired one means.
- A proposal's words never change, its outcome is final, and only its author withdraws it.
- Nobody saves a remark or a proposal in another's name, and only a chief sets someone else's name.
- Only its author or a chief corrects, deletes, settles or reopens a remark. Its last correction and its settlement each record who really made them, and when.
- A settled remark always has at least two splits, and its chosen reading is one of them (src/settlement_proofs.stet).
- Correcting a remark's letters or date ends its settlement. No change to the code book alters or ends one.
- No remark's date or code's last day is after today.
- A code's history gets one line for each change to it, with who made it and when, and no others. It's never rewritten. How its screen words those lines is only tested.

The server also checks that last list on every write, apart from two things that would take the whole log: that a code stays locked once the last remark stops relying on it, and that the settlements which a write doesn't touch still fit.

## What's only tested
- All that the page draws, including the totals that it adds up, and that Approve and Confirm send back what they showed.
- The rest of what the queries return: the log and its searches, which proposals are listed as ended, the rest of a remark's screen, the desk's counts and the code book's screens.
- Tidying what's typed, that a mutation saves what was typed, and that an allowed change is accepted, apart from the settling and the approval above. That includes rewording or removing a code that no remark has ever relied on, and correcting a last day where that harms no remark and any question is confirmed. Both are compared with slow models on generated runs.
- Which remarks are settled after a run of changes by several people, and that the picker leads to every reading. Both are compared with slow models. That a choice, a reopening, an approval or a last day's correction from an older view is refused is tested by examples.
- Why a proposal can't be approved, and who ended it and when, as they're sent with its review or in a list.
- Which remarks a code would partly explain, and which would only rely on it. That's compared with a slow model. It's only proved that both kinds are unexplained before and after, and come to rely on it.
- The nearest reading of an unexplained remark, whether there's a third reading, the code book's counts and the warning of a clash, with its date and the all-clear. Each is compared with a slow model on generated books.
- That a form doesn't lose what's typed in it without a word. For an unsent choice and its reason, that's tried with every pair from a list of edits at the desk, and of interruptions on a remark's screen.
- Accounts and invitations, that a visitor sees nothing, and that only a chief sees email addresses. Everything else is for all who have signed in, so no table is private.
- Crashes, restarts, lost replies, and eleven races between two people, which `--thorough` runs about 200 times each.

No reading is stored but a chosen one, so most screens go through the whole log. With 20,000 remarks and 400 codes (test/large_log.py), they take under 100 ms. The list of proposals goes through the log once for each of the 12 on a page, which took 0.6 s. An approval that kept 3,000 readings took under 100 ms, and one that kept 20,000 of the longest remarks took 2 s. Asking about a last day that reaches that many of them took 0.5 s, and confirming it took 1 s. test/floods.py checks that no reply grows with the number of proposals, and that the longest remarks cost no query more than a few passes through the log.

## Finding your way
- share/ reads a remark, for both the server and the page. Start at splits.stet.
- src/ is the server. state.stet has the data and its rules, effect.stet and impact.stet try a new code, reach.stet tries a later last day, and reliance.stet says which codes a remark relies on. impact_spec.stet and the files named `_proofs` never run.
- site/src/ is the page, and src/screens/ has its tests.

The page uses Stet's look, data table, dialogs, toasts, menus and icons. It leaves three parts that might have fitted: extra/diff_view compares lines or prose, and not two ways to cut the same letters; tabs would hide a proposal's harm behind its benefit; and a combobox's list would cover the reading as it's typed.

## Putting it online
Stet's pages are experimental, and `stet doc KNOWN.pages` lists their known bugs.

For a hosting service, run `stet release --verify --target x86_64-linux-gnu` and then `stet deploy docker`, which adds a Dockerfile and out/backup. Ship everything in out/, and give it these settings. `stet doc DEPLOY BACKUPS` has the rest.
- HOST=0.0.0.0 serves other machines, and PORT is 8080 by default. HOSTS lists the names that people call it by, separated by commas, such as notes.example.com or a router's nas.lan or nas.fritz.box. The server refuses any other, apart from an address or a local name such as localhost.
- STET_BEHIND_PROXY=https says that a proxy in front of it handles TLS. With no proxy, as on a local network, set it to `none`. Passwords and cookies then travel unencrypted.
- DATA is the folder that it saves in, which has to be on a disk that lasts. After the first start, set DATA_THERE=1, so that it won't start empty if that disk is missing. Back it up with `out/backup --from FOLDER --to NEW_FOLDER`, and never with cp.
- ADMIN_EMAIL and ADMIN_PASSWORD add the first chief. Use an address that's yours, since its mail can reset the password. If no chief can sign in, a new address adds another.
- SMTP is the mail relay's HOST:PORT, and SMTP_LOGIN is user:password@HOST if it needs a login. MAIL_FROM is the sender's address, and SITE_URL is where a mail's links lead.
