# The Launch Log Shorthand

This is a code book for a weather balloon station. Observers write remarks in the launch log as short codes with no spaces, such as `NOSIGRA`, and the app splits each remark into codes and spells it out.

Each generation adds codes, and a new one can give an old remark a second reading. So before the station chief approves a code, the app shows what it would do to every saved remark.

## Starting it
You need Stet, and Node 22.15 or later. In this folder, run:

    ADMIN_EMAIL=you@example.com ADMIN_PASSWORD=choose-a-password stet run --watch

Open http://127.0.0.1:8081, and sign in with that address and password. You're now the chief. The server also starts without those settings, but nobody can then approve a code.

Anyone with an email address can join as an observer, by a code that's mailed to them. `stet run` prints that mail. A chief can disable an account, and can appoint or demote other chiefs.

## A first remark
A new station's code book is empty, so try this as the chief.

1. At the **Desk**, type `NOSIGRA` and press **Save to the log**. It's *unexplained*, since no codes spell it.
2. Go to the **Code book**, and press **Propose a code**. Enter `NO` with the meaning "no", and press **Send to the chief**. That opens the proposal's *review*, which shows what the code would do to the log. Press **Approve**.
3. Do the same for `SIG`, "signal", and for `RA`, "rain". At the desk, the remark is now *clear*, and reads "no · signal · rain".
4. Propose `NOSIG`, "no significant change". Its review warns that the remark would become *ambiguous*, since it could also read "no significant change · rain".
5. Press **Approve**, and then **Approve, and keep their readings**. Open the remark from the desk. It's *settled* as NO SIG RA, with the reason "Kept when NOSIG was approved".

Observers save remarks and propose codes in the same way, but only a chief approves one. A remark's author or a chief can also settle an ambiguous remark on its own screen, by choosing the reading that was meant.

Once a saved remark has relied on a code, the code is *locked*, and its meaning never changes. The chief can still *retire* it by giving it a last day, and it then only reads remarks dated up to that day. They can correct that day later. NOTES.md has all the rules.

## What's proved
`stet prove` shows the following for every code book and log, whenever the call returns. The proofs stop before the page. They trust the store's tables, and they trust the sign-in to say who is calling.

A *split* is a way to cut a whole remark into codes that were in use on its date. A remark *relies on* each code in any of its splits. If it has no split, it relies on each code whose letters it contains and that was in use on its date. "In someone's name" means by their account. A name gives no rights, since two people can have the same one, and anyone can change their own.

Reading and settling a remark:
- A remark is called clear just when it has exactly one split, and unexplained just when it has none. An ambiguous one gets two different splits. The codes in those splits have the book's meanings.
- The server says that a remark is settled just when it is, and gives the chosen split and a different one. That holds for the remark's own screen and for its row in a list.
- Its author or a chief can settle a remark as any of its two or more splits, if its counts of corrections and settlements are the ones that they saw. Every other attempt is refused.
- Settling saves that split and the reason in their name, and changes no other remark.

Reviewing a proposal:
- A proposal that can be approved gets a review. Its pages have every saved remark whose splits would change, or that would come to rely on the code. They have none twice, and none that isn't in the log.
- Each remark there has the right verdict before and after. A clear one has its split, an ambiguous one has two of its splits, and a settled one has its chosen split and another.
- A review's counts cover all its pages, and so do those in the list of waiting proposals. That list has every proposal that's waiting, and none that has ended.
- The preview of a code that's being proposed is right in the same ways.
- A review or a list has each proposal's own words and author, and never another's.

Approving a proposal:
- An approval does what its review said, whatever happened in between. Each listed remark goes from one verdict to the other, and every other remark keeps its splits and relies on just the codes that it did. This assumes that no two inputs have the same SHA-256.
- An approval puts in the book the letters and the meaning in its review, and changes no other code.
- If the chief keeps readings, each clear remark that would have become ambiguous is settled as it read before, in their name. Every remark that was clear or settled is then still one or the other, with the same codes and meanings. An approval changes no remark in any other way.
- An approval is accepted if nothing at the station has changed since its review.

Changing a code that's in the book:
- Rewording, retiring or removing a code changes no saved remark's splits, or what their codes mean. Nor does correcting its last day, for a remark that had any.
- Only a retired code's last day can be corrected. The code gets the day that was sent, and stays retired with its meaning and its topic. No other code changes. Saving the day that it already has changes nothing.
- No remark comes to rely on a code by a corrected last day, unless the call confirms that. The confirmation has the code, the day, the latest such remark, and how many would be clear, ambiguous and unexplained. All of those are right for the log as it is when the day is saved.

The proofs so far are about today's calls, so a new way to change the book would need its own. The rest hold for every change to the saved data, whichever call makes it. They say nothing of what was saved before a rule was added.
- Once a saved remark has relied on a code, that code keeps its meaning and stays in the book, through any number of changes by anyone.
- A code's last day is never put before the date of a remark that relies on it now, or corrected to one that gives a new split to a remark that had any.
- Only a chief changes the code book, or approves or declines a proposal. A code only gets in by an approval, with the letters and the meaning that were proposed.
- An approval puts its code in the book. It never replaces a code that's in use, or changes what a retired one means.
- A proposal's words never change, its outcome is final, and only its author withdraws it.
- Nobody saves a remark or a proposal in another's name, and only a chief sets someone else's name.
- Only its author or a chief corrects, deletes, settles or reopens a remark. Its last correction and its settlement each record who really made them, and when.
- A settled remark always has at least two splits, and its chosen reading is one of them.
- Correcting a remark's letters or date ends its settlement. No change to the code book alters or ends one.
- No remark's date or code's last day is after today.
- A code's history gets one line for each change to it, with who made it and when, and no others. It's never rewritten.

## What's checked as it runs
- The server checks the last list above on every write, and saves nothing if a rule is broken. It leaves two things to the proofs, since they would take the whole log: that a code stays locked once the last remark stops relying on it, and that the settlements which a write doesn't touch still fit.
- Where a review or a preview shows two readings as they would be after the approval, or in its warning of a clash, one uses the proposed code. For a settled remark, it's the one that wasn't chosen. It's proved that no reply breaks this. That such a reading is found, and differs from the other, is checked on every call.

## What's only tested
`stet test` runs these tests, and `--thorough --scripts` runs them in full.

These are tried on generated books or runs, and most are compared with slow models:
- The tests check the nearest reading of an unexplained remark, whether there's a third reading, the code book's counts, and that the picker leads to every reading.
- They check the warning of a clash, with its date and the all-clear.
- They check which remarks a code would partly explain, and which would only rely on it. The proofs only show that both kinds are unexplained before and after, and come to rely on it.
- They check that the remarks which a review leaves out are shown with the same readings and gaps after the approval. They also check that an approval is refused if the review's readings, gaps or warning are out of date, and isn't stopped by unrelated changes.
- They check which remarks are settled after a run of changes by several people, and the reason that a kept reading is given.
- They check that a code which no remark has ever relied on can be reworded or removed, and that a last day can be corrected if it harms no remark and any question is confirmed.

These are tested by examples:
- The page draws the right things, including the totals that it adds up, and Approve and Confirm send back what they showed.
- A form doesn't lose what's typed in it without a word. For an unsent choice and its reason, that's tried with every pair from a list of edits at the desk, and of interruptions on a remark's screen.
- The rest of what the queries return is right. That's which rows the log and its searches have, which proposals are listed as ended, who ended one and when, why one can't be approved, the rest of a remark's screen, the desk's counts, and the code book's screens with the wording of a code's history.
- What's typed is tidied, a call saves what was typed, and the other changes that are allowed are accepted.
- A choice, a reopening, an approval or a last day's correction from an older view is refused. So each change to a remark's letters, date or settlement is counted, and a confirmation is refused if its remarks have changed in a way that leaves its figures the same.
- Accounts and invitations work, a visitor sees nothing, and only a chief sees email addresses. Everything else is for all who have signed in, so no table is private.
- The station survives crashes, restarts and lost replies. Eleven races between two people are each run about 200 times by `--thorough`.

## How large a log can be
There's no quota on the remarks or proposals that one person saves. Only a chosen reading is stored, so most screens go through the whole log. These times were measured with 20,000 remarks:
- With 400 codes, most screens took under 100 ms. The list of waiting proposals took 0.6 s, since it goes through the log once for each of the 12 on a page.
- An approval that kept 3,000 readings took under 100 ms, and one that kept 20,000 of the longest remarks took 2 s.
- Asking about a last day that reaches 20,000 of the longest remarks took 0.5 s, and confirming it took 1 s.

test/large_log.py checks the answers at that size. test/floods.py checks that no reply grows with the number of proposals, and that the longest remarks cost no query more than a few passes through the log.

## Finding your way
- share/ reads a remark, for both the server and the page. Start at splits.stet.
- src/ is the server. state.stet has the saved types, and state/ has the ways to change them and the list of their rules.
- To follow a proposal, read proposals.stet, reviews.stet and decisions.stet in src/. A review is built from effect.stet, impact.stet, comparison.stet and clash.stet.
- src/revisions.stet rewords or removes a code, and src/last_days.stet retires one or corrects its last day.
- site/src/ is the page, and src/screens/ has its tests. src/testing/ has the helpers that tests share.
- The files whose names end in `_spec` or `_proofs` are only for the prover, and never run.

## Putting it online
Stet's support for web pages is still experimental.

For a hosting service, run `stet release --verify --target x86_64-linux-gnu` and then `stet deploy docker`. That adds a Dockerfile and out/backup, and says what to do with them. Ship everything in out/, and give it these settings.
- HOST=0.0.0.0 serves other machines, and PORT is 8080 by default. HOSTS lists the names that people call it by, separated by commas, such as notes.example.com or a router's nas.lan or nas.fritz.box. The server refuses any other, apart from an address or a local name such as localhost.
- STET_BEHIND_PROXY=https says that a proxy in front of it handles TLS. With no proxy, as on a local network, set it to `none`. Passwords and cookies then travel unencrypted.
- DATA is the folder that it saves in, which has to be on a disk that lasts. After the first start, set DATA_THERE=1, so that it won't start empty if that disk is missing. Back it up with `out/backup --from FOLDER --to NEW_FOLDER`, and never with cp.
- ADMIN_EMAIL and ADMIN_PASSWORD add the first chief. Use an address that's yours, since its mail can reset the password. If no chief can sign in, a new address adds another.
- SMTP is the mail relay's HOST:PORT, and SMTP_LOGIN is user:password@HOST if it needs a login. MAIL_FROM is the sender's address, and SITE_URL is where a mail's links lead.

## If you have older data
- Data from before codes were locked opens with every code locked that its remarks rely on. A reliance that had already ended can't be known, so it locks nothing.
- Data from before remarks could be settled opens with none settled.
- Early releases didn't record who sent an invitation. One from that time stays open for the rest of its week, even if its sender is demoted or disabled.
