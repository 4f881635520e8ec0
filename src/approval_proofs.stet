// Why an approval does what the chief was shown. None of this runs.
part of decisions

import json
import sha256
import server/backend { User }
import ../share/book { Book }
import ../share/reading { Verdict, is_verdict }
import ../share/shorthand { Letters }
import ./impact
import ./impact_spec { are_affected, has_effect, is_left_alone, is_page }
import ./stakes { Stake, at_stake }
import ./state { Remark }
import ./reviews

// The chief looks at a review, anything at all happens to the station, and they then approve.
pub fn does_as_shown(
  user: User,
  chief: Staff,
  earlier: State,
  edit db: State,
  edit tx: Tx,
  id: Text,
  page: Int,
  reply: Note,
  keeps_readings: Bool,
) -> ProofOnly<Bool> fails nothing {
  claim result

  review = reviews.one(user, earlier, id, page) catch _ { return proof_only(true) }
  before = copy db
  approve(chief, edit db, edit tx, Seen.of(review.stakes), reply, keeps_readings) catch _ {
    return proof_only(true)
  }

  was = earlier.proposals.get(id) else return proof_only(false)
  now = before.proposals.get(id) else return proof_only(false)
  earlier_trial = impact.trial_of(earlier, was)
  shown = impact.affected(earlier, earlier_trial)
  trial = impact.trial_of(before, now)
  actual = impact.affected(before, trial)
  if is_collision(earlier_trial, shown, trial, actual) { return proof_only(true) }

  (old_book, new_book) = (before.book(), db.book())
  proof comes_true(earlier_trial, shown, actual, before, trial, old_book, new_book)
  proof_only(
    review.impact is some(sent)
      and is_page(sent, shown, earlier_trial, page)
      and has_come_true(shown, before, old_book, new_book)
      and every it: Text {
        is_kept(
          before.remarks.row(it),
          db.remarks.row(it),
          keeps_readings and loses_clarity(shown, it),
          trial,
          tx,
        )
      }
  )
}

// Whether the new book takes each of these remarks from one verdict to the other as it was listed,
// and leaves every other remark in the log its splits and the codes that it relies on.
spec fn has_come_true(shown: [Affected], db: State, old_book: Book, new_book: Book) -> Bool {
  every it in shown {
    db.remarks.row(it.id) is some(remark)
      and remark.text == it.remark.text
      and has_effect(remark, old_book, new_book, it.effect)
  }
    and every (id, remark) in db.remarks.entries() {
      is_left_alone(remark, old_book, new_book) or any it in shown { it.id == id }
    }
}

// Nobody knows of two inputs with the same SHA-256, but no proof can rule them out.
fn is_collision(earlier: Trial, shown: [Affected], trial: Trial, actual: [Affected]) -> Bool {
  claim if not result and stakes.of_remarks(earlier, shown) == stakes.of_remarks(trial, actual) {
    at_stake(earlier, shown) == at_stake(trial, actual)
  }

  // Reading them back shows the prover that different lists are never written alike.
  (one, other) = (json.encode(at_stake(earlier, shown)), json.encode(at_stake(trial, actual)))
  json.try_decode<List<Stake>>(one) != json.try_decode<List<Stake>>(other)
    and sha256.sha256(one) == sha256.sha256(other)
}

// Whatever happens between the review and the approval, the book gains the words that were shown,
// and no other code changes.
pub fn adds_what_was_shown(
  user: User,
  chief: Staff,
  earlier: State,
  edit db: State,
  edit tx: Tx,
  id: Text,
  page: Int,
  reply: Note,
  keeps_readings: Bool,
) -> ProofOnly<Bool> fails nothing {
  claim result

  review = reviews.one(user, earlier, id, page) catch _ { return proof_only(true) }

  // `State.rules` has it that nobody changes what a proposal says.
  (was, now) = (earlier.proposals.get(id), db.proposals.get(id))
  if was?.letters != now?.letters or was?.meaning != now?.meaning { return proof_only(true) }

  before = copy db
  approve(chief, edit db, edit tx, Seen.of(review.stakes), reply, keeps_readings) catch _ {
    return proof_only(true)
  }

  shown = review.proposal
  proof_only(
    Letters.of(shown.letters) is some(letters)
      and db.codes.row(letters)?.meaning == shown.meaning
      and db.codes.differs_only_at(before.codes, letters)
  )
}

// The harm that keeping readings is there to stop. It holds for any one remark, and so for all.
pub fn spoils_no_reading(
  chief: Staff,
  edit db: State,
  edit tx: Tx,
  seen: Seen<Stakes>,
  reply: Note,
  id: Text,
  codes: List<Text>,
) -> ProofOnly<Bool> fails nothing {
  claim result

  before = copy db
  approve(chief, edit db, edit tx, seen, reply, keeps_readings: true) catch _ {
    return proof_only(true)
  }

  was = before.remarks.get(id) else return proof_only(true)
  now = db.remarks.get(id) else return proof_only(false)
  proposal = before.proposals.get(seen.value.proposal_id) else return proof_only(false)
  trial = impact.trial_of(before, proposal)
  (old_book, new_book) = (before.book(), db.book())
  proof same_splits(was, trial.before, old_book)
  proof same_splits(was, trial.after, new_book)
  proof stays_spelled(was, now, impact.affected(before, trial), before, id, trial, tx, codes)
  proof_only(
    if is_spelled_as(was, old_book, codes) {
      is_spelled_as(now, new_book, codes) and every it in codes {
        new_book.codes.get(it)?.meaning == old_book.codes.get(it)?.meaning
      }
    } else {
      true
    }
  )
}

// Whether it's clear or settled, with these codes as its reading.
spec fn is_spelled_as(remark: Remark, book: Book, codes: [Text]) -> Bool {
  line = remark.line(book)
  line.is_split(codes)
    and if remark.settlement is some(it) {
      it.codes == codes
    } else {
      every other: List<Text> { other == codes or not line.is_split(other) }
    }
}

// A server that refused every approval would pass the proofs above.
pub fn is_accepted_if_up_to_date(
  user: User,
  chief: Staff,
  edit db: State,
  edit tx: Tx,
  id: Text,
  page: Int,
  reply: Note,
  keeps_readings: Bool,
) -> Bool fails nothing {
  claim result

  review = reviews.one(user, db, id, page) catch _ { return true }
  approve(chief, edit db, edit tx, Seen.of(review.stakes), reply, keeps_readings) catch _ {
    return review.impact is none
  }

  db.proposals.get(id)?.outcome?.ending == :approved
}

// ## Lemmas

spec fn has_same_codes(one: Book, other: Book) -> Bool {
  every letters: Letters { one.codes.get(letters) == other.codes.get(letters) }
}

proof fn comes_true(
  earlier: Trial,
  shown: [Affected],
  actual: [Affected],
  db: State,
  trial: Trial,
  old_book: Book,
  new_book: Book,
) {
  require at_stake(earlier, shown) == at_stake(trial, actual)
  require are_affected(actual, db.remarks.entries(), trial)
  require has_same_codes(trial.before, old_book), has_same_codes(trial.after, new_book)
  claim has_come_true(shown, db, old_book, new_book)
  claim every id: Text { loses_clarity(shown, id) == loses_clarity(actual, id) }

  prove every i, it in shown {
    it.id == actual[i].id
      and it.remark.text == actual[i].remark.text
      and it.effect == actual[i].effect
  }

  prove every it in actual {
    db.remarks.row(it.id) == it.remark and has_effect(it.remark, old_book, new_book, it.effect)
  } by {
    same_verdict(it.remark, trial.before, old_book, it.effect.before)

    // The book that was tried is the one that the approval saved.
    same_verdict(it.remark, trial.after, new_book, it.effect.after)
  }

  prove every (id, remark) in db.remarks.entries() {
    is_left_alone(remark, old_book, new_book) or any it in actual { it.id == id }
  } by {
    same_splits(remark, trial.before, old_book)
    same_splits(remark, trial.after, new_book)
  }
}

proof fn stays_spelled(
  was: Remark,
  now: Remark,
  all: [Affected],
  db: State,
  id: Text,
  trial: Trial,
  tx: Tx,
  codes: List<Text>,
) {
  require are_affected(all, db.remarks.entries(), trial), db.remarks.row(id) == was
  require is_kept(was, now, loses_clarity(all, id), trial, tx)
  claim if is_spelled_as(was, trial.before, codes) { is_spelled_as(now, trial.after, codes) }
}

// The order of a book's codes makes no difference.
proof fn same_splits(remark: Remark, one: Book, other: Book) {
  require has_same_codes(one, other)
  claim is_left_alone(remark, one, other)
}

proof fn same_verdict(remark: Remark, one: Book, other: Book, verdict: Verdict) {
  require has_same_codes(one, other), is_verdict(remark.line(one), verdict)
  claim is_verdict(remark.line(other), verdict)

  same_splits(remark, one, other)
}

spec fn loses_clarity(all: [Affected], id: Text) -> Bool {
  any it in all { it.id == id and it.effect is :makes_clear_ambiguous }
}

spec fn are_kept(before: State, after: State, all: [Affected], trial: Trial, tx: Tx) -> Bool {
  identical(after, State { ..before, remarks: after.remarks }) and every id: Text {
    is_kept(before.remarks.row(id), after.remarks.row(id), loses_clarity(all, id), trial, tx)
  }
}

// Whether a row has been settled as the one split that it had, if it was to be, and otherwise left
// alone.
spec fn is_kept(before: Remark?, after: Remark?, is_due: Bool, trial: Trial, tx: Tx) -> Bool {
  if not is_due { return after == before }
  (some(was), some(now)) = (before, after) else return false
  settlement = now.settlement else return false
  was.settlement is none
    and now == Remark { ..was, settlement: now.settlement, settling_count: now.settling_count }
    and was.line(trial.before).is_split(settlement.codes)
    and settlement.by_id == tx.user_id
    and settlement.at == tx.now
}
