// Why an approval does what the chief was shown. None of this runs.
part of decisions

import json
import sha256
import server/backend { User }
import ../share/book { Book }
import ../share/reading { Verdict, is_verdict }
import ../share/shorthand { Letters }
import ./impact { Stake, at_stake }
import ./impact_spec { are_affected, has_effect, has_same_splits, is_page }
import ./state { Remark }

// The chief looks at a review, anything at all happens to the station, and they then approve.
pub fn does_as_shown(
  user: User,
  chief: Staff,
  earlier: State,
  edit db: State,
  edit tx: Tx,
  id: Text,
  page: Int,
  reply: Note,
) -> ProofOnly<Bool> fails nothing {
  claim result

  review = reviews.one(user, earlier, id, page) catch _ { return proof_only(true) }
  before = copy db
  approve(chief, edit db, edit tx, Seen.of(review.stakes), reply) catch _ {
    return proof_only(true)
  }

  was = earlier.proposals.get(id) else return proof_only(false)
  now = before.proposals.get(id) else return proof_only(false)
  earlier_trial = impact.trial_of(earlier, was)
  shown = impact.affected(earlier, earlier_trial)
  trial = impact.trial_of(before, now)
  actual = impact.affected(before, trial)
  if is_collision(earlier_trial, shown, trial, actual) { return proof_only(true) }

  (old_book, new_book) = (before.book(), db.book())
  proof comes_true(earlier_trial, shown, actual, db, trial, old_book, new_book)
  proof_only(
    review.impact is some(sent)
      and is_page(sent, shown, earlier_trial, page)
      and has_come_true(shown, db, old_book, new_book)
  )
}

// Whether each of these remarks has gone from one verdict to the other as it was listed, and every
// other remark in the log has kept its splits.
spec fn has_come_true(shown: [Affected], db: State, old_book: Book, new_book: Book) -> Bool {
  every it in shown {
    db.remarks.row(it.id) is some(remark)
      and remark.text == it.remark.text
      and has_effect(remark, old_book, new_book, it.effect)
  }
    and every (id, remark) in db.remarks.entries() {
      has_same_splits(remark, old_book, new_book) or any it in shown { it.id == id }
    }
}

// Nobody knows of two inputs with the same SHA-256, but no proof can rule them out.
fn is_collision(earlier: Trial, shown: [Affected], trial: Trial, actual: [Affected]) -> Bool {
  claim if not result and impact.fingerprint(earlier, shown) == impact.fingerprint(trial, actual) {
    at_stake(earlier, shown) == at_stake(trial, actual)
  }

  // Reading them back shows the prover that different lists are never written alike.
  (one, other) = (json.encode(at_stake(earlier, shown)), json.encode(at_stake(trial, actual)))
  json.try_decode<List<Stake>>(one) != json.try_decode<List<Stake>>(other)
    and sha256.sha256(one) == sha256.sha256(other)
}

// Whatever happens between the review and the approval, the book gains the words that were shown,
// and no other code changes.
pub fn adds_what_was_shown(
  user: User,
  chief: Staff,
  earlier: State,
  edit db: State,
  edit tx: Tx,
  id: Text,
  page: Int,
  reply: Note,
) -> ProofOnly<Bool> fails nothing {
  claim result

  review = reviews.one(user, earlier, id, page) catch _ { return proof_only(true) }

  // `State.rules` has it that nobody changes what a proposal says.
  (was, now) = (earlier.proposals.get(id), db.proposals.get(id))
  if was?.letters != now?.letters or was?.meaning != now?.meaning { return proof_only(true) }

  before = copy db
  approve(chief, edit db, edit tx, Seen.of(review.stakes), reply) catch _ {
    return proof_only(true)
  }

  shown = review.proposal
  proof_only(
    Letters.of(shown.letters) is some(letters)
      and db.codes.row(letters)?.meaning == shown.meaning
      and db.codes.differs_only_at(before.codes, letters)
  )
}

// A server that refused every approval would pass the proofs above.
pub fn is_accepted_if_up_to_date(
  user: User,
  chief: Staff,
  edit db: State,
  edit tx: Tx,
  id: Text,
  page: Int,
  reply: Note,
) -> Bool fails nothing {
  claim result

  review = reviews.one(user, db, id, page) catch _ { return true }
  approve(chief, edit db, edit tx, Seen.of(review.stakes), reply) catch _ {
    return review.impact is none
  }

  db.proposals.get(id)?.outcome?.ending == :approved
}

// ## Lemmas

spec fn has_same_codes(one: Book, other: Book) -> Bool {
  every letters: Letters { one.codes.get(letters) == other.codes.get(letters) }
}

proof fn comes_true(
  earlier: Trial,
  shown: [Affected],
  actual: [Affected],
  db: State,
  trial: Trial,
  old_book: Book,
  new_book: Book,
) {
  require at_stake(earlier, shown) == at_stake(trial, actual)
  require are_affected(actual, db.remarks.entries(), trial)
  require has_same_codes(trial.before, old_book), has_same_codes(trial.after, new_book)
  claim has_come_true(shown, db, old_book, new_book)

  prove every i, it in shown {
    it.id == actual[i].id
      and it.remark.text == actual[i].remark.text
      and it.effect == actual[i].effect
  }

  prove every it in actual {
    db.remarks.row(it.id) == it.remark and has_effect(it.remark, old_book, new_book, it.effect)
  } by {
    same_verdict(it.remark, trial.before, old_book, it.effect.before)

    // The book that was tried is the one that the approval saved.
    same_verdict(it.remark, trial.after, new_book, it.effect.after)
  }

  prove every (id, remark) in db.remarks.entries() {
    has_same_splits(remark, old_book, new_book) or any it in actual { it.id == id }
  } by {
    same_splits(remark, trial.before, old_book)
    same_splits(remark, trial.after, new_book)
  }
}

// The order of a book's codes makes no difference.
proof fn same_splits(remark: Remark, one: Book, other: Book) {
  require has_same_codes(one, other)
  claim has_same_splits(remark, one, other)
}

proof fn same_verdict(remark: Remark, one: Book, other: Book, verdict: Verdict) {
  require has_same_codes(one, other), is_verdict(remark.line(one), verdict)
  claim is_verdict(remark.line(other), verdict)

  same_splits(remark, one, other)
}
