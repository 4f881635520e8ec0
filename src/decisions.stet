// The chief approves or declines a proposal.
part approval_proofs

import calls { Seen }
import server/backend { Staff, Tx }
import ./access
import ./effect { Trial }
import ./impact { Affected }
import ./proposals { ended_as }
import ./stakes { Stakes }
import ./state { Note, Settlement, State }

// A remark may have been saved since the chief looked, or another code changed. If that changes
// what the review shows, they have to look again. With `keeps_readings`, each clear remark that the
// code would make ambiguous is settled as it reads now.
export mutation approve(
  _chief: Staff,
  edit db: State,
  edit tx: Tx,
  seen: Seen<Stakes>,
  reply: Note = "",
  keeps_readings: Bool = false,
) {
  id = seen.value.proposal_id
  saved = access.waiting_proposal(db, id)
  if db.book().obstacle(saved.letters, saved.meaning) is some(why) { fail calls.invalid(why) }

  trial = impact.trial_of(db, saved)
  affected = impact.affected(db, trial)
  seen.check_unchanged(
    Stakes(id, trial, affected),
    message: "What this code would do has changed since you looked. Look again, and then decide.",
  )

  db.proposals.put(id, ended_as(saved, :approved, reply, tx))
  db.set_code(tx, saved.letters, impact.code_of(saved))
  if keeps_readings { keep_readings(edit db, tx, trial, affected) }
}

fn keep_readings(edit db: State, tx: Tx, trial: Trial, affected: [Affected]) {
  proved require are_affected(affected, db.remarks.entries(), trial)
  proved require every letters: Letters { trial.after.codes.get(letters) == db.codes.row(letters) }
  claim if (old db).has_sound_settlements() { db.has_sound_settlements() }
  claim are_kept(old db, db, affected, trial, tx)

  spec before = db
  reason = Note("Kept when {trial.letters} was approved")
  for done, it in affected {
    invariant if before.has_sound_settlements() { db.has_sound_settlements() }
    invariant are_kept(before, db, affected[..done], trial, tx)

    if it.effect is not :makes_clear_ambiguous { continue }
    :one(codes) = it.remark.line(trial.before).splits() else panic("it was clear")
    proof state.fits_as_line(db.codes, it.remark, it.remark.line(trial.after), codes)
    db.set_settlement(it.id, Settlement { codes, reason, by_id: tx.user_id, at: tx.now })
  }
}

export mutation decline(_chief: Staff, edit db: State, edit tx: Tx, id: Text, reply: Note = "") {
  saved = access.waiting_proposal(db, id)
  db.proposals.put(id, ended_as(saved, :declined, reply, tx))
}
