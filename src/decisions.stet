// The chief approves or declines a proposal.
part approval_proofs

import calls { Seen }
import server/backend { Staff, Tx }
import ./access
import ./impact
import ./proposals { ended_as }
import ./reviews { Stakes }
import ./state { Note, State }

// A remark may have been saved since the chief looked, or another code changed. If that changes
// what the review shows, they have to look again.
export mutation approve(
  _chief: Staff,
  edit db: State,
  edit tx: Tx,
  seen: Seen<Stakes>,
  reply: Note = "",
) {
  id = seen.value.proposal_id
  saved = access.waiting_proposal(db, id)
  if db.book().obstacle(saved.letters, saved.meaning) is some(why) { fail calls.invalid(why) }

  trial = impact.trial_of(db, saved)
  fingerprint = impact.fingerprint(trial, impact.affected(db, trial))
  seen.check_unchanged(
    Stakes { proposal_id: id, fingerprint, clash_fingerprint: impact.clash_fingerprint(trial) },
    message: "What this code would do has changed since you looked. Look again, and then decide.",
  )

  db.proposals.put(id, ended_as(saved, :approved, reply, tx))
  db.set_code(tx, saved.letters, impact.code_of(saved))
}

export mutation decline(_chief: Staff, edit db: State, edit tx: Tx, id: Text, reply: Note = "") {
  saved = access.waiting_proposal(db, id)
  db.proposals.put(id, ended_as(saved, :declined, reply, tx))
}
