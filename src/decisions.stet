// The chief approves or declines a proposal.
import calls
import server/backend { Staff, Tx }
import ../share/book { Code }
import ./access
import ./proposals { ended_as }
import ./state { Note, State }

export mutation approve(_chief: Staff, edit db: State, edit tx: Tx, id: Text, reply: Note = "") {
  saved = access.waiting_proposal(db, id)
  if db.book().obstacle(saved.letters, saved.meaning) is some(why) { fail calls.invalid(why) }

  db.proposals.put(id, ended_as(saved, :approved, reply, tx))
  db.set_code(tx, saved.letters, Code { meaning: saved.meaning, topic: saved.topic })
}

export mutation decline(_chief: Staff, edit db: State, edit tx: Tx, id: Text, reply: Note = "") {
  saved = access.waiting_proposal(db, id)
  db.proposals.put(id, ended_as(saved, :declined, reply, tx))
}
