// Proposing a code, and the list of proposals. What the chief does with one is in decisions.stet.
import calls
import fields
import time
import extra/data_table { Query, ServerPage }
import extra/text_order
import server/backend { Tx, User }
import ../share/book { Meaning, Topic }
import ./access
import ./account
import ./input
import ./search { has_words }
import ./state { Ending, Note, Outcome, Proposal, State }

// A code as someone typed it.
pub data Idea { letters: Text, meaning: Meaning, topic: Topic = :other, reason: Note = "" }

pub data ShownOutcome { ending: Ending, reply: Text, by: Text, at: Moment }

pub data ShownProposal {
  key id: Text,
  letters: Text,
  meaning: Text,
  topic: Topic,
  reason: Text,
  author: Text,
  proposed_at: Moment,
  outcome: ShownOutcome?,
}

// Whether it has the words and the author of the saved proposal whose id it has.
pub spec fn is_as_saved(it: ShownProposal, db: State) -> Bool {
  db.proposals.row(it.id) is some(saved)
    and it.letters == saved.letters
    and it.meaning == saved.meaning
    and it.topic == saved.topic
    and it.reason == saved.reason
    and it.author == (db.names.row(saved.author_id) else "")
    and it.proposed_at == saved.proposed_at
    and it.outcome?.ending == saved.outcome?.ending
    and it.outcome?.reply == saved.outcome?.reply
}

pub fn shown(db: State, id: Str, saved: Proposal) -> ShownProposal {
  proved require db.proposals.row(id) == saved
  claim result.id == id and is_as_saved(result, db)

  ShownProposal {
    id,
    letters: saved.letters,
    meaning: saved.meaning,
    topic: saved.topic,
    reason: saved.reason,
    author: account.name_of(db, saved.author_id),
    proposed_at: saved.proposed_at,
    outcome: saved.outcome.map(it => ShownOutcome {
      ending: it.ending,
      reply: it.reply,
      by: account.name_of(db, it.by_id),
      at: it.at,
    }),
  }
}

// The proposals that the chief has yet to decide on, oldest first.
pub fn waiting(db: State) -> List<(Text, Proposal)> {
  claim every (id, saved) in result { db.proposals.row(id) == saved and saved.outcome is none }
  claim every row in db.proposals.entries() { row.1.outcome is not none or result.has(row) }

  db.proposals.all().to_list().filter(((_, saved)) => saved.outcome is none)
}

export query waiting_count(_user: User, db: State) -> Int { waiting(db).size }

// The ones that have been approved, declined or withdrawn. Nothing removes them, so they're in
// pages.
export query ended(_user: User, db: State, query: Query) -> ServerPage<EndedProposal> {
  claim succeeds and every it in result.rows { has_ended_so(it, db) }

  (words, endings) = (query.search_words(), query.filter_values("ending"))
  var found = db.proposals.all().to_list().filter_map(((id, saved)) => as_ended(db, id, saved))
  prove every it in found { has_ended_so(it, db) }
  if not endings.is_empty() { found.retain(it => endings.has(it.ending.name)) }
  if not words.is_empty() { found.retain(it => is_match(it, words)) }

  order = query.order("-at")
  match order.field {
    "letters" => found.sort_by(it => it.letters[..])
    "meaning" => found.sort_by(it => text_order.sort_key(it.meaning))
    "author" => found.sort_by(it => text_order.sort_key(it.author))
    "ending" => found.sort_by(it => Int(it.ending))
    else => found.sort_by(it => it.at)
  }

  prove every it in found { has_ended_so(it, db) }
  if order.is_descending { found.reverse() }
  prove every it in found { has_ended_so(it, db) }
  query.page_of(found)
}

pub data EndedProposal {
  id: Text,
  letters: Text,
  topic: Topic,
  meaning: Text,
  author: Text,
  ending: Ending,
  at: Moment,
}

pub EndedProposal is fields.Fields

// The same as `is_as_saved`, for a row of that list.
spec fn has_ended_so(it: EndedProposal, db: State) -> Bool {
  db.proposals.row(it.id) is some(saved)
    and it.letters == saved.letters
    and it.meaning == saved.meaning
    and it.topic == saved.topic
    and it.author == (db.names.row(saved.author_id) else "")
    and saved.outcome?.ending == it.ending
}

fn as_ended(db: State, id: Str, saved: Proposal) -> EndedProposal? {
  Outcome { ending, at, .. } = try saved.outcome
  Proposal { letters, topic, meaning, author_id, .. } = saved
  EndedProposal { id, letters, topic, meaning, author: account.name_of(db, author_id), ending, at }
}

fn is_match(it: EndedProposal, words: [Text]) -> Bool {
  has_words("{it.letters} {it.meaning} {it.author} {it.ending.name}", time.date(it.at), words)
}

// Returns the new proposal's id.
export mutation propose(edit db: State, edit tx: Tx, idea: Idea) -> Text {
  letters = input.letters(idea.letters)
  meaning = input.meaning(idea.meaning)
  if db.book().obstacle(letters, meaning) is some(why) { fail calls.invalid(why, field: "letters") }
  if waiting(db).any(((_, other)) => other.letters == letters and other.meaning == meaning) {
    fail calls.invalid(
      "That has been proposed already, and is waiting for the chief.",
      field: "letters",
    )
  }

  id = tx.new_id()
  db.proposals.insert(id, Proposal {
    letters,
    meaning,
    topic: idea.topic,
    reason: idea.reason,
    author_id: tx.user_id,
    proposed_at: tx.now,
  })

  id
}

export mutation withdraw(edit db: State, edit tx: Tx, id: Text) {
  saved = access.proposal_to_withdraw(db, tx.user_id, id)
  db.proposals.put(id, ended_as(saved, :withdrawn, "", tx))
}

pub fn ended_as(saved: Proposal, ending: Ending, reply: Note, tx: Tx) -> Proposal {
  Proposal { ..saved, outcome: Outcome { ending, reply, by_id: tx.user_id, at: tx.now } }
}
