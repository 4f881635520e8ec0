// Reading the log. Each remark is read with the code book as it is now.
import fields
import json { Json }
import time { Date }
import extra/data_table { Query, ServerPage }
import server/backend { User }
import ../share/book { Book }
import ../share/reading { Reading }
import ../share/shorthand { Letters }
import ./access
import ./account
import ./effect { Effect }
import ./impact
import ./proposals { ShownProposal, is_as_saved }
import ./reliance { relies_on }
import ./remarks { Entry, SavedEntry }
import ./search { has_words }
import ./settlements { SeenRemark }
import ./state { Remark, State }

pub data ShownRemark {
  key id: Text,
  text: Text,
  logged_on: Date,
  note: Text,
  author: Text,
  reading: Reading,
}

pub ShownRemark is fields.Fields

pub fn shown(db: State, book: Book, id: Str, saved: Remark) -> ShownRemark {
  claim saved.reads_as(book, result.reading)

  ShownRemark {
    id,
    text: saved.text,
    logged_on: saved.logged_on,
    note: saved.note,
    author: account.name_of(db, saved.author_id),
    reading: saved.read(book),
  }
}

// A waiting proposal that would change how a remark reads.
pub data Prospect { proposal: ShownProposal, effect: Effect }

pub data ShownSettlement { reason: Text, by: Text, at: Moment }

pub data RemarkPage {
  saved: SavedEntry,
  seen: SeenRemark,
  reading: Reading,
  settlement: ShownSettlement?,
  author: Text,
  saved_at: Moment,
  last_correction: (Text, Moment)?,  // who made it, and when
  prospects: List<Prospect>,         // the oldest few
  prospect_count: Int,
  may_change: Bool,  // whether they may correct, delete, settle or reopen it
}

// This is the name in replies, which a page that was opened before a release still expects.
pub RemarkPage is Json { may_change as "may_correct" }

const max_prospects = 12

export query one(user: User, db: State, id: Text) -> RemarkPage {
  claim if succeeds {
    db.remarks.row(id) is some(saved) and saved.reads_as(db.book(), result.reading)
  }

  claim if succeeds {
    every it in result.prospects { is_as_saved(it.proposal, db) }
  }

  remark = access.remark(db, id)
  all = prospects(db, remark)
  RemarkPage {
    saved: SavedEntry { id, entry: Entry(remark) },
    seen: SeenRemark(id, remark),
    reading: remark.read(db.book()),
    settlement: remark.settlement.map(it => ShownSettlement {
      reason: it.reason,
      by: account.name_of(db, it.by_id),
      at: it.at,
    }),
    author: account.name_of(db, remark.author_id),
    saved_at: remark.saved_at,
    last_correction: remark.last_correction.map(it => (account.name_of(db, it.by_id), it.at)),
    prospects: all[..min(all.size, max_prospects)],
    prospect_count: all.size,
    may_change: access.may_change_remark(user.id, user.role, remark),
  }
}

fn prospects(db: State, remark: Remark) -> List<Prospect> {
  claim every it in result { is_as_saved(it.proposal, db) }

  book = db.book()
  proposals.waiting(db).filter_map(((id, proposal)) => {
    if book.obstacle(proposal.letters, proposal.meaning) is not none { return none }
    effect = try impact.trial_of(db, proposal).effect_on(remark)
    Prospect { proposal: proposals.shown(db, id, proposal), effect }
  })
}

// With `relying_on`, it has only the remarks that rely on that code.
export query search(
  _user: User,
  db: State,
  query: Query,
  relying_on: Letters?,
) -> ServerPage<ShownRemark> {
  (book, words, verdicts) = (db.book(), query.search_words(), query.filter_values("verdict"))
  var found = db.remarks.all().to_list()
  if relying_on is some(letters) { found.retain(((_, it)) => relies_on(it.line(book), letters)) }
  if not verdicts.is_empty() {
    found.retain(((_, it)) => verdicts.has(it.verdict(book).name))
  }

  if not words.is_empty() {
    found.retain(((id, it)) => is_match(shown(db, book, id, it), words))
  }

  order = query.order("-logged_on")
  match order.field {
    "text" => found.sort_by(((_, it)) => it.text[..])
    else => found.sort_by(((_, it)) => it.logged_on)
  }

  if order.is_descending { found.reverse() }

  page = query.page_of(found)
  rows = page.rows.map(((id, it)) => shown(db, book, id, it))
  ServerPage { rows, total: page.total, query: page.query }
}

// A search also finds what a remark means, so "icing" finds NOICE.
fn is_match(remark: ShownRemark, words: [Text]) -> Bool {
  meanings = remark.reading.in_words()
  has_words("{remark.text} {remark.note} {remark.author} {meanings}", remark.logged_on, words)
}
