// What approving a code would do to the whole log.
import codec
import sha256
import time { Date }
import ../share/book { Code }
import ../share/reading { Reading }
import ../share/splits { Line }
import ./clash { shortest_clash }
import ./effect { Effect, Trial }
import ./state { Proposal, Remark, State }

pub fn code_of(proposal: Proposal) -> Code {
  Code { meaning: proposal.meaning, topic: proposal.topic }
}

pub fn trial_of(db: State, proposal: Proposal) -> Trial {
  Trial(db.book(), proposal.letters, code_of(proposal))
}

pub data Affected { id: Text, remark: Remark, effect: Effect }

// The saved remarks that the code would make a difference to, by effect and then latest first.
pub fn affected(db: State, trial: Trial) -> List<Affected> {
  claim every (id, remark) in db.remarks.entries() { is_listed(result, trial, id, remark) }
  claim every it in result { db.remarks.row(it.id) == it.remark and it.is_true_of(trial) }
  claim result.all_distinct(it => it.id)
  claim every effect: Effect {
    result.count(it => it.effect == effect) == count_with(db.remarks.entries(), trial, effect)
  }

  var log = db.remarks.all().to_list()
  log.reverse()
  affected_among(log, trial)
}

pub fn affected_among(log: [(Text, Remark)], trial: Trial) -> List<Affected> {
  claim every (id, remark) in log { is_listed(result, trial, id, remark) }
  claim every it in result { log.has((it.id, it.remark)) and it.is_true_of(trial) }
  claim if log.all_distinct(row => row.0) { result.all_distinct(it => it.id) }
  claim every effect: Effect {
    result.count(it => it.effect == effect) == count_with(log, trial, effect)
  }

  // The harm comes first.
  claim every i in 1..result.size { Int(result[i - 1].effect) <= Int(result[i].effect) }

  var found = List<Affected>()
  for done, (id, remark) in log {
    invariant every (earlier_id, earlier) in log[..done] {
      is_listed(found, trial, earlier_id, earlier)
    }

    effect = trial.effect(remark.logged_on, remark.text) else continue
    found.push(Affected { id, remark, effect })
  }

  found.sort_by(it => (Int(it.effect), -it.remark.logged_on.day_number()))
  found
}

spec fn is_listed(all: [Affected], trial: Trial, id: Text, remark: Remark) -> Bool {
  effect = trial.effect(remark.logged_on, remark.text) else return true
  all.has(Affected { id, remark, effect })
}

spec fn Affected.is_true_of(self, trial: Trial) -> Bool {
  trial.effect(@remark.logged_on, @remark.text) == @effect
}

spec fn count_with(log: [(Text, Remark)], trial: Trial, effect: Effect) -> Int {
  log.count(((_, remark)) => trial.effect(remark.logged_on, remark.text) == effect)
}

pub data EffectCount { key effect: Effect, count: Int }

// Leaves out the effects that no remark has.
pub fn counts(all: [Affected]) -> List<EffectCount> {
  Effect.all
    .map(effect => EffectCount { effect, count: all.count(it => it.effect == effect) })
    .filter(it => it.count > 0)
}

// Stands for the whole list, so that an approval can say what the chief was shown.
pub fn fingerprint(all: [Affected]) -> Text {
  lines = all.map(it => "{it.id} {it.remark.text} {it.effect.name}")
  codec.hex(sha256.sha256(lines.join("\n")))
}

pub data Comparison {
  key id: Text,
  text: Text,
  logged_on: Date,
  note: Text,
  effect: Effect,
  before: Reading,
  after: Reading,
}

// The counts are of the whole log, and `remarks` is one page of it. `clash` is how a remark that
// could be written from now on would read, if the code would let any be read in two ways.
pub data Impact {
  letters: Text,
  log_size: Int,
  counts: List<EffectCount>,
  remarks: List<Comparison>,
  page: Size,
  page_count: Size,
  clash: Reading?,
}

const page_size = 15

pub fn Impact.new(db: State, trial: Trial, all: [Affected], wanted_page: Int) -> Impact {
  page_count = max(1, all.size.ceil_div(page_size))
  page = wanted_page.clamp(1, page_count)
  on_page = all[(page - 1) * page_size..min(page * page_size, all.size)]

  Impact {
    letters: trial.letters,
    log_size: db.remarks.size(),
    counts: counts(all),
    remarks: on_page.map(it => compare(trial, it)),
    page,
    page_count,
    clash: future_clash(trial),
  }
}

fn compare(trial: Trial, affected: Affected) -> Comparison {
  Affected { id, remark, effect } = affected
  Comparison {
    id,
    text: remark.text,
    logged_on: remark.logged_on,
    note: remark.note,
    effect,
    before: reading.read(remark.line(trial.before)),
    after: reading.read(remark.line(trial.after)),
  }
}

fn future_clash(trial: Trial) -> Reading? {
  var book = copy trial.after
  book.codes.retain((_, code) => code.last_day is none)
  text = try shortest_clash(book.codes.keys().map(letters => Text(letters)), trial.letters)

  // No code that's left is retired, so any day will do.
  reading.read(Line { book, day: time.date(Moment.epoch()), text })
}
