// What approving a code would do to the whole log.
import codec
import json { Json }
import sha256
import time { Date }
import ../share/book { Code }
import ../share/reading { Piece, Reading, is_reading }
import ../share/splits { Line }
import ./clash { shortest_clash }
import ./effect { Effect, Trial }
import ./impact_spec {
  are_affected, are_counts, is_comparison, is_listed, is_page, is_trial, shows_new_code,
}
import ./reliance { split_with }
import ./state { Proposal, Remark, State }

pub fn code_of(proposal: Proposal) -> Code {
  Code { meaning: proposal.meaning, topic: proposal.topic }
}

pub fn trial_of(db: State, proposal: Proposal) -> Trial {
  spec code = Code { meaning: proposal.meaning, topic: proposal.topic, last_day: none }
  claim is_trial(result, db, proposal.letters, code)

  Trial(db.book(), proposal.letters, code_of(proposal))
}

pub data Affected { id: Text, remark: Remark, effect: Effect }

// The saved remarks that the code would make a difference to, by effect and then latest first.
pub fn affected(db: State, trial: Trial) -> List<Affected> {
  claim are_affected(result, db.remarks.entries(), trial)

  var log = db.remarks.all().to_list()
  log.reverse()
  affected_among(log, trial)
}

pub fn affected_among(log: [(Text, Remark)], trial: Trial) -> List<Affected> {
  proved require log.all_distinct(((id, _)) => id)
  claim are_affected(result, log, trial)

  // The harm comes first.
  claim every i in 1..result.size { Int(result[i - 1].effect) <= Int(result[i].effect) }

  var found = List<Affected>()
  for done, (id, remark) in log {
    invariant every (earlier_id, earlier) in log[..done] {
      is_listed(found, trial, earlier_id, earlier)
    }

    effect = trial.effect_on(remark) else continue
    found.push(Affected { id, remark, effect })
  }

  found.sort_by(it => (Int(it.effect), -it.remark.logged_on.day_number()))
  found
}

pub data EffectCount { key effect: Effect, count: Int }

// Leaves out the effects that no remark has.
pub fn counts(all: [Affected]) -> List<EffectCount> {
  claim every it in result {
    it.count > 0 and it.count == all.count(one => one.effect == it.effect)
  }

  claim every effect: Effect {
    all.count(it => it.effect == effect) == 0 or any it in result { it.effect == effect }
  }

  claim result.all_distinct(it => it.effect)

  Effect.all
    .map(effect => EffectCount { effect, count: all.count(it => it.effect == effect) })
    .filter(it => it.count > 0)
}

// What the chief's decision depends on, for one remark. Its comparison is hashed, since a whole
// log's readings would take a lot of memory. The count shows a settlement that has been undone too.
pub data Stake is Json {
  id: Text,
  text: Text,
  effect: Effect,
  settling_count: Int,
  comparison_hash: Text,
}

pub fn at_stake(trial: Trial, all: [Affected]) -> List<Stake> {
  all.map(it => Stake {
    id: it.id,
    text: it.remark.text,
    effect: it.effect,
    settling_count: it.remark.settling_count,
    comparison_hash: hash(json.encode(compare(trial, it))),
  })
}

// Stands for the whole list, so that an approval can say what the chief was shown.
pub fn fingerprint(trial: Trial, all: [Affected]) -> Text {
  hash(json.encode(at_stake(trial, all)))
}

// The same for the warning of a clash, or the lack of one.
pub fn clash_fingerprint(trial: Trial) -> Text { hash(json.encode(future_clash(trial))) }

pub fn hash(text: Str) -> Text { codec.hex(sha256.sha256(text)) }

pub data Comparison is Json {
  key id: Text,
  text: Text,
  logged_on: Date,
  note: Text,
  effect: Effect,
  before: Reading,
  after: Reading,
}

// The counts are of the whole log, and `remarks` is one page of it. `clash` is how a remark that
// could yet be typed in would read, if the code would let one of any date be read in two ways.
pub data Impact {
  letters: Text,
  log_size: Int,
  counts: List<EffectCount>,
  remarks: List<Comparison>,
  page: Size,
  page_count: Size,
  clash: Clash?,
}

pub const page_size = 15

pub fn Impact.new(db: State, trial: Trial, all: [Affected], wanted_page: Int) -> Impact {
  proved require are_affected(all, db.remarks.entries(), trial)
  claim result.log_size == db.remarks.entries().size and are_counts(result.counts, db, trial)
  claim result.letters == trial.letters and is_page(result, all, trial, wanted_page)
  claim if result.clash is some(it) { shows_new_code(it.reading, trial) }

  page_count = max(1, all.size.ceil_div(page_size))
  page = wanted_page.clamp(1, page_count)
  on_page = all[(page - 1) * page_size..min(page * page_size, all.size)]

  Impact {
    letters: trial.letters,
    log_size: db.remarks.size(),
    counts: counts(all),
    remarks: on_page.map(it => compare(trial, it)),
    page,
    page_count,
    clash: future_clash(trial),
  }
}

fn compare(trial: Trial, affected: Affected) -> Comparison {
  claim is_comparison(result, affected, trial)

  Affected { id, remark, effect } = affected
  Comparison {
    id,
    text: remark.text,
    logged_on: remark.logged_on,
    note: remark.note,
    effect,
    before: remark.read(trial.before),
    after: read_after(trial, remark),
  }
}

fn read_after(trial: Trial, remark: Remark) -> Reading {
  claim remark.reads_as(trial.after, result) and shows_new_code(result, trial)

  with_new_code(trial, remark.line(trial.after), remark.read(trial.after))
}

// The usual two readings may both leave out the proposed code. The second then makes way for one
// that has it.
fn with_new_code(trial: Trial, line: Line, usual: Reading) -> Reading {
  proved require is_reading(line, usual)
  claim is_reading(line, result) and shows_new_code(result, trial)
  claim result.verdict() == usual.verdict()
  claim if usual is :settled(chosen, _) { result is :settled(kept, _) and kept == chosen }

  match usual {
    :settled(chosen, _) => :settled(chosen, gained_reading(trial, line, chosen))
    :ambiguous(first, second, _) if not (first + second).any(it => it.letters == trial.letters) =>
      :ambiguous(first, gained_reading(trial, line, first), true)
    else => usual
  }
}

fn gained_reading(trial: Trial, line: Line, other: [Piece]) -> List<Piece> {
  codes = split_with(line, trial.letters) else panic("the code is in a new split")
  gained = reading.spell_out(line, codes)
  if gained == other { panic("the other reading doesn't have the code") }
  gained
}

// `last_day` is the latest log date on which it could happen, if it takes a retired code.
pub data Clash is Json { reading: Reading, last_day: Date? }

fn future_clash(trial: Trial) -> Clash? {
  if clash_on(trial, none) is some(reading) { return Clash { reading, last_day: none } }

  // An earlier day has every code that a later one has, so the days with a clash come first.
  days = Set.of(trial.after.codes.values().filter_map(code => code.last_day)).keys().sorted()
  count = days.partition_point(day => clash_on(trial, day) is not none)
  last_day = try days[..count].last()
  Clash { reading: clash_on(trial, last_day) else panic("that day has one"), last_day }
}

// The shortest clash in a remark of this day, or with none, among the codes that aren't retired.
fn clash_on(trial: Trial, day: Date?) -> Reading? {
  var book = copy trial.after
  book.codes.retain((_, code) => if day is some(it) {
    code.is_used_on(it)
  } else {
    code.last_day is none
  })

  text = try shortest_clash(book.codes.keys().map(letters => Text(letters)), trial.letters)

  // If no code that's left is retired, any day will do.
  line = Line { book, day: day else time.date(Moment.epoch()), text }
  with_new_code(trial, line, reading.read(line))
}
