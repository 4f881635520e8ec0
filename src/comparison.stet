// Picks the readings that a review shows of a remark, before and after the approval.
import json { Json }
import time { Date }
import ../share/reading { Piece, Reading, is_reading }
import ../share/splits { Line }
import ./effect { Effect, Trial }
import ./impact { Affected }
import ./impact_spec { is_comparison, shows_new_code }
import ./reliance { split_with }
import ./state { Remark }

pub data Comparison is Json {
  key id: Text,
  text: Text,
  logged_on: Date,
  note: Text,
  effect: Effect,
  before: Reading,
  after: Reading,
}

pub fn compare(trial: Trial, affected: Affected) -> Comparison {
  claim is_comparison(result, affected, trial)

  Affected { id, remark, effect } = affected
  Comparison {
    id,
    text: remark.text,
    logged_on: remark.logged_on,
    note: remark.note,
    effect,
    before: remark.read(trial.before),
    after: read_after(trial, remark),
  }
}

fn read_after(trial: Trial, remark: Remark) -> Reading {
  claim remark.reads_as(trial.after, result) and shows_new_code(result, trial)

  with_new_code(trial, remark.line(trial.after), remark.read(trial.after))
}

// The usual two readings may both leave out the proposed code. The second then makes way for one
// that has it.
pub fn with_new_code(trial: Trial, line: Line, usual: Reading) -> Reading {
  proved require is_reading(line, usual)
  claim is_reading(line, result) and shows_new_code(result, trial)
  claim result.verdict() == usual.verdict()
  claim if usual is :settled(chosen, _) { result is :settled(kept, _) and kept == chosen }

  match usual {
    :settled(chosen, _) => :settled(chosen, gained_reading(trial, line, chosen))
    :ambiguous(first, second, _) if not (first + second).any(it => it.letters == trial.letters) =>
      :ambiguous(first, gained_reading(trial, line, first), true)
    else => usual
  }
}

fn gained_reading(trial: Trial, line: Line, other: [Piece]) -> List<Piece> {
  codes = split_with(line, trial.letters) else panic("the code is in a new split")
  gained = reading.spell_out(line, codes)
  if gained == other { panic("the other reading doesn't have the code") }
  gained
}
