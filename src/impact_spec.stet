// What it means for a review to be right. The claims in impact.stet, comparison.stet and
// reviews.stet use these terms, and none of this runs.
import ../share/book { Book, Code }
import ../share/reading { Piece, Reading, is_verdict }
import ../share/shorthand { Letters }
import ./comparison { Comparison }
import ./effect { Effect, Trial }
import ./impact { Affected, EffectCount, Impact, page_size }
import ./reliance { is_relied_on }
import ./state { Remark, State }

// Whether it compares the saved book with one that differs only in having this code.
pub spec fn is_trial(trial: Trial, db: State, letters: Letters, code: Code) -> Bool {
  trial.letters == letters
    and trial.after.codes.get(letters) == code
    and every other: Letters { trial.before.codes.get(other) == db.codes.row(other) }
}

// Whether `all` has each remark of the log that the code makes a difference to, once, and no other.
pub spec fn are_affected(all: [Affected], log: [(Text, Remark)], trial: Trial) -> Bool {
  all.all_distinct(it => it.id)
    and every (id, remark) in log { is_listed(all, trial, id, remark) }
    and every it in all {
      log.has((it.id, it.remark))
        and trial.effect_on(it.remark) == it.effect
        and has_effect(it.remark, trial.before, trial.after, it.effect)
    }
    and every effect: Effect {
      all.count(it => it.effect == effect) == count_with(log, trial, effect)
    }
}

pub spec fn is_listed(all: [Affected], trial: Trial, id: Text, remark: Remark) -> Bool {
  effect = trial.effect_on(remark) else return is_left_alone(remark, trial.before, trial.after)
  all.has(Affected { id, remark, effect })
}

// Whether these give each effect that any saved remark would have, once, with how many would.
pub spec fn are_counts(counts: [EffectCount], db: State, trial: Trial) -> Bool {
  log = db.remarks.entries()
  counts.all_distinct(it => it.effect)
    and every it in counts {
      it.count > 0 and it.count == count_with(log, trial, it.effect)
    }
    and every effect: Effect {
      count_with(log, trial, effect) == 0 or any it in counts { it.effect == effect }
    }
}

spec fn count_with(log: [(Text, Remark)], trial: Trial, effect: Effect) -> Int {
  log.count(((_, remark)) => trial.effect_on(remark) == effect)
}

// Whether it has this remark, and how it reads with each of the two books.
pub spec fn is_comparison(shown: Comparison, it: Affected, trial: Trial) -> Bool {
  remark = it.remark
  (shown.id, shown.effect) == (it.id, it.effect)
    and shown.text == remark.text
    and shown.logged_on == remark.logged_on
    and shown.note == remark.note
    and remark.reads_as(trial.before, shown.before)
    and remark.reads_as(trial.after, shown.after)
    and shows_new_code(shown.after, trial)
}

// Whether, if it has two readings, one has the proposed code. A settled remark's is the one that
// wasn't chosen.
pub spec fn shows_new_code(shown: Reading, trial: Trial) -> Bool {
  match shown {
    :settled(_, other) => has_code(other, trial.letters)
    :ambiguous(first, second, _) =>
      has_code(first, trial.letters) or has_code(second, trial.letters)
    :clear(_) | :unexplained(_) => true
  }
}

spec fn has_code(pieces: [Piece], letters: Letters) -> Bool {
  pieces.map(piece => piece.letters).has(letters)
}

// Whether it's the page of `all` that was asked for, or the nearest if there's no such page.
pub spec fn is_page(shown: Impact, all: [Affected], trial: Trial, wanted_page: Int) -> Bool {
  first = (shown.page - 1) * page_size
  shown.page_count == max(1, (all.size + page_size - 1) / page_size)
    and shown.page == max(1, min(wanted_page, shown.page_count))
    and shown.remarks.size == min(page_size, all.size - first)
    and every i, it in shown.remarks { is_comparison(it, all[first + i], trial) }
}

pub spec fn is_impact(shown: Impact, db: State, trial: Trial, wanted_page: Int) -> Bool {
  all = impact.affected(db, trial)
  shown.letters == trial.letters
    and shown.log_size == db.remarks.entries().size
    and are_counts(shown.counts, db, trial)
    and are_affected(all, db.remarks.entries(), trial)
    and is_page(shown, all, trial, wanted_page)
    and if shown.clash is some(it) { shows_new_code(it.reading, trial) } else { true }
}

pub spec fn has_same_splits(remark: Remark, before: Book, after: Book) -> Bool {
  every codes: List<Text> {
    remark.line(before).is_split(codes) == remark.line(after).is_split(codes)
  }
}

// Whether it has the splits that it had, and relies on the same codes.
pub spec fn is_left_alone(remark: Remark, before: Book, after: Book) -> Bool {
  has_same_splits(remark, before, after) and every letters: Letters {
    is_relied_on(remark.line(before), letters) == is_relied_on(remark.line(after), letters)
  }
}

pub spec fn has_effect(remark: Remark, before: Book, after: Book, effect: Effect) -> Bool {
  is_verdict(remark.line(before), effect.before)
    and is_verdict(remark.line(after), effect.after)
    and (effect is :stays_settled) == (remark.settlement is not none)
}
