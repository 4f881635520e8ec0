// What it means for a review to be right. The claims in impact.stet and reviews.stet use these
// terms, and none of this runs.
import ../share/book { Code }
import ../share/shorthand { Letters }
import ./effect { Effect, Trial }
import ./impact { Affected, EffectCount }
import ./state { Remark, State }

// Whether it compares the saved book with one that differs only in having this code.
pub spec fn is_trial(trial: Trial, db: State, letters: Letters, code: Code) -> Bool {
  trial.letters == letters
    and trial.after.codes.get(letters) == code
    and every other: Letters { trial.before.codes.get(other) == db.codes.row(other) }
}

// Whether `all` has each remark of the log that the code makes a difference to, once, and no other.
pub spec fn are_affected(all: [Affected], log: [(Text, Remark)], trial: Trial) -> Bool {
  all.all_distinct(it => it.id)
    and every (id, remark) in log { is_listed(all, trial, id, remark) }
    and every it in all {
      log.has((it.id, it.remark)) and trial.effect(it.remark.logged_on, it.remark.text) == it.effect
    }
    and every effect: Effect {
      all.count(it => it.effect == effect) == count_with(log, trial, effect)
    }
}

pub spec fn is_listed(all: [Affected], trial: Trial, id: Text, remark: Remark) -> Bool {
  effect = trial.effect(remark.logged_on, remark.text) else return true
  all.has(Affected { id, remark, effect })
}

// Whether these give each effect that any saved remark would have, once, with how many would.
pub spec fn are_counts(counts: [EffectCount], db: State, trial: Trial) -> Bool {
  log = db.remarks.entries()
  counts.all_distinct(it => it.effect)
    and every it in counts {
      it.count > 0 and it.count == count_with(log, trial, it.effect)
    }
    and every effect: Effect {
      count_with(log, trial, effect) == 0 or any it in counts { it.effect == effect }
    }
}

spec fn count_with(log: [(Text, Remark)], trial: Trial, effect: Effect) -> Int {
  log.count(((_, remark)) => trial.effect(remark.logged_on, remark.text) == effect)
}
