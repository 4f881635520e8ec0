// What approving a code would do to the whole log: which remarks it affects, and a page of them.
import ../share/book { Code }
import ./clash { Clash, future_clash }
import ./comparison { Comparison, compare }
import ./effect { Effect, Trial }
import ./impact_spec { are_affected, are_counts, is_listed, is_page, is_trial, shows_new_code }
import ./paging { Page }
import ./state { Proposal, Remark, State }

pub fn code_of(proposal: Proposal) -> Code {
  Code { meaning: proposal.meaning, topic: proposal.topic }
}

pub fn trial_of(db: State, proposal: Proposal) -> Trial {
  spec code = Code { meaning: proposal.meaning, topic: proposal.topic, last_day: none }
  claim is_trial(result, db, proposal.letters, code)

  Trial(db.book(), proposal.letters, code_of(proposal))
}

pub data Affected { id: Text, remark: Remark, effect: Effect }

// The saved remarks that the code would make a difference to, by effect and then latest first.
pub fn affected(db: State, trial: Trial) -> List<Affected> {
  claim are_affected(result, db.remarks.entries(), trial)

  var log = db.remarks.all().to_list()
  log.reverse()
  affected_among(log, trial)
}

pub fn affected_among(log: [(Text, Remark)], trial: Trial) -> List<Affected> {
  proved require log.all_distinct(((id, _)) => id)
  claim are_affected(result, log, trial)

  // The harm comes first.
  claim every i in 1..result.size { Int(result[i - 1].effect) <= Int(result[i].effect) }

  var found = List<Affected>()
  for done, (id, remark) in log {
    invariant every (earlier_id, earlier) in log[..done] {
      is_listed(found, trial, earlier_id, earlier)
    }

    effect = trial.effect_on(remark) else continue
    found.push(Affected { id, remark, effect })
  }

  found.sort_by(it => (Int(it.effect), -it.remark.logged_on.day_number()))
  found
}

pub data EffectCount { key effect: Effect, count: Int }

// Leaves out the effects that no remark has.
pub fn counts(all: [Affected]) -> List<EffectCount> {
  claim every it in result {
    it.count > 0 and it.count == all.count(one => one.effect == it.effect)
  }

  claim every effect: Effect {
    all.count(it => it.effect == effect) == 0 or any it in result { it.effect == effect }
  }

  claim result.all_distinct(it => it.effect)

  Effect.all
    .map(effect => EffectCount { effect, count: all.count(it => it.effect == effect) })
    .filter(it => it.count > 0)
}

// The counts are of the whole log, and `remarks` is one page of it. `clash` is how a remark that
// could yet be typed in would read, if the code would let one of any date be read in two ways.
pub data Impact {
  letters: Text,
  log_size: Int,
  counts: List<EffectCount>,
  remarks: List<Comparison>,
  page: Size,
  page_count: Size,
  clash: Clash?,
}

pub const page_size = 15

pub fn Impact.new(db: State, trial: Trial, all: [Affected], wanted_page: Int) -> Impact {
  proved require are_affected(all, db.remarks.entries(), trial)
  claim result.log_size == db.remarks.entries().size and are_counts(result.counts, db, trial)
  claim result.letters == trial.letters and is_page(result, all, trial, wanted_page)
  claim if result.clash is some(it) { shows_new_code(it.reading, trial) }

  page = Page(all.size, page_size, wanted_page)
  Impact {
    letters: trial.letters,
    log_size: db.remarks.size(),
    counts: counts(all),
    remarks: all[page.start..page.end].map(it => compare(trial, it)),
    page: page.number,
    page_count: page.count,
    clash: future_clash(trial),
  }
}
