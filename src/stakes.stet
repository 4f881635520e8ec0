// What an approval depends on. It's refused if any of this has changed since the review.
import json { Json }
import ./clash { future_clash }
import ./comparison { compare }
import ./effect { Effect, Trial }
import ./fingerprint
import ./impact { Affected }

// What the chief was shown when they pressed Approve.
pub data Stakes { proposal_id: Text, fingerprint: Text, clash_fingerprint: Text }

pub fn Stakes.new(proposal_id: Str, trial: Trial, all: [Affected]) -> Stakes {
  Stakes { proposal_id, fingerprint: of_remarks(trial, all), clash_fingerprint: of_clash(trial) }
}

// What the chief's decision depends on, for one remark. Its comparison is hashed, since a whole
// log's readings would take a lot of memory. The count shows a settlement that has been undone too.
pub data Stake is Json {
  id: Text,
  text: Text,
  effect: Effect,
  settling_count: Int,
  comparison_hash: Text,
}

pub fn at_stake(trial: Trial, all: [Affected]) -> List<Stake> {
  all.map(it => Stake {
    id: it.id,
    text: it.remark.text,
    effect: it.effect,
    settling_count: it.remark.settling_count,
    comparison_hash: fingerprint.of(compare(trial, it)),
  })
}

// The fingerprint of every remark in the review, on all of its pages.
pub fn of_remarks(trial: Trial, all: [Affected]) -> Text { fingerprint.of(at_stake(trial, all)) }

// The fingerprint of the warning of a clash, or of the lack of one.
pub fn of_clash(trial: Trial) -> Text { fingerprint.of(future_clash(trial)) }
