// Proposals, each with what it would do to the log. Everyone can see that, and not just the chief.
part review_proofs

import server/backend { User }
import ../share/book { Code, Meaning }
import ../share/shorthand { Letters }
import ./access
import ./effect { Trial }
import ./impact { EffectCount, Impact }
import ./impact_spec { are_counts, is_impact }
import ./paging { Page }
import ./proposals { ShownProposal, is_as_saved }
import ./stakes { Stakes }
import ./state { State }

// `obstacle` says why it can't be approved, as when a rival has taken its letters.
pub data Waiting { proposal: ShownProposal, counts: List<EffectCount>, obstacle: Text? }

pub data WaitingPage { items: List<Waiting>, page: Size, page_count: Size }

// Each proposal on a page is tried on the whole log, so this limits the work as well as the reply.
pub const waiting_page_size = 12

export query waiting(_user: User, db: State, page: Int) -> WaitingPage {
  claim succeeds and is_waiting_page(result, db, page)
  claim succeeds and every it in result.items { is_as_saved(it.proposal, db) }

  all = proposals.waiting(db)
  shown = Page(all.size, waiting_page_size, page)
  (book, log) = (db.book(), db.remarks.all().to_list())
  items = all[shown.start..shown.end].map(((id, saved)) => Waiting {
    proposal: proposals.shown(db, id, saved),
    counts: impact.counts(impact.affected_among(log, impact.trial_of(db, saved))),
    obstacle: book.obstacle(saved.letters, saved.meaning),
  })

  WaitingPage { items, page: shown.number, page_count: shown.count }
}

// `impact` is none if the proposal has ended, or has an obstacle.
pub data Review {
  proposal: ShownProposal,
  stakes: Stakes,
  obstacle: Text? = none,
  impact: Impact? = none,
  may_decide: Bool = false,
  may_withdraw: Bool = false,
}

export query one(user: User, db: State, id: Text, page: Int) -> Review {
  claim succeeds == (db.proposals.row(id) is not none)
  claim if succeeds { result.stakes.proposal_id == id }
  claim if succeeds {
    result.proposal.id == id and is_as_saved(result.proposal, db)
  }

  claim if succeeds and db.proposals.row(id) is some(proposal) {
    if proposal.outcome is none and db.book().obstacle(proposal.letters, proposal.meaning) is none {
      tried = impact.trial_of(db, proposal)
      result.impact is some(shown)
        and is_impact(shown, db, tried, page)
        and result.stakes.fingerprint == stakes.of_remarks(tried, impact.affected(db, tried))
        and result.stakes.clash_fingerprint == stakes.of_clash(tried)
    } else {
      result.impact is none and result.stakes.fingerprint == ""
    }
  }

  saved = access.proposal(db, id)
  var review = Review {
    proposal: proposals.shown(db, id, saved),
    stakes: Stakes { proposal_id: id, fingerprint: "", clash_fingerprint: "" },
  }

  if saved.outcome is not none { return review }

  review.may_decide = access.is_chief(user)
  review.may_withdraw = access.may_withdraw(user.id, saved)
  review.obstacle = db.book().obstacle(saved.letters, saved.meaning)
  if review.obstacle is not none { return review }

  trial = impact.trial_of(db, saved)
  affected = impact.affected(db, trial)
  review.stakes = Stakes(id, trial, affected)
  review.impact = Impact(db, trial, affected, page)
  review
}

// What a code would do, for someone who is still writing their proposal.
export query preview(
  _user: User,
  db: State,
  letters: Letters,
  meaning: Meaning,
  page: Int,
) -> Impact {
  claim succeeds
    and is_impact(result, db, Trial(db.book(), letters, Code { meaning, topic: :other }), page)

  trial = Trial(db.book(), letters, Code { meaning, topic: :other })
  Impact(db, trial, impact.affected(db, trial), page)
}
