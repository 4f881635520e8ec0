// What the pages of a review add up to. None of this runs.
part of reviews

import ../share/reading
import ./impact_spec { is_left_alone }
import ./state { Proposal, Remark }

pub spec fn are_all_pages(pages: [Impact], db: State, trial: Trial) -> Bool {
  pages.size > 0 and every i, page in pages {
    page.page_count == pages.size and is_impact(page, db, trial, i + 1)
  }
}

pub spec fn is_on_a_page(pages: [Impact], id: Text) -> Bool {
  any page in pages {
    any it in page.remarks { it.id == id }
  }
}

// A chief who turns every page meets every saved remark whose splits would change, or that would
// come to rely on the code.
pub proof fn pages_miss_nothing(
  pages: [Impact],
  db: State,
  trial: Trial,
  id: Text,
  remark: Remark,
) {
  require are_all_pages(pages, db, trial), db.remarks.row(id) == remark
  claim is_on_a_page(pages, id) or is_left_alone(remark, trial.before, trial.after)

  all = impact.affected(db, trial)
  if all.find_where(it => it.id == id) is some(at) {
    prove is_impact(pages[0], db, trial, 1) and pages[0].page_count == pages.size
    prove pages[at / impact.page_size].remarks[at % impact.page_size].id == id
  }
}

// They meet none twice.
pub proof fn pages_repeat_nothing(pages: [Impact], db: State, trial: Trial, p: Size, q: Size) {
  require are_all_pages(pages, db, trial), p < pages.size, q < pages.size
  claim every i, one in pages[p].remarks {
    every j, other in pages[q].remarks { one.id != other.id or (p == q and i == j) }
  }
}

// And each one that they meet is in the log, under a heading that fits its readings.
pub proof fn pages_invent_nothing(page: Impact, db: State, trial: Trial, number: Int) {
  require is_impact(page, db, trial, number)
  claim every it in page.remarks {
    db.remarks.row(it.id) is some(remark)
      and remark.text == it.text
      and remark.reads_as(trial.before, it.before)
      and remark.reads_as(trial.after, it.after)
      and it.before.verdict() == it.effect.before
      and it.after.verdict() == it.effect.after
  }

  all = impact.affected(db, trial)
  prove every i, it in page.remarks {
    it.before.verdict() == it.effect.before and it.after.verdict() == it.effect.after
  } by {
    remark = all[(page.page - 1) * impact.page_size + i].remark
    reading.has_one_verdict(remark.line(trial.before), it.before.verdict(), it.effect.before)
    reading.has_one_verdict(remark.line(trial.after), it.after.verdict(), it.effect.after)
  }
}

// ## The list of waiting proposals

spec fn all_waiting(db: State) -> [(Text, Proposal)] {
  db.proposals.entries().filter(((_, saved)) => saved.outcome is none)
}

// Whether it's the page that was asked for, or the nearest, with the right counts for each.
pub spec fn is_waiting_page(shown: WaitingPage, db: State, wanted_page: Int) -> Bool {
  all = all_waiting(db)
  first = (shown.page - 1) * waiting_page_size
  shown.page_count == max(1, (all.size + waiting_page_size - 1) / waiting_page_size)
    and shown.page == max(1, min(wanted_page, shown.page_count))
    and shown.items.size == min(waiting_page_size, all.size - first)
    and every i, it in shown.items { it.proposal.id == all[first + i].0 }
    and every it in shown.items {
      db.proposals.row(it.proposal.id) is some(saved)
        and saved.outcome is none
        and are_counts(it.counts, db, impact.trial_of(db, saved))
    }
}

// A chief who turns every page meets every proposal that's waiting.
pub proof fn no_proposal_is_missed(pages: [WaitingPage], db: State, id: Text, saved: Proposal) {
  require pages.size > 0, db.proposals.row(id) == saved, saved.outcome is none
  require every i, page in pages {
    page.page_count == pages.size and is_waiting_page(page, db, i + 1)
  }

  claim any page in pages {
    any it in page.items { it.proposal.id == id }
  }

  all = all_waiting(db)
  if all.find_where(it => it.0 == id) is some(at) {
    prove is_waiting_page(pages[0], db, 1) and pages[0].page_count == pages.size
    prove pages[at / waiting_page_size].items[at % waiting_page_size].proposal.id == id
  }
}
