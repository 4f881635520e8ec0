// One proposal, with what it would do to the log. The chief decides here.
import calls
import locale
import widgets/dialog { Dialog }
import widgets/toasts
import ../../src/decisions
import ../../src/impact { EffectCount }
import ../../src/proposals { ShownOutcome, ShownProposal }
import ../../src/reviews { Review }
import ../../src/state { Ending }
import ./impact_view { ImpactView, count_of, made_ambiguous }
import ./layout { CodeHeading, Station }

view ReviewScreen(id: Text, edit page: Int = 1) at "/proposals/{id}" in Station {
  live review = await Server.reviews.one(id, @page)
  live proposal = @review.proposal

  <title>"Proposal: {@proposal.letters}"</title>
  <CodeHeading letters={@proposal.letters} meaning={@proposal.meaning} topic={@proposal.topic}>
    "Proposed by {@proposal.author} on {locale.moment_date(@proposal.proposed_at)}"
  </CodeHeading>
  if not @proposal.reason.is_blank() { <p class="reason">"“{@proposal.reason}”"</p> }
  if @proposal.outcome is some(outcome) {
    <Ended proposal={@proposal} outcome={outcome}/>
  } else {
    <div class="with-aside">
      <div class="stack">
        <h2>"If it were approved"</h2>
        if @review.obstacle is some(why) {
          <p class="alert warning">"It can't be approved. {why}"</p>
        }
        if @review.impact is some(impact) { <ImpactView impact={impact} on.page={@page = value}/> }
      </div>
      <aside class="card stack">
        if @review.may_decide {
          <DecisionForm review={@review}/>
        } else {
          <h2>"Waiting for the chief"</h2>
          <p class="muted">"It isn't used to read remarks until the chief approves it."</p>
        }
        if @review.may_withdraw { <WithdrawButton proposal={@proposal}/> }
      </aside>
    </div>
  }
}

pub table ending_label(ending: Ending) -> Str {
  :approved  => "Approved"
  :declined  => "Declined"
  :withdrawn => "Withdrawn"
}

view Ended(proposal: ShownProposal, outcome: ShownOutcome) {
  <div class="card stack outcome">
    <h2>"{ending_label(outcome.ending)} by {outcome.by} on {locale.moment_date(outcome.at)}"</h2>
    if not outcome.reply.is_blank() { <p>"“{outcome.reply}”"</p> }
    <div class="row">
      if outcome.ending is :approved {
        <a class="button" href="/codes/{proposal.letters}">"See it in the code book"</a>
      }
      <a class="button" href="/proposals">"All proposals"</a>
    </div>
  </div>
}

view DecisionForm(review: Review) {
  live decision = calls.deciding_on(review.stakes)
  live letters = review.proposal.letters
  live counts = review.impact?.counts else []
  var reply = ""
  var is_asking = false

  fn confirm_and_approve() {
    if count_of(@counts, [:makes_clear_ambiguous]) > 0 {
      @is_asking = true
      return
    }

    harmed = made_ambiguous(@counts)
    if harmed > 0 {
      question = "Approve {@letters}, and make {harmed.with_noun("remark", "remarks")} ambiguous?"
      detail = "They'll rely on it from then on, so retiring it won't make them clear."
      if not await dialog.confirm(question, detail: detail, accept: "Approve anyway") { return }
    }

    await approve(false)
  }

  fn approve(keeps_readings: Bool) {
    @is_asking = false
    await Server.decisions.approve(@decision.seen, @reply, keeps_readings)
    toasts.show("{@letters} is in the code book.", kind: :success)
  }

  <h2>"Your decision"</h2>
  <label>
    "Reply"
    <textarea value={edit @reply} maxlength="200" placeholder="Optional"></textarea>
  </label>
  <div class="row">
    if review.obstacle is none {
      <button class="primary" on.click={await confirm_and_approve()}>"Approve"</button>
    }
    <button on.click={await Server.decisions.decline(review.proposal.id, @reply)}>"Decline"</button>
  </div>
  if @is_asking {
    <KeepOrLeave
      letters={@letters}
      counts={@counts}
      on.answer={await approve(value)}
      on.close={@is_asking = false}
    />
  }
}

// Its answer is whether to keep the readings.
view KeepOrLeave(letters: Str, counts: [EffectCount], on.answer: Bool, on.close) {
  live clear = count_of(counts, [:makes_clear_ambiguous])
  live unexplained = count_of(counts, [:makes_unexplained_ambiguous])

  <Dialog aria-label="Approve {letters}" on.close={on.close()}>
    <div class="stack">
      <h2>"{letters} would make {@clear.with_noun("clear remark", "clear remarks")} ambiguous"</h2>
      <p>
        "If you keep their readings, each is settled in your name as it reads now. "
        "Either way they'll rely on {letters}, so retiring it won't make them clear."
      </p>
      if @unexplained > 0 {
        <p>
          "It makes {@unexplained.with_noun("unexplained remark", "unexplained remarks")} ambiguous too, whichever you choose."
        </p>
      }
      <button class="primary" on.click={await on.answer(true)}>
        "Approve, and keep their readings"
      </button>
      <button on.click={await on.answer(false)}>"Approve, and leave them ambiguous"</button>
      <button class="ghost" autofocus on.click={on.close()}>"Cancel"</button>
    </div>
  </Dialog>
}

view WithdrawButton(proposal: ShownProposal) {
  <button
    class="link"
    on.click={
      if await dialog.confirm("Withdraw {proposal.letters}?", accept: "Withdraw") {
        await Server.proposals.withdraw(proposal.id)
      }
    }
  >
    "Withdraw my proposal"
  </button>
}
