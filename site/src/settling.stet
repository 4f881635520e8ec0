// How a saved remark reads, with the buttons that settle it or reopen it.
import calls
import icons { Icon }
import locale
import ../../share/reading
import ../../share/shorthand { RemarkText }
import ../../share/splits { Line }
import ../../src/codes
import ../../src/logbook { RemarkPage }
import ../../src/settlements { Choice }
import ../../src/state { Note }
import ./layout { Field }
import ./reading_picker { ReadingPicker }
import ./readings { FullReading, Split }

// While the remark is being corrected, this shows only a choice that hasn't been sent.
pub view ReadingCard(remark: RemarkPage, is_correcting: Bool) {
  <div class="card stack reading-card">
    if not is_correcting {
      <FullReading reading={remark.reading}/>
      if remark.settlement is some(it) {
        <p class="settlement">
          "Settled by {it.by} on {locale.date_time(it.at)}."
          if not it.reason.is_blank() { " " <span class="reason">"“{it.reason}”"</span> }
        </p>
      }
    }
    if remark.may_change and remark.reading.verdict() is :ambiguous | :settled {
      // New letters or a new date drop a choice. Stet quotes the reason as its form goes.
      <Settling key={remark.seen.rewrite_count} remark={remark} is_correcting={is_correcting}/>
    }
  </div>
}

view Settling(remark: RemarkPage, is_correcting: Bool) {
  live decision = calls.deciding_on(remark.seen)
  live latest_book = Server.codes.whole_book()
  live day = remark.saved.entry.logged_on
  var is_picking = false
  var picked: List<Text>? = none

  fn settle(reason: Note) {
    codes = @picked else return
    await Server.settlements.settle(@decision.seen, Choice { codes, reason })
    @picked = none
  }

  (some(book), some(text)) = (@latest_book, RemarkText.of(remark.saved.entry.text)) else return

  preview = reading.settle(Line { book, day: @day, text }, @picked else [])

  if preview is some(:settled(pieces, _)) {
    <form class="choice" key={remark.saved.id} on.submit={await settle(form)}>
      <h2>"Your choice"</h2>
      <Split pieces={pieces}/>
      <Field label="Reason" name="reason" placeholder="Optional" autocomplete="off" autofocus/>
      <footer hidden={is_correcting}>
        <button type="button" on.click={@picked = none}>"Cancel"</button>
        <button class="primary" disabled={is_correcting}>"Settle it"</button>
      </footer>
    </form>
  } else if not is_correcting {
    <div class="row">
      <button on.click={@is_picking = true}>
        <Icon name={icons.pin}/>
        if remark.settlement is none { "Choose its reading" } else { "Choose another reading" }
      </button>
      if remark.settlement is not none {
        <button class="ghost" on.click={await Server.settlements.reopen(@decision.seen)}>
          <Icon name={icons.pin_off}/>"Reopen"
        </button>
      }
    </div>
  }
  if @is_picking {
    <ReadingPicker
      key={text}
      book={book}
      day={@day}
      text={text}
      on.pick={(@picked, @is_picking) = (value, false)}
      on.close={@is_picking = false}
    />
  }
}
