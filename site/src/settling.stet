// How a saved remark reads, with the buttons that settle it or reopen it.
import calls { Seen }
import icons { Icon }
import locale
import ../../share/book { Book }
import ../../share/reading { Piece }
import ../../share/shorthand { RemarkText }
import ../../share/splits { Line }
import ../../src/codes
import ../../src/logbook { RemarkPage }
import ../../src/remarks { Entry }
import ../../src/settlements { Choice, SeenRemark }
import ../../src/state { Note }
import ./layout { Field }
import ./reading_picker { ReadingPicker }
import ./readings { FullReading, Split }

pub view SavedReading(remark: RemarkPage) {
  <FullReading reading={remark.reading}/>
  if remark.settlement is some(it) {
    <p class="settlement">
      "Settled by {it.by} on {locale.date_time(it.at)}."
      if not it.reason.is_blank() { " " <span class="reason">"“{it.reason}”"</span> }
    </p>
  }
}

// The reading of a remark that this person may settle. While the remark is being corrected, all
// that stays is a choice that hasn't been sent.
pub view SettlingCard(remark: RemarkPage, is_correcting: Bool) {
  live decision = calls.deciding_on(remark.seen)
  live latest_book = Server.codes.whole_book()
  live entry = remark.saved.entry
  var is_picking = false
  var picked: List<Text> = []
  live unsent = if @latest_book is some(book) { as_chosen(book, @entry, @picked) } else { none }

  <div class="card stack reading-card">
    if not is_correcting {
      <SavedReading remark={remark}/>
      if @latest_book is not none and @unsent is none {
        <SettlingButtons
          is_settled={remark.settlement is not none}
          on.choose={@is_picking = true}
          on.reopen={await Server.settlements.reopen(@decision.seen)}
        />
      }
    }
    if @unsent is some(pieces) {
      <ChoiceForm
        seen={@decision.seen}
        pieces={pieces}
        can_send={not is_correcting}
        on.close={@picked = []}
      />
    }
    if @is_picking and @latest_book is some(book) and RemarkText.of(@entry.text) is some(text) {
      <ReadingPicker
        key={text}
        book={book}
        day={@entry.logged_on}
        text={text}
        on.pick={(@picked, @is_picking) = (value, false)}
        on.close={@is_picking = false}
      />
    }
  </div>
}

// Spells out these codes, or returns none if they aren't one of the remark's readings.
fn as_chosen(book: Book, entry: Entry, codes: [Text]) -> List<Piece>? {
  text = try RemarkText.of(entry.text)
  line = Line { book, day: entry.logged_on, text }
  some(:settled(pieces, _)) = reading.settle(line, codes) else return none
  pieces
}

view SettlingButtons(is_settled: Bool, on.choose, on.reopen) {
  <div class="row">
    <button on.click={on.choose()}>
      <Icon name={icons.pin}/>
      if is_settled { "Choose another reading" } else { "Choose its reading" }
    </button>
    if is_settled {
      <button class="ghost" on.click={await on.reopen()}>
        <Icon name={icons.pin_off}/>"Reopen"
      </button>
    }
  </div>
}

view ChoiceForm(seen: Seen<SeenRemark>, pieces: [Piece], can_send: Bool, on.close) {
  fn settle(reason: Note) {
    await Server.settlements.settle(seen, Choice { codes: pieces.map(it => it.letters), reason })
    await on.close()
  }

  <form class="choice" key={seen.value.id} on.submit={await settle(form)}>
    <h2>"Your choice"</h2>
    <Split pieces={pieces}/>
    <Field label="Reason" name="reason" placeholder="Optional" autocomplete="off" autofocus/>
    // With no button at all, Enter would still send it.
    <footer hidden={not can_send}>
      <button type="button" on.click={on.close()}>"Cancel"</button>
      <button class="primary" disabled={not can_send}>"Settle it"</button>
    </footer>
  </form>
}
