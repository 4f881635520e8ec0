// The form that reads a remark as it's typed, and saves it.
import drafts
import editing { Draft }
import time { Date }
import widgets/toasts
import ../../share/book { Book }
import ../../share/reading
import ../../share/shorthand { RemarkText }
import ../../share/splits { Line }
import ../../src/remarks { Entry }
import ./layout { Field }
import ./readings { FullReading }
import ./today
import ./welcome { Sonde }

// The date of the last remark that was saved, unless that was today's. It stays for the next one,
// since a page of an old log has many remarks from one day.
var old_day: Date? = none

pub view Reader(book: Book) {
  live usual_day = @old_day else today.date
  var draft = Draft<Entry>.blank().preset((edit entry) => entry.logged_on.set(@usual_day))
  live day = @draft.logged_on.value() else @usual_day
  var last_seen_today = today.date
  var is_day_typed = false

  // A draft that has been begun keeps its preset, and text is often left here overnight.
  task move_on_at_midnight {
    restart on today.date
    await sleep(1s)  // An untouched draft takes the new preset meanwhile, which isn't an edit.
    if not @is_day_typed and @day == @last_seen_today and @day < today.date {
      @draft.logged_on.set(today.date)
    }

    @last_seen_today = today.date
  }

  <form
    class="reader"
    edits={edit @draft}
    key={1}
    on.submit={
      (text, logged_on) = (shorthand.tidy(@draft.text.text()), @day)
      _ = await Server.remarks.save(form)
      toasts.show("{text} is in the log.", kind: :success)
      @old_day = if logged_on < today.date { logged_on } else { none }
      @is_day_typed = false
      form.reset()
      Window.focus("remark")
    }
  >
    <div class="sky">
      <Sonde class="drifting"/>
      <h1>"What does the log say?"</h1>
      <div>
        <input
          id="remark"
          class="shorthand"
          aria-label="Remark"
          placeholder="Type a remark"
          value={edit @draft.text}
          required
          autofocus
          autocomplete="off"
          autocapitalize="characters"
          spellcheck="false"
        />
      </div>
    </div>
    <LiveReading book={book} day={@day} typed={@draft.text.text()}/>
    <div class="details">
      <Field
        label="Log date (UTC)"
        type="date"
        required
        value={edit @draft.logged_on}
        on.input={@is_day_typed = true}
      />
      <Field
        label="Flight or note"
        placeholder="Optional"
        value={edit @draft.note}
        autocomplete="off"
      />
      <button class="primary">"Save to the log"</button>
    </div>
    <div class="kept"><drafts.Autosave name="remark"/></div>
  </form>
}

// `chosen` is the reading that it's settled as, if any.
pub view LiveReading(book: Book, day: Date, typed: Str, chosen: [Text] = []) {
  <div class="live-reading" aria-live="polite">
    if RemarkText.of(shorthand.tidy(typed)) is some(remark) {
      line = Line { book, day, text: remark }
      <FullReading reading={reading.settle(line, chosen) else reading.read(line)}/>
    } else if typed.is_blank() {
      <p class="muted">"It's split into codes and spelled out here as you type."</p>
    } else {
      <p class="danger">{shorthand.remark_hint}</p>
    }
  </div>
}
