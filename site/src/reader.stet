// The form that reads a remark as it's typed, and saves it.
import time { Date }
import widgets/toasts
import ../../share/book { Book }
import ../../share/reading
import ../../share/shorthand { RemarkText }
import ../../share/splits { Line }
import ../../src/remarks
import ./layout { Field }
import ./readings { FullReading }
import ./today
import ./welcome { Sonde }

// These outlive the form, so that someone can look up or propose a code and then come back.
var text = ""
var note = ""

// This also stays after a save, since a page of the log has many remarks from one day.
var chosen_day: Date? = none

pub view Reader(book: Book) {
  live day = @chosen_day else today.date

  // allow(unchecked-edit): it adds a remark, and only suggests today's date.
  <form
    class="reader"
    data-never-store=""
    on.submit={
      _ = await Server.remarks.save(form)
      toasts.show("{shorthand.tidy(@text)} is in the log.", kind: :success)
      (@text, @note) = ("", "")
      Window.focus("remark")
    }
  >
    <div class="sky">
      <Sonde class="drifting"/>
      <h1>"What does the log say?"</h1>
      <div>
        <input
          id="remark"
          name="text"
          class="shorthand"
          aria-label="Remark"
          placeholder="Type a remark"
          value={edit @text}
          required
          autofocus
          autocomplete="off"
          autocapitalize="characters"
          spellcheck="false"
        />
      </div>
    </div>
    <LiveReading book={book} day={@day} typed={@text}/>
    <div class="details">
      <Field
        label="Log date (UTC)"
        name="logged_on"
        type="date"
        required
        value="{@day}"
        on.input={@chosen_day = Date.parse(value) else @chosen_day}
      />
      <Field
        label="Flight or note"
        name="note"
        placeholder="Optional"
        value={edit @note}
        autocomplete="off"
      />
      <button class="primary">"Save to the log"</button>
    </div>
  </form>
}

pub view LiveReading(book: Book, day: Date, typed: Str) {
  <div class="live-reading" aria-live="polite">
    if RemarkText.of(shorthand.tidy(typed)) is some(remark) {
      <FullReading reading={reading.read(Line { book, day, text: remark })}/>
    } else if typed.is_blank() {
      <p class="muted">"It's split into codes and spelled out here as you type."</p>
    } else {
      <p class="danger">{shorthand.remark_hint}</p>
    }
  </div>
}
