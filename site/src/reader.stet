// The form that reads a remark as it's typed, and saves it.
import drafts
import editing { Draft }
import icons { Icon }
import time { Date }
import widgets/toasts
import ../../share/book { Book }
import ../../share/reading
import ../../share/shorthand { RemarkText }
import ../../share/splits { Line }
import ../../src/remarks { NewEntry }
import ../../src/settlements { Choice }
import ./layout { Field }
import ./reading_picker { ReadingPicker }
import ./readings { FullReading }
import ./today
import ./welcome { Sonde }

// The date of the last remark that was saved, unless that was today's. It stays for the next one,
// since a page of an old log has many remarks from one day.
var old_day: Date? = none

pub view Reader(book: Book) {
  live usual_day = @old_day else today.date
  var draft = Draft<NewEntry>.blank().preset((edit entry) => entry.logged_on.set(@usual_day))
  live day = @draft.logged_on.value() else @usual_day
  var last_seen_today = today.date
  var is_day_typed = false
  var dropped: Dropped? = none

  // An unfinished date may become any day, so it mustn't take a code away from a choice.
  live reading_day = if @draft.choice.is_on() and @draft.logged_on.value() is none {
    day_with_every_code(book) else @day
  } else {
    @day
  }

  // A draft that has been begun keeps its preset, and text is often left here overnight.
  task move_on_at_midnight {
    restart on today.date
    await sleep(1s)  // An untouched draft takes the new preset meanwhile, which isn't an edit.
    if not @is_day_typed and @day == @last_seen_today and @day < today.date {
      @draft.logged_on.set(today.date)
    }

    @last_seen_today = today.date
  }

  <form
    class="reader"
    edits={edit @draft}
    key={1}
    on.submit={
      (text, logged_on) = (shorthand.tidy(@draft.text.text()), @day)
      _ = await Server.remarks.save(form)
      toasts.show("{text} is in the log.", kind: :success)
      @old_day = if logged_on < today.date { logged_on } else { none }
      @is_day_typed = false
      @dropped = none
      form.reset()
      Window.focus("remark")
    }
  >
    <div class="sky">
      <Sonde class="drifting"/>
      <h1>"What does the log say?"</h1>
      <div>
        <input
          id="remark"
          class="shorthand"
          aria-label="Remark"
          placeholder="Type a remark"
          value={edit @draft.text}
          required
          autofocus
          autocomplete="off"
          autocapitalize="characters"
          spellcheck="false"
        />
      </div>
    </div>
    <LiveReading
      book={book}
      day={@reading_day}
      typed={@draft.text.text()}
      chosen={chosen_codes(@draft.choice)}
    />
    <Choosing
      book={book}
      day={@reading_day}
      typed={@draft.text.text()}
      choice={edit @draft.choice}
      on.drop={@dropped = value}
    />
    if @dropped is some(it) {
      <DroppedNotice dropped={it} on.dismiss={@dropped = none}/>
    }
    <div class="details">
      <Field
        label="Log date (UTC)"
        type="date"
        required
        value={edit @draft.logged_on}
        on.input={@is_day_typed = true}
      />
      <Field
        label="Flight or note"
        placeholder="Optional"
        value={edit @draft.note}
        autocomplete="off"
      />
      <button class="primary">"Save to the log"</button>
    </div>
    <div class="kept"><drafts.Autosave name="remark"/></div>
  </form>
}

// It's none if no code is retired, when any day has them all.
fn day_with_every_code(book: Book) -> Date? {
  book.codes.values().filter_map(code => code.last_day).min()
}

// This doesn't depend on the reason, which may be too long for now.
fn chosen_codes(choice: Draft<Choice?>) -> List<Text> {
  if choice.is_on() { choice.codes.value() else [] } else { [] }
}

// Offers a choice of reading, while what's typed is ambiguous.
view Choosing(book: Book, day: Date, typed: Str, edit choice: Draft<Choice?>, on.drop: Dropped) {
  live text = RemarkText.of(shorthand.tidy(typed))
  live fits =
    @text is some(it) and Line { book, day, text: it }.rival_of(chosen_codes(@choice)) is not none
  var is_picking = false

  task drop_a_choice_that_no_longer_fits {
    run while @choice.is_on() and not @fits
    on.drop(Dropped { codes: chosen_codes(@choice), reason: @choice.reason.text() })
    @choice.set(none)
  }

  remark = @text else return

  if reading.verdict_of(Line { book, day, text: remark }) is not :ambiguous { return }
  <div class="choosing">
    if @fits {
      <Field label="Reason" placeholder="Optional" value={edit @choice.reason} autocomplete="off"/>
    }
    <button type="button" on.click={@is_picking = true}>
      <Icon name={icons.pin}/>
      if @fits { "Choose another" } else { "Choose its reading" }
    </button>
    if @fits {
      <button type="button" class="ghost" on.click={@choice.set(none)}>
        <Icon name={icons.pin_off}/>"Leave it ambiguous"
      </button>
    }
  </div>
  if @is_picking {
    <ReadingPicker
      key={remark}
      book={book}
      day={day}
      text={remark}
      on.pick={
        if @choice.is_on() {
          @choice.codes.set(value)
        } else {
          @choice.set(Choice { codes: value })
        }
        @is_picking = false
      }
      on.close={@is_picking = false}
    />
  }
}

// A choice that stopped fitting. Its reason is as it was typed, so it may be too long for a Choice.
data Dropped { codes: List<Text>, reason: Text }

view DroppedNotice(dropped: Dropped, on.dismiss) {
  <div class="alert warning dropped" role="alert">
    <span>
      "Your earlier choice, {dropped.codes.join(" ")}, was dropped because it no longer fitted the letters and the date."
      if not dropped.reason.is_blank() { " Its reason was “{dropped.reason}”." }
    </span>
    <button type="button" class="small" on.click={on.dismiss()}>"Dismiss"</button>
  </div>
}

// `chosen` is the reading that it's settled as, if any.
pub view LiveReading(book: Book, day: Date, typed: Str, chosen: [Text] = []) {
  <div class="live-reading" aria-live="polite">
    if RemarkText.of(shorthand.tidy(typed)) is some(remark) {
      line = Line { book, day, text: remark }
      <FullReading reading={reading.settle(line, chosen) else reading.read(line)}/>
    } else if typed.is_blank() {
      <p class="muted">"It's split into codes and spelled out here as you type."</p>
    } else {
      <p class="danger">{shorthand.remark_hint}</p>
    }
  </div>
}
