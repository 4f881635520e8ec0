// The part of the desk's form that shows how the remark reads, and lets its author choose a
// reading.
import editing { Draft }
import icons { Icon }
import time { Date }
import ../../share/book { Book }
import ../../share/reading
import ../../share/shorthand { RemarkText }
import ../../share/splits { Line }
import ../../src/settlements { Choice }
import ./desk_date { log_date }
import ./layout { Field }
import ./live_reading { LiveReading }
import ./reading_picker { ReadingPicker }

// A choice that stopped fitting. Its reason is as it was typed, so it may be too long for a Choice.
pub data Dropped { codes: List<Text>, reason: Text }

// `dropped` has the last choice that stopped fitting, until that's dismissed.
pub view ReadingAndChoice(
  book: Book,
  typed: Str,
  date: log_date,
  edit choice: Draft<Choice?>,
  edit dropped: Dropped?,
) {
  // An unfinished date may become any day, so it mustn't take a code away from a choice.
  live day = if @choice.is_on() and date.is_unfinished {
    day_with_every_code(book) else date.day
  } else {
    date.day
  }

  <LiveReading book={book} day={@day} typed={typed} chosen={chosen_codes(@choice)}/>
  <Choosing book={book} day={@day} typed={typed} choice={edit @choice} on.drop={@dropped = value}/>
  if @dropped is some(it) {
    <DroppedNotice dropped={it} on.dismiss={@dropped = none}/>
  }
}

// It's none if no code is retired, when any day has them all.
fn day_with_every_code(book: Book) -> Date? {
  book.codes.values().filter_map(code => code.last_day).min()
}

// This doesn't depend on the reason, which may be too long for now.
fn chosen_codes(choice: Draft<Choice?>) -> List<Text> {
  if choice.is_on() { choice.codes.value() else [] } else { [] }
}

// Offers a choice of reading, while what's typed is ambiguous.
view Choosing(book: Book, day: Date, typed: Str, edit choice: Draft<Choice?>, on.drop: Dropped) {
  live text = RemarkText.of(shorthand.tidy(typed))
  live fits =
    @text is some(it) and Line { book, day, text: it }.rival_of(chosen_codes(@choice)) is not none
  var is_picking = false

  task drop_a_choice_that_no_longer_fits {
    run while @choice.is_on() and not @fits
    on.drop(Dropped { codes: chosen_codes(@choice), reason: @choice.reason.text() })
    @choice.set(none)
  }

  remark = @text else return

  if reading.verdict_of(Line { book, day, text: remark }) is not :ambiguous { return }
  <div class="choosing">
    if @fits {
      <Field label="Reason" placeholder="Optional" value={edit @choice.reason} autocomplete="off"/>
    }
    <button type="button" on.click={@is_picking = true}>
      <Icon name={icons.pin}/>
      if @fits { "Choose another" } else { "Choose its reading" }
    </button>
    if @fits {
      <button type="button" class="ghost" on.click={@choice.set(none)}>
        <Icon name={icons.pin_off}/>"Leave it ambiguous"
      </button>
    }
  </div>
  if @is_picking {
    <ReadingPicker
      key={remark}
      book={book}
      day={day}
      text={remark}
      on.pick={
        if @choice.is_on() {
          @choice.codes.set(value)
        } else {
          @choice.set(Choice { codes: value })
        }
        @is_picking = false
      }
      on.close={@is_picking = false}
    />
  }
}

view DroppedNotice(dropped: Dropped, on.dismiss) {
  <div class="alert warning dropped" role="alert">
    <span>
      "Your earlier choice, {dropped.codes.join(" ")}, was dropped because it no longer fitted the letters and the date."
      if not dropped.reason.is_blank() { " Its reason was “{dropped.reason}”." }
    </span>
    <button type="button" class="small" on.click={on.dismiss()}>"Dismiss"</button>
  </div>
}
