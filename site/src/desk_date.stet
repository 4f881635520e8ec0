// The date in the desk's form: which one it starts with, and how it moves on at midnight.
import time { Date }
import ./today

// The date of the last remark that was saved, unless that was today's. It stays for the next one,
// since a page of an old log has many remarks from one day.
var earlier_day: Date? = none

pub live suggested = @earlier_day else today.date

// `entered` is the date in the field, and `on.move_on` has to put a new one there.
pub helper log_date(entered: Date?, on.move_on: Date) {
  pub live is_unfinished = entered is none
  pub live day = entered else @suggested
  var was_typed = false
  var last_seen_today = today.date

  // A draft that has been begun keeps its preset, and text is often left here overnight.
  task move_on_at_midnight {
    restart on today.date
    await sleep(1s)  // An untouched draft takes the new preset meanwhile, which isn't an edit.
    if not @was_typed and @day == @last_seen_today and @day < today.date { on.move_on(today.date) }
    @last_seen_today = today.date
  }

  pub fn mark_as_typed() { @was_typed = true }

  // Call this once a remark has been saved with that date.
  pub fn start_after(saved: Date) {
    @earlier_day = if saved < today.date { saved } else { none }
    @was_typed = false
  }
}
