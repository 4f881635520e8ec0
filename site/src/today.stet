// Today's date in UTC, which the log goes by.
import time

var today = time.date(Clock.now())

// The desk is left open from one shift to the next.
task follow_the_clock {
  loop {
    await sleep(30s)
    @today = time.date(Clock.now())
  }
}

pub live date = @today
