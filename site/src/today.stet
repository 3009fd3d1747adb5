// The reader's date. It decides what's called past or ahead, and never what falls short.
import locale
import time { DayNumber }

pub var day = current_day()

task follow_the_clock {
  loop {
    await sleep(1m)
    @day = current_day()
  }
}

fn current_day() -> DayNumber {
  now = Clock.now()
  (locale.local_date(now) else time.date(now)).day_number()
}
