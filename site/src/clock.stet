// The device's time, for "today" and for countdowns. It never decides a post's status.
import locale
import time

pub var now = Clock.now()
pub live today = day_of(@now)

task tick {
  loop {
    await sleep(1m)
    @now = Clock.now()
  }
}

// The day on which this falls for the reader.
pub fn day_of(at: Moment) -> time.Date { locale.local_date(at) else time.date(at) }
