// Which night it is, and the nights' halls. Each takes a moment to make, so that waits until it's
// opened or has flames to show.
import time { Date }
import worker
import ./halls/levels { Level }
import ./halls/nightly

pub var today = date_now()
pub var made = Map<Date, Level>()

pub fn date_now() -> Date { time.date(Clock.now() + 1m * Window.utc_offset_minutes()) }

// A timer set for midnight would be late if the device had slept, or changed its time zone.
task follow_the_date {
  loop {
    _ = await Window.next_frame()
    if @today != date_now() { @today = date_now() }
  }
}

pub fn level(date: Date) -> Level {
  if not @made.has(date) { @made[date] = nightly.level(date) }
  @made[date]
}

// A month of halls takes seconds, so they're made where they won't hold up a press.
pub fn make_in_background(date: Date) {
  if @made.has(date) { return }
  if await worker.run(() => nightly.level(date)) is some(level) {
    @made[date] = level
  } else {
    _ = await Window.next_frame()
    _ = level(date)
  }
}
