// Which invented year is open, how far it has been read, and how long the callback period is.
import ./rules/ledger { Ledger }
import ./rules/visit { Day }
import ./sample/year

const days_per_step = 10
const step_time = 500ms

pub var sample = 1
pub var period: Size = 30
pub var today: Day = year.last_day
pub var is_replaying = false

live logbook = year.logbook_of(@sample)
pub live firm = @logbook.firm
pub live span = @logbook.span
pub live books = Ledger(@logbook.visits, @today, @period)

pub fn open_sample(number: Int) { @sample = number }
pub fn set_period(days: Size) { @period = days }

// Choosing a day by hand takes over from a replay.
pub fn go_to(day: Day) {
  @is_replaying = false
  @today = day
}

pub fn pause() { @is_replaying = false }

// From the end, a replay goes back to just after the first jobs began to count, or to the first day
// if the records stop before that.
pub fn play() {
  start = @period + days_per_step
  if @today >= @span.last_day {
    @today = if start < @span.last_day { start } else { 0 }
  }

  @is_replaying = true
}

task replay {
  run while @is_replaying

  while @today < @span.last_day {
    await sleep(step_time)
    @today = min(@today + days_per_step, @span.last_day)
  }

  @is_replaying = false
}
