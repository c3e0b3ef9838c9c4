// Which invented year or file is open, how far it has been read, and how long the callback period
// is.
import ./file/intake { Intake }
import ./rules/ledger { Ledger }
import ./rules/visit { Day }
import ./sample/year

const days_per_step = 10
const step_time = 500ms

pub data OpenFile { name: Text, intake: Intake }

pub var file: OpenFile? = none
pub var sample = 1
pub var period: Size = 30
pub var today: Day = year.last_day
pub var is_replaying = false

// Goes up whenever another firm's visits are shown, so that a view with state can start over.
pub var openings = 0

live logbook = if @file is some(file) { file.intake.logbook } else { year.logbook_of(@sample) }
pub live firm = @logbook.firm
pub live span = @logbook.span
pub live books = Ledger(@logbook.visits, @today, @period)

// Shows a file, or else the first invented year, up to its last day.
pub fn show(take file: OpenFile?) {
  @file = file
  @sample = 1
  @openings += 1
  go_to(@span.last_day)
}

pub fn open_sample(number: Int) { @sample = number }
pub fn set_period(days: Size) { @period = days }

// Choosing a day by hand takes over from a replay.
pub fn go_to(day: Day) {
  @is_replaying = false
  @today = day
}

pub fn pause() { @is_replaying = false }

// From the end, a replay goes back to just after the first jobs began to count, or to the first day
// if the records stop before that.
pub fn play() {
  start = @period + days_per_step
  if @today >= @span.last_day {
    @today = if start < @span.last_day { start } else { 0 }
  }

  @is_replaying = true
}

task replay {
  run while @is_replaying

  while @today < @span.last_day {
    await sleep(step_time)
    @today = min(@today + days_per_step, @span.last_day)
  }

  @is_replaying = false
}
