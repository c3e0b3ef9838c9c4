// Which invented year is open, how far it has been read, and how long the callback period is.
import ./rules/ledger { Ledger }
import ./rules/visit { Day }
import ./sample/cast
import ./sample/year { last_day }

const days_per_step = 10
const step_time = 500ms

pub var sample = 1
pub var period: Size = 30
pub var today: Day = last_day
pub var is_replaying = false

pub live firm = cast.firm
live visits = year.invent(@sample)
pub live books = Ledger(@visits, @today, @period)

pub fn open_sample(number: Int) { @sample = number }
pub fn set_period(days: Size) { @period = days }

// Choosing a day by hand takes over from a replay.
pub fn go_to(day: Day) {
  @is_replaying = false
  @today = day
}

pub fn pause() { @is_replaying = false }

// From the year's end, a replay goes back to just after the first jobs began to count.
pub fn play() {
  if @today >= last_day { @today = @period + days_per_step }
  @is_replaying = true
}

task replay {
  run while @is_replaying

  while @today < last_day {
    await sleep(step_time)
    @today = min(@today + days_per_step, last_day)
  }

  @is_replaying = false
}
