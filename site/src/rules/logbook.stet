// A firm's visits, whether they were invented or read from a file.
import time
import ./visit { Day, Firm, Visit }

// The days that the records cover, from day 0 to `last_day`.
pub data Span { first_date: time.Date, last_day: Day }

// A day may be outside the records, as when a job's callback period ends. It's none outside the
// years 0 to 9999.
pub fn Span.try_date_of(self, day: Int) -> time.Date? { @first_date.plus_days(day) }

// It's negative for a date before the records.
pub fn Span.day_of(self, date: time.Date) -> Int {
  claim @try_date_of(result) == date

  time.days_between(@first_date, date)
}

pub fn Span.date_of(self, day: Day) -> time.Date {
  @try_date_of(day) else panic("every day of the records has a date")
}

pub fn Span.crosses_years(self) -> Bool { @date_of(@last_day).year != @first_date.year }

pub data Logbook { firm: Firm, span: Span, visits: List<Visit> }
