// How figures and verdicts are put into words.
import locale
import unicode
import ../file/entries { words_for_no_part }
import ../file/intake { Intake }
import ../file/refusal { Limit }
import ../file/sheet { Column }
import ../rules/advice { Support }
import ../rules/filter { Choice, Filter }
import ../rules/logbook { Span }
import ../rules/norms { Record }
import ../rules/tally { Tally, Verdict }
import ../rules/vans { Lack }
import ../rules/visit { Day, JobType, Plumber }

pub table verdict(of: Verdict) -> Str {
  :above       => "Needs support"
  :as_expected => "Within luck"
  :below       => "Better than expected"
  :too_few     => "Too few jobs"
}

pub fn count(number: Int, noun: Str) -> Text {
  "{number.with_commas()} {noun}{if number == 1 { "" } else { "s" }}"
}

pub fn record(of: Record) -> Text {
  "{count(of.callbacks, "callback")} on {count(of.jobs, "job")}"
}

pub fn expected(tally: Tally) -> Text { tally.expected().to_fixed(1) }

pub fn comparison(tally: Tally) -> Text {
  "{count(tally.callbacks, "callback")} against {expected(tally)} expected"
}

pub fn rate(callbacks: Int, jobs: Int) -> Text { percent(F64(callbacks), jobs) }
pub fn expected_rate(tally: Tally) -> Text { percent(tally.expected(), tally.jobs) }

fn percent(callbacks: F64, jobs: Int) -> Text {
  if jobs == 0 { "–" } else { "{(100.0 * callbacks / F64(jobs)).to_fixed(1)}%" }
}

pub fn ratio(tally: Tally) -> Text {
  if tally.ratio().is_finite() { "{tally.ratio().to_fixed(2)}×" } else { "∞×" }
}

// Says which jobs are showing.
pub fn scope(chosen: Filter, span: Span) -> Text {
  work = if chosen.choices.made.is_empty() {
    "All work"
  } else {
    chosen.choices.made.map(choice_in_full).join(" · ")
  }

  if chosen.from_day is some(day) { "{work} · from {any_date(day, span)}" } else { work }
}

// A date outside the records always shows its year.
fn any_date(day: Int, span: Span) -> Text {
  if 0 <= day <= span.last_day { return date(day, span) }
  locale.date(span.try_date_of(day) else panic("the day was worked out from a date"))
}

fn choice_in_full(choice: Choice) -> Text {
  match choice {
    :age(:unknown) => "Building age unknown"
    :age(age) => "Built {age.label.lower_ascii()}"
    :supply(:missing(part)) => "{part.label} missing"
    :job_type(_) | :supply(:stocked) => choice.label()
  }
}

// Joins items as in "a, b and c".
pub fn series(items: [Text], conjunction: Str = "and") -> Text {
  last = items.last() else return ""
  if items.size == 1 { last } else { "{items[..items.size - 1].join(", ")} {conjunction} {last}" }
}

pub fn names(plumbers: [Plumber]) -> Text { series(plumbers.map(one => "{one.short_name}")) }

pub fn in_sentence(job_type: JobType) -> Text { unicode.lower(job_type.label) }

pub fn initial(plumber: Plumber) -> Text { unicode.first_graphemes(plumber.short_name, 1) }

// Tells a plumber's marks apart in the markup.
pub fn tag(plumber: Plumber) -> Text { unicode.lower(plumber.short_name) }

pub fn roughly(amount: F64, noun: Str) -> Text {
  "about {count(amount.round().to_int_clamped(), noun)}"
}

pub fn ordinal(place: Int) -> Text {
  if place % 100 is 11..=13 { return "{place}th" }
  match place % 10 {
    1 => "{place}st"
    2 => "{place}nd"
    3 => "{place}rd"
    else => "{place}th"
  }
}

// With `most_parts`, it names just that many of a van's parts, and counts the rest.
pub fn advice(support: Support, most_parts: Size? = none) -> Text {
  match support {
    :restock(_, lacked) => "Restock the van.{parts(lacked, most_parts)}"
    :check_van(_, lacked) => "Check the van’s stock.{parts(lacked, most_parts)}"
    :coach(weakest, some(mentor)) =>
      "Pair with {mentor.short_name} on {in_sentence(weakest.job_type)}."
    :coach(weakest, none) => "Offer training on {in_sentence(weakest.job_type)}."
    :review => "Go through the callbacks together."
  }
}

fn parts(lacked: [Lack], most: Size?) -> Text {
  if lacked.is_empty() { return "" }
  var items = lacked.first_items(most else lacked.size).map(one => "{one.part.label} ({one.times})")
  if items.size < lacked.size { items.push("{lacked.size - items.size} more") }
  " It lacked: {series(items)}."
}

pub fn signed(difference: F64) -> Text {
  digits = difference.abs().to_fixed(1)
  if digits == "0.0" { digits } else if difference > 0.0 { "+{digits}" } else { "−{digits}" }
}

expect [signed(2.26), signed(-0.04), signed(-3.0)] == ["+2.3", "0.0", "−3.0"]
expect series(["a", "b", "c"]) == "a, b and c"

pub fn date(day: Day, span: Span) -> Text {
  locale.date(span.date_of(day), style: if span.crosses_years() { :medium } else { :month_and_day })
}

// A file's dates may go up to 9999-12-31, which is the last that a Date can hold. So a job's
// callback period can end on a day that has none.
pub fn end_of_period(day: Day, period: Size, span: Span) -> Text {
  if span.try_date_of(day + period) is none { "the year 10000" } else { date(day + period, span) }
}

pub fn notice(of: Intake) -> Text {
  visits = count(of.logbook.visits.size, "visit")
  "Read {count(of.rows, "row")}: {visits}, {of.repeated.with_commas()} repeated, {of.booked_ahead.with_commas()} booked ahead."
}

pub fn limit(of: Limit) -> Text { "{of.most.with_commas()} {of.noun}" }

// What belongs in each column of a file.
pub table wanted(column: Column) -> Text {
  :date     => "a real date, in the form 2026-01-31"
  :address  => "the address"
  :fixture  => "the fixture, such as Kitchen sink"
  :job_type => "the type of job, such as Faucets"
  :plumber  => "the plumber’s name"
  :age      => "a four-digit year, “Before 1940”, “1940–1969”, “1970–1999”, “Since 2000” or “Unknown”, or leave it empty"
  :missing  => "the name of one part that the van lacked, or else {any_of(words_for_no_part)}, or leave it empty"
  :planned  => "“yes” or “no”, or leave it empty for no"
}

fn any_of(options: [Text]) -> Text { series(options.map(one => "“{one}”"), conjunction: "or") }
