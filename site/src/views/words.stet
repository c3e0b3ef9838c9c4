// How figures and verdicts are put into words.
import locale
import unicode
import ../rules/filter { Choice, Filter }
import ../rules/norms { Record }
import ../rules/tally { Tally, Verdict }
import ../rules/team { Support }
import ../rules/vans { Lack }
import ../rules/visit { Day, Plumber }
import ../sample/year

pub table verdict(of: Verdict) -> Str {
  :above       => "Needs support"
  :as_expected => "Within luck"
  :below       => "Better than expected"
  :too_few     => "Too few jobs"
}

pub fn count(number: Int, noun: Str) -> Text {
  "{number.with_commas()} {noun}{if number == 1 { "" } else { "s" }}"
}

pub fn record(of: Record) -> Text {
  "{count(of.callbacks, "callback")} on {count(of.jobs, "job")}"
}

pub fn comparison(tally: Tally) -> Text {
  "{count(tally.callbacks, "callback")} against {tally.expected().to_fixed(1)} expected"
}

pub fn rate(callbacks: Int, jobs: Int) -> Text { percent(F64(callbacks), jobs) }
pub fn expected_rate(tally: Tally) -> Text { percent(tally.expected(), tally.jobs) }

fn percent(callbacks: F64, jobs: Int) -> Text {
  if jobs == 0 { "–" } else { "{(100.0 * callbacks / F64(jobs)).to_fixed(1)}%" }
}

pub fn ratio(tally: Tally) -> Text {
  if tally.ratio().is_finite() { "{tally.ratio().to_fixed(2)}×" } else { "∞×" }
}

// Says which jobs are showing.
pub fn scope(chosen: Filter) -> Text {
  if chosen.choices.is_empty() {
    "All work"
  } else {
    chosen.choices.map(choice_in_full).join(" · ")
  }
}

fn choice_in_full(choice: Choice) -> Text {
  match choice {
    :age(age) => "Built {age.label.lower_ascii()}"
    :supply(:missing(part)) => "{part.label} missing"
    :job_type(_) | :supply(:stocked) => choice.label()
  }
}

// Joins items as in "a, b and c".
pub fn series(items: [Text]) -> Text {
  last = items.last() else return ""
  if items.size == 1 { last } else { "{items[..items.size - 1].join(", ")} and {last}" }
}

pub fn names(plumbers: [Plumber]) -> Text { series(plumbers.map(one => "{one.short_name}")) }

// Tells a plumber's marks apart in the markup.
pub fn tag(plumber: Plumber) -> Text { unicode.lower(plumber.short_name) }

pub fn roughly(amount: F64, noun: Str) -> Text {
  "about {count(amount.round().to_int_clamped(), noun)}"
}

// The roster is far too short for a 21st place.
pub fn ordinal(place: Int) -> Text {
  match place {
    1 => "1st"
    2 => "2nd"
    3 => "3rd"
    else => "{place}th"
  }
}

pub fn advice(support: Support) -> Text {
  match support {
    :restock(_, lacked) => "Restock the van.{parts(lacked)}"
    :check_van(_, lacked) => "Check the van’s stock.{parts(lacked)}"
    :coach(weakest, some(mentor)) =>
      "Pair with {mentor.short_name} on {weakest.job_type.label.lower_ascii()}."
    :coach(weakest, none) => "Offer training on {weakest.job_type.label.lower_ascii()}."
    :review => "Go through the callbacks together."
  }
}

fn parts(lacked: [Lack]) -> Text {
  if lacked.is_empty() { return "" }
  " It lacked: {series(lacked.map(one => "{one.part.label} ({one.times})"))}."
}

pub fn signed(difference: F64) -> Text {
  digits = difference.abs().to_fixed(1)
  if digits == "0.0" { digits } else if difference > 0.0 { "+{digits}" } else { "−{digits}" }
}

expect [signed(2.26), signed(-0.04), signed(-3.0)] == ["+2.3", "0.0", "−3.0"]
expect series(["a", "b", "c"]) == "a, b and c"

pub fn date(day: Day) -> Text { locale.date(year.date_of(day), style: :month_and_day) }
