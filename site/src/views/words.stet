// How figures and verdicts are put into words.
import ../rules/filter { Choice, Filter }
import ../rules/tally { Tally, Verdict }
import ../rules/visit { Plumber }

pub table verdict(of: Verdict) -> Str {
  :above       => "Needs support"
  :as_expected => "Within luck"
  :below       => "Better than expected"
  :too_few     => "Too few jobs"
}

pub fn count(number: Int, noun: Str) -> Text {
  "{number.with_commas()} {noun}{if number == 1 { "" } else { "s" }}"
}

pub fn comparison(tally: Tally) -> Text {
  "{count(tally.callbacks, "callback")} against {tally.expected().to_fixed(1)} expected"
}

// A raw callback rate. With no jobs there isn't one.
pub fn rate(callbacks: Int, jobs: Int) -> Text {
  if jobs == 0 { "–" } else { "{(100.0 * F64(callbacks) / F64(jobs)).to_fixed(1)}%" }
}

// Says which jobs are showing.
pub fn scope(chosen: Filter) -> Text {
  if chosen.choices.is_empty() {
    "All work"
  } else {
    chosen.choices.map(choice_in_full).join(" · ")
  }
}

fn choice_in_full(choice: Choice) -> Text {
  match choice {
    :age(age) => "Built {age.label.lower_ascii()}"
    :supply(:missing(part)) => "{part.label} missing"
    :job_type(_) | :supply(:stocked) => choice.label()
  }
}

// Joins items as in "a, b and c".
pub fn series(items: [Text]) -> Text {
  last = items.last() else return ""
  if items.size == 1 { last } else { "{items[..items.size - 1].join(", ")} and {last}" }
}

pub fn names(plumbers: [Plumber]) -> Text { series(plumbers.map(one => "{one.first_name}")) }
