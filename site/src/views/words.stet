// How figures and verdicts are put into words.
import ../rules/tally { Tally, Verdict }

pub table verdict(of: Verdict) -> Str {
  :above       => "Needs support"
  :as_expected => "Within luck"
  :below       => "Better than expected"
  :too_few     => "Too few jobs"
}

pub fn count(number: Int, noun: Str) -> Text {
  "{number.with_commas()} {noun}{if number == 1 { "" } else { "s" }}"
}

pub fn comparison(tally: Tally) -> Text {
  "{count(tally.callbacks, "callback")} against {tally.expected().to_fixed(1)} expected"
}
