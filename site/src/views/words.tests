import messages
import time
import ../rules/filter { Choices }
import ../rules/visit { Part }
import ../sample/year

with Intl = messages.English {}

test "advice for a van that never lacked one part three times names none" {
  tally = Tally { jobs: 4, callbacks: 4, expected_millionths: 0 }
  expect advice(:check_van(tally, [])) == "Check the van’s stock."
}

test "advice that's cut short counts the parts that it leaves out" {
  tally = Tally { jobs: 9, callbacks: 9, expected_millionths: 0 }
  support =
    Support.check_van(tally, ["A", "B", "C"].map(label => Lack { part: Part { label }, times: 3 }))
  expect advice(support, most_parts: 2)
    == "Check the van’s stock. It lacked: A (3), B (3) and 1 more."
  expect advice(support, most_parts: 3)
    == "Check the van’s stock. It lacked: A (3), B (3) and C (3)."
}

test "places are spelled right for a crew of thirty" {
  expect [1, 2, 3, 4, 11, 12, 13, 20, 21, 22, 23, 30].map(ordinal).join(" ")
    == "1st 2nd 3rd 4th 11th 12th 13th 20th 21st 22nd 23rd 30th"
}

test "names needn't be in ASCII" {
  expect initial(Plumber { full_name: "Émile Roux", short_name: "Émile" }) == "É"
  expect in_sentence(JobType { label: "Égouts" }) == "égouts"
}

test "the help on a missing part lists every word for no part" {
  expect wanted(:missing)
    == "the name of one part that the van lacked, or else “none”, “Nothing missing”, “N/A”, “no” or “-”, or leave it empty"
}

test "an unknown age isn't worded as a date" {
  choices = Choices().choosing(:age(:unknown))
  expect scope(Filter { choices }, year.span) == "Building age unknown"
}

test "the date that's counted from shows its year outside the records, or if they span years" {
  span = Span { first_date: time.Date { year: 2026, month: 1, day: 5 }, last_day: 10 }
  expect [-1, 0, 10, 11].map(day => scope(Filter { from_day: day }, span)) == [
    "All work · from Jan 4, 2026",
    "All work · from Jan 5",
    "All work · from Jan 15",
    "All work · from Jan 16, 2026",
  ]
  stocked = Filter { choices: Choices().choosing(:supply(:stocked)), from_day: 0 }
  expect scope(stocked, Span { ..span, last_day: 400 }) == "Nothing missing · from Jan 5, 2026"
}

test "dates show their year just if the records span calendar years" {
  first_date = time.Date { year: 2025, month: 12, day: 20 }
  expect date(1, Span { first_date, last_day: 11 }) == "Dec 21"
  expect date(1, Span { first_date, last_day: 12 }) == "Dec 21, 2025"
}

test "a callback period may end past the last date that can be written" {
  first_date = time.Date { year: 9999, month: 12, day: 31 }
  expect end_of_period(0, 30, Span { first_date, last_day: 0 }) == "the year 10000"
}
