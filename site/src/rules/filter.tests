import ./examples { batch, easy, hard }
import ../sample/cast

const jobs = batch(cast.rosa, hard, 1, 1)
  + batch(cast.rosa, hard, 2, 1, missing: cast.coupling)
  + batch(cast.dean, easy, 4, 0)
  + batch(cast.dean, easy, 8, 3, missing: cast.cartridge)

fn filter_after(clicks: [Choice], from_day: Int? = none) -> Filter {
  var choices = Choices()
  for choice in clicks { choices = choices.toggling(choice) }
  Filter { choices, from_day }
}

fn count_after(clicks: [Choice]) -> Int { filter_after(clicks).apply(jobs).size }

test "each choice picks out its own jobs" {
  expect count_after([]) == 15
  expect count_after([:job_type(cast.repipe)]) == 3
  expect count_after([:age(:modern)]) == 12
  expect count_after([:supply(:stocked)]) == 5
  expect count_after([:supply(:missing(cast.cartridge))]) == 8
}

test "choices from different groups combine, and those from one group replace each other" {
  expect count_after([:age(:modern), :supply(:stocked)]) == 4
  expect count_after([:age(:modern), :job_type(cast.repipe)]) == 0
  expect count_after([:age(:modern), :age(:prewar)]) == 3
}

test "a second click takes back only that choice" {
  expect count_after([:age(:modern), :supply(:stocked), :age(:modern)]) == 5
}

test "a preview keeps the other groups' choices" {
  previews = filter_after([:supply(:stocked), :age(:modern)]).previews(jobs)
  expect previews.get(:supply(:missing(cast.cartridge))) == Record { jobs: 8, callbacks: 3 }
  expect previews.get(:supply(:missing(cast.coupling))) is none
}

const dated = batch(cast.rosa, hard, 1, 1, day: 9)
  + batch(cast.rosa, easy, 2, 1, day: 9)
  + batch(cast.dean, easy, 4, 3, day: 10)
  + batch(cast.dean, hard, 8, 0, day: 11)

// How many jobs come before the day to count from, and how many from it on.
fn split_by(filter: Filter) -> (Int, Int) { (filter.earlier(dated).size, filter.apply(dated).size) }

test "the day to count from is itself counted, and may be outside the records" {
  splits = [-5, 9, 10, 11, 12].map(day => split_by(Filter { from_day: day }))
  expect splits == [(0, 15), (0, 15), (3, 12), (7, 8), (15, 0)]
  expect split_by(Filter {}) == (0, 15)
}

test "the choices apply on both sides of that day" {
  expect split_by(filter_after([:age(:modern)], from_day: 10)) == (2, 4)
  expect split_by(filter_after([:age(:modern)], from_day: 11)) == (6, 0)
  expect split_by(filter_after([:age(:modern), :age(:modern)], from_day: 10)) == (3, 12)
}

test "a preview counts from that day too" {
  previews = Filter { from_day: 10 }.previews(dated)
  expect previews.get(:age(:modern)) == Record { jobs: 4, callbacks: 3 }
}
