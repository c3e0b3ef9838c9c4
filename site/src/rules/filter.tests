import ./examples { batch, easy, hard }
import ../sample/cast

const jobs = batch(cast.rosa, hard, 1, 1)
  + batch(cast.rosa, hard, 2, 1, missing: cast.coupling)
  + batch(cast.dean, easy, 4, 0)
  + batch(cast.dean, easy, 8, 3, missing: cast.cartridge)

fn count_after(clicks: [Choice]) -> Int {
  var filter = Filter()
  for choice in clicks { filter = filter.toggling(choice) }
  filter.apply(jobs).size
}

test "each choice picks out its own jobs" {
  expect count_after([]) == 15
  expect count_after([:job_type(cast.repipe)]) == 3
  expect count_after([:age(:modern)]) == 12
  expect count_after([:supply(:stocked)]) == 5
  expect count_after([:supply(:missing(cast.cartridge))]) == 8
}

test "choices from different groups combine, and those from one group replace each other" {
  expect count_after([:age(:modern), :supply(:stocked)]) == 4
  expect count_after([:age(:modern), :job_type(cast.repipe)]) == 0
  expect count_after([:age(:modern), :age(:prewar)]) == 3
}

test "a second click takes back only that choice" {
  expect count_after([:age(:modern), :supply(:stocked), :age(:modern)]) == 5
}

test "a preview keeps the other groups' choices" {
  filter = Filter().choosing(:supply(:stocked)).choosing(:age(:modern))
  previews = filter.previews(jobs)
  expect previews.get(:supply(:missing(cast.cartridge))) == Record { jobs: 8, callbacks: 3 }
  expect previews.get(:supply(:missing(cast.coupling))) is none
}
