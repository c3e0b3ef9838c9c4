import ./examples { batch, easy, hard }

const stocked = batch(:june, easy, 100, 10) + batch(:rosa, hard, 100, 40)

fn advice(short: List<Job>) -> List<(Part, F64, List<Plumber>)> {
  shortages(short, stocked + short).map(one => (one.part, one.tally.excess(), one.vans_to_load))
}

expect advice([]).is_empty()

test "a costly part goes on the vans that keep lacking it" {
  short = batch(:omar, easy, 35, 15, missing: :cartridge)
    + batch(:walt, easy, 3, 1, missing: :cartridge)
    + batch(:ines, easy, 2, 0, missing: :cartridge)
  expect advice(short) == [(:cartridge, 12.0, [:omar, :walt])]
}

test "a part isn't blamed for the hard jobs that it's used on" {
  expect advice(batch(:rosa, hard, 50, 21, missing: :coupling)) == [(:coupling, 1.0, [])]
}

test "the costliest part comes first, but isn't recommended on a few jobs" {
  short =
    batch(:omar, easy, 90, 10, missing: :trap) + batch(:omar, easy, 20, 20, missing: :wax_ring)
  expect advice(short) == [(:wax_ring, 18.0, []), (:trap, 1.0, [])]
}

test "thirty jobs are enough, even if they're spread over every van" {
  short = Plumber.all.flat_map(van => batch(van, easy, 3, 2, missing: :trap))
  expect advice(short) == [(:trap, 17.0, Plumber.all.list())]
  expect advice(short[1..].list())[0].2.is_empty()
}

test "a part isn't recommended if no like job had its parts" {
  short = batch(:omar, hard, 40, 40, missing: :coupling)
  found = shortages(short, short + batch(:june, easy, 100, 10))
  expect found.map(one => (one.tally.excess(), one.vans_to_load.size)) == [(0.0, 0)]
}

test "a van's order has what it lacked three times or more, most often first and then by the list" {
  jobs = batch(:omar, easy, 3, 0, missing: :wax_ring)
    + batch(:omar, easy, 2, 2, missing: :cartridge)
    + batch(:walt, easy, 9, 9, missing: :cartridge)
    + batch(:omar, hard, 3, 1, missing: :coupling)
    + batch(:omar, easy, 4, 0, missing: :trap)
  expect often_lacked(:omar, stocked + jobs).map(one => (one.part, one.times))
    == [(:trap, 4), (:coupling, 3), (:wax_ring, 3)]
  expect often_lacked(:june, stocked + jobs).is_empty()
}
