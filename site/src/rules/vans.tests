import ./examples { batch, easy, hard }
import ../sample/cast

const stocked = batch(cast.june, easy, 100, 10) + batch(cast.rosa, hard, 100, 40)

fn advice(without: List<Job>) -> List<(Part, F64, List<Plumber>)> {
  shortages(without, stocked + without, cast.firm)
    .map(one => (one.part, one.tally.excess(), one.vans_to_load))
}

expect advice([]).is_empty()

test "a costly part goes on the vans that keep lacking it" {
  without = batch(cast.omar, easy, 35, 15, missing: cast.cartridge)
    + batch(cast.walt, easy, 3, 1, missing: cast.cartridge)
    + batch(cast.ines, easy, 2, 0, missing: cast.cartridge)
  expect advice(without) == [(cast.cartridge, 12.0, [cast.omar, cast.walt])]
}

test "a part isn't blamed for the hard jobs that it's used on" {
  expect advice(batch(cast.rosa, hard, 50, 21, missing: cast.coupling))
    == [(cast.coupling, 1.0, [])]
}

test "the costliest part comes first, but isn't recommended on a few jobs" {
  without = batch(cast.omar, easy, 90, 10, missing: cast.trap)
    + batch(cast.omar, easy, 20, 20, missing: cast.wax_ring)
  expect advice(without) == [(cast.wax_ring, 18.0, []), (cast.trap, 1.0, [])]
}

test "thirty jobs are enough, even if they're spread over every van" {
  without = cast.firm.plumbers.flat_map(van => batch(van, easy, 3, 2, missing: cast.trap))
  expect advice(without) == [(cast.trap, 17.0, cast.firm.plumbers)]
  expect advice(without[1..].list())[0].2.is_empty()
}

test "a costly part that no van lacked three times goes on every van that lacked it" {
  crew = List.filled_by(17, at => Plumber { full_name: "Van {at}", short_name: "Van {at}" })
  firm = Firm(crew, cast.firm.job_types, cast.firm.ages, cast.firm.parts)
  twice = crew[..15].flat_map(van => batch(van, easy, 2, 2, missing: cast.trap))
  once = batch(crew[15], easy, 1, 0, missing: cast.trap)
  expect vans_for(twice + once, firm) == crew[..16]
  expect vans_for(twice[1..].list(), firm).is_empty()

  // As soon as one van has lacked it three times, it's the only one.
  expect vans_for(twice + once + batch(crew[4], easy, 1, 0, missing: cast.trap), firm) == [crew[4]]
}

fn vans_for(without: List<Job>, firm: Firm) -> List<Plumber> {
  shortages(without, stocked + without, firm)[0].vans_to_load
}

test "a part isn't recommended if no like job had its parts" {
  without = batch(cast.omar, hard, 40, 40, missing: cast.coupling)
  found = shortages(without, without + batch(cast.june, easy, 100, 10), cast.firm)
  expect found.map(one => (one.tally.excess(), one.vans_to_load.size)) == [(0.0, 0)]
}

test "a van's order has what it lacked three times or more, most often first and then by the list" {
  jobs = batch(cast.omar, easy, 3, 0, missing: cast.wax_ring)
    + batch(cast.omar, easy, 2, 2, missing: cast.cartridge)
    + batch(cast.walt, easy, 9, 9, missing: cast.cartridge)
    + batch(cast.omar, hard, 3, 1, missing: cast.coupling)
    + batch(cast.omar, easy, 4, 0, missing: cast.trap)
  expect often_lacked(cast.omar, stocked + jobs, cast.firm).map(one => (one.part, one.times))
    == [(cast.trap, 4), (cast.coupling, 3), (cast.wax_ring, 3)]
  expect often_lacked(cast.june, stocked + jobs, cast.firm).is_empty()
}
