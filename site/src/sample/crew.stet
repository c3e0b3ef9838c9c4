// The invented plumbers' real habits. The dashboard never sees these, and has to find them from the
// visits alone.
import random { Rng }
import ../rules/visit { JobType, Kind, Part, Plumber }
import ./cast
import ./town

// `workload` is a relative share of the calls. `grit` is above zero for someone who's sent to the
// hard jobs, and below for someone who's spared them. `slips` scales the chance of a callback.
pub table Role | workload: F64 | grit: F64 | slips: F64 | first_day: Int {
  ace          | 0.16          | 2.6       | 0.62       | 0
  weak_spot    | 0.8           | -1.1      | 1.0        | 0
  bare_van     | 1.05          | -0.3      | 0.95       | 0
  all_rounder  | 1.6           | 0.1       | 0.95       | 0
  old_hand     | 0.9           | 0.7       | 0.95       | 0
  light_duties | 0.6           | -0.9      | 0.9        | 0
  part_timer   | 0.3           | -0.1      | 1.0        | 0
  careful      | 1.1           | -0.1      | 0.85       | 0
  hasty        | 0.65          | 0.0       | 1.15       | 0
  newcomer     | 0.5           | -0.3      | 3.0        | 310
}

// `weakness` is a job type that they never learned properly, and `unstocked` has the parts that
// their van seldom carries.
pub data Member { plumber: Plumber, role: Role, weakness: JobType?, unstocked: List<Part> }

// Deals out the roles. Unshuffled, they go down the roster, so that Rosa is the ace.
pub fn hire(edit rng: Rng, is_shuffled: Bool) -> List<Member> {
  var roles = Role.all.list()
  if is_shuffled { rng.shuffle(edit roles) }
  List.filled_by(roles.size, at => member(edit rng, cast.firm.plumbers[at], roles[at]))
}

fn member(edit rng: Rng, plumber: Plumber, role: Role) -> Member {
  weakness = if role == :weak_spot { rng.choice([cast.toilet, cast.drain]) } else { none }
  unstocked: List<Part> = match role {
    :ace | :weak_spot => []
    :bare_van => [cast.cartridge, cast.coupling, cast.thermocouple]
    else => rng.sample([cast.trap, cast.trap, cast.fill_valve, cast.wax_ring, cast.cartridge], 1)
  }

  Member { plumber, role, weakness, unstocked }
}

// How likely the office is to send this plumber, relative to the others.
pub fn Member.pull(self, kind: Kind, day: Int) -> F64 {
  if day < @role.first_day { return 0.0 }
  @role.workload * (town.difficulty(kind) / 0.1).pow(@role.grit)
}

pub fn Member.chance_of_lacking(self, part: Part) -> F64 {
  if not @unstocked.has(part) { 0.008 } else if @role == :bare_van { 0.55 } else { 0.22 }
}

pub fn Member.chance_of_callback(self, kind: Kind, missing: Part?) -> F64 {
  untrained = if @weakness == kind.job_type { 0.22 } else { 0.0 }
  makeshift = missing.map(part => town.makeshift_risks[part]) else 0.0
  town.difficulty(kind) * @role.slips + untrained + makeshift
}
