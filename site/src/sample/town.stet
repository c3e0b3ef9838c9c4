// The invented town: its streets, and what tends to go wrong in them.
import ../rules/visit { BuildingAge, JobType, Kind, Part }
import ./cast

pub const houses_per_street = 400

pub fn streets(age: BuildingAge) -> List<Text> {
  match age {
    :prewar => ["Canal Street", "Foundry Row", "Mill Lane", "Chapel Hill", "Tanner's Yard"]
    :midcentury => ["Victory Avenue", "Elm Crescent", "Depot Road", "Coronet Way", "Park Terrace"]
    :late_century => ["Heron Drive", "Cedar Court", "Fairway Loop", "Larch Close", "Sunset Ridge"]
    :modern => ["Harbor Walk", "Meadow View", "Orchard Rise", "Skylark Way", "Granary Square"]
    :unknown => []
  }
}

// `demand` is how common a job type is, in percent. A job needs one of its `parts`.
pub data Trade {
  job_type: JobType,
  demand: F64,
  base_risk: F64,
  fixtures: List<Text>,
  parts: List<Part>,
}

pub const trades: List<Trade> = [
  Trade {
    job_type: cast.drain,
    demand: 20.0,
    base_risk: 0.06,
    fixtures: ["Kitchen sink", "Bathroom sink", "Shower"],
    parts: [cast.trap],
  },
  Trade {
    job_type: cast.faucet,
    demand: 22.0,
    base_risk: 0.05,
    fixtures: ["Kitchen sink", "Bathroom sink", "Shower"],
    parts: [cast.cartridge],
  },
  Trade {
    job_type: cast.toilet,
    demand: 20.0,
    base_risk: 0.05,
    fixtures: ["Toilet"],
    parts: [cast.fill_valve, cast.wax_ring],
  },
  Trade {
    job_type: cast.leak,
    demand: 14.0,
    base_risk: 0.19,
    fixtures: ["Shower", "Kitchen sink", "Main line"],
    parts: [cast.coupling],
  },
  Trade {
    job_type: cast.heater,
    demand: 13.0,
    base_risk: 0.1,
    fixtures: ["Water heater"],
    parts: [cast.thermocouple],
  },
  Trade {
    job_type: cast.repipe,
    demand: 11.0,
    base_risk: 0.25,
    fixtures: ["Main line", "Kitchen sink", "Bathroom sink"],
    parts: [cast.coupling],
  },
]

pub fn trade(job_type: JobType) -> read Trade {
  trades.first_where(one => one.job_type == job_type) else panic("every job type has a trade")
}

// The chance of a callback, for an ordinary plumber who has the part.
pub fn difficulty(kind: Kind) -> F64 { trade(kind.job_type).base_risk * wear(kind.age) }

table wear(age: BuildingAge) -> F64 {
  :prewar       => 1.9
  :midcentury   => 1.2
  :late_century => 0.8
  :modern       => 0.55
  :unknown      => 1.0
}

// What making do without a part adds to the chance of a callback. Some parts hardly matter.
pub const makeshift_risks = Map.of_pairs([
  (cast.cartridge, 0.3),
  (cast.coupling, 0.28),
  (cast.thermocouple, 0.25),
  (cast.wax_ring, 0.05),
  (cast.fill_valve, 0.0),
  (cast.trap, 0.0),
])
