// The invented town: its streets, and what tends to go wrong in them.
import ../rules/visit { BuildingAge, Fixture, JobType, Kind, Part }

pub const houses_per_street = 400

pub fn streets(age: BuildingAge) -> List<Text> {
  match age {
    :prewar => ["Canal Street", "Foundry Row", "Mill Lane", "Chapel Hill", "Tanner's Yard"]
    :midcentury => ["Victory Avenue", "Elm Crescent", "Depot Road", "Coronet Way", "Park Terrace"]
    :late_century => ["Heron Drive", "Cedar Court", "Fairway Loop", "Larch Close", "Sunset Ridge"]
    :modern => ["Harbor Walk", "Meadow View", "Orchard Rise", "Skylark Way", "Granary Square"]
  }
}

pub fn fixtures(job_type: JobType) -> List<Fixture> {
  match job_type {
    :drain => [:kitchen_sink, :bathroom_sink, :shower]
    :faucet => [:kitchen_sink, :bathroom_sink, :shower]
    :toilet => [:toilet]
    :leak => [:shower, :kitchen_sink, :main_line]
    :heater => [:water_heater]
    :repipe => [:main_line, :kitchen_sink, :bathroom_sink]
  }
}

// A job needs one of these.
pub fn parts(job_type: JobType) -> List<Part> {
  match job_type {
    :drain => [:trap]
    :faucet => [:cartridge]
    :toilet => [:fill_valve, :wax_ring]
    :leak | :repipe => [:coupling]
    :heater => [:thermocouple]
  }
}

// How common each job type is, in percent.
pub table demand(job_type: JobType) -> F64 {
  :drain  => 20.0
  :faucet => 22.0
  :toilet => 20.0
  :leak   => 14.0
  :heater => 13.0
  :repipe => 11.0
}

// The chance of a callback, for an ordinary plumber who has the part.
pub fn difficulty(kind: Kind) -> F64 { base_risk(kind.job_type) * wear(kind.age) }

table base_risk(job_type: JobType) -> F64 {
  :drain  => 0.06
  :faucet => 0.05
  :toilet => 0.05
  :leak   => 0.19
  :heater => 0.1
  :repipe => 0.25
}

table wear(age: BuildingAge) -> F64 {
  :prewar       => 1.9
  :midcentury   => 1.2
  :late_century => 0.8
  :modern       => 0.55
}

// What making do without a part adds to the chance of a callback. Some parts hardly matter.
pub table makeshift_risk(part: Part) -> F64 {
  :cartridge           => 0.3
  :coupling            => 0.28
  :thermocouple        => 0.25
  :wax_ring            => 0.05
  :fill_valve or :trap => 0.0
}
