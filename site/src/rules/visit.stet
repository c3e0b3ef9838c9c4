// What the office writes down about a visit.

pub table Plumber | first_name: Str | last_name: Str {
  rosa            | "Rosa"          | "Marin"
  dean            | "Dean"          | "Whitlock"
  omar            | "Omar"          | "Haddad"
  june            | "June"          | "Park"
  tomas           | "Tomas"         | "Novak"
  priya           | "Priya"         | "Nair"
  walt            | "Walt"          | "Becker"
  ines            | "Ines"          | "Duarte"
  carl            | "Carl"          | "Osei"
  finn            | "Finn"          | "Doyle"
}

pub fn Plumber.full_name(self) -> Text { "{@first_name} {@last_name}" }

pub table JobType | label: Str {
  drain           | "Blocked drains"
  faucet          | "Faucets"
  toilet          | "Toilets"
  leak            | "Hidden leaks"
  heater          | "Water heaters"
  repipe          | "Repiping"
}

pub table BuildingAge | label: Str {
  prewar              | "Before 1940"
  midcentury          | "1940–1969"
  late_century        | "1970–1999"
  modern              | "Since 2000"
}

pub table Part | label: Str {
  cartridge    | "Mixer cartridge"
  coupling     | "Pipe coupling"
  fill_valve   | "Fill valve"
  thermocouple | "Thermocouple"
  trap         | "P-trap kit"
  wax_ring     | "Wax ring"
}

pub table Fixture | label: Str {
  kitchen_sink    | "Kitchen sink"
  bathroom_sink   | "Bathroom sink"
  shower          | "Shower"
  toilet          | "Toilet"
  water_heater    | "Water heater"
  main_line       | "Main line"
}

// One fixture at one address. Visits are only ever linked within a site.
pub data Site { address: Text, fixture: Fixture }

// Jobs of one kind are taken to be equally hard, whoever does them.
pub data Kind { job_type: JobType, age: BuildingAge }

// Days are counted from the start of the records, which is day 0.
pub type Day = Size

pub data Visit {
  day: Day,
  site: Site,
  kind: Kind,
  plumber: Plumber,
  // A part that the job needed and the van didn't have.
  missing: Part? = none,
  // A second visit that was booked in advance, as when a part had to be ordered.
  is_planned: Bool = false,
}
