// What the office writes down about a visit.

// `short_name` is what the page calls them where there's little room.
pub data Plumber { full_name: Text, short_name: Text }

pub data JobType { label: Text }
pub data Part { label: Text }

pub table BuildingAge | label: Str {
  prewar              | "Before 1940"
  midcentury          | "1940–1969"
  late_century        | "1970–1999"
  modern              | "Since 2000"
  unknown             | "Unknown"
}

pub const known_ages: List<BuildingAge> = [:prewar, :midcentury, :late_century, :modern]

// The names that a firm uses. Each list is in the order in which it's shown, and ties are settled.
pub type Firm {
  pub readonly plumbers: List<Plumber>,
  pub readonly job_types: List<JobType>,
  pub readonly ages: List<BuildingAge>,
  pub readonly parts: List<Part>,
}
  claim are_distinct(@plumbers) and are_distinct(@job_types) and are_distinct(@parts)

pub fn Firm.new(
  take plumbers: List<Plumber>,
  take job_types: List<JobType>,
  take ages: List<BuildingAge>,
  take parts: List<Part>,
) -> Firm {
  proved require are_distinct(plumbers) and are_distinct(job_types) and are_distinct(parts)

  Firm { plumbers, job_types, ages, parts }
}

pub spec fn are_distinct<T: Equal>(items: [T]) -> Bool {
  every later in 0..items.size {
    every earlier in 0..later { items[earlier] != items[later] }
  }
}

// Whatever isn't listed would be missing from the choices, the scores or the shortages.
pub spec fn Firm.lists(self, visit: Visit) -> Bool {
  @plumbers.has(visit.plumber)
    and @job_types.has(visit.kind.job_type)
    and @ages.has(visit.kind.age)
    and (if visit.missing is some(part) { @parts.has(part) })
}

// One fixture at one address. Visits are only ever linked within a site.
pub data Site { address: Text, fixture: Text }

// Jobs of one kind are taken to be equally hard, whoever does them.
pub data Kind { job_type: JobType, age: BuildingAge }

// Days are counted from the start of the records, which is day 0.
pub type Day = Size

pub data Visit {
  day: Day,
  site: Site,
  kind: Kind,
  plumber: Plumber,
  // A part that the job needed and the van didn't have.
  missing: Part? = none,
  // A second visit that was booked in advance, as when a part had to be ordered.
  is_planned: Bool = false,
}
