// A file for the page tests: the first invented year, as if a larger firm had done it over a new
// year. Its lists are written out here, so that they check the ones that the page finds.
import time
import ../file/examples { file_of }
import ../rules/logbook { Logbook, Span }
import ../rules/visit { BuildingAge, Firm, Kind, Part, Plumber, Visit }
import ../sample/cast
import ../sample/year

const span = Span { first_date: time.Date { year: 2025, month: 7, day: 1 }, last_day: 364 }

// Rosa, Dean and Omar keep their work. The others' is shared among namesakes.
fn stand_ins(plumber: Plumber) -> List<Plumber> {
  if plumber.short_name is "Rosa" | "Dean" | "Omar" { return [plumber] }
  surnames: List<Text> = ["Young", "Lee", "Abbott"]
  (if plumber == cast.june { surnames + ["Moss", "Ek"] } else { surnames }).map(surname => {
    name = "{plumber.short_name} {surname}"
    Plumber { full_name: name, short_name: name }
  })
}

// The cheap parts come in ten sizes.
fn sizes(part: Part) -> List<Part> {
  if [cast.cartridge, cast.coupling, cast.thermocouple].has(part) { return [part] }
  List.filled_by(10, at => Part { label: "{part.label} size {at}" })
}

// A size that was never missing isn't in the file.
pub fn firm() -> Firm {
  Firm(
    cast.firm.plumbers.flat_map(stand_ins).sorted_by(one => one.full_name),
    cast.firm.job_types.sorted_by(one => one.label),
    BuildingAge.all.list(),
    Set.of(visits().filter_map(visit => visit.missing))
      .keys()
      .sorted_by(one => one.label.lower_ascii()),
  )
}

pub fn book() -> Logbook { Logbook { firm: firm(), span, visits: visits() } }

fn visits() -> List<Visit> { year.invent(1).filter(visit => visit.day <= 364).map(recast) }

fn recast(visit: Visit) -> Visit {
  house = visit.site.address.cut(' ').0.to_int() else panic("every house has a number")
  (crew, parts) = (stand_ins(visit.plumber), visit.missing.map(sizes))
  Visit {
    ..visit,
    plumber: crew[house % crew.size],
    missing: parts.map(all => all[house % all.size]),
    kind: Kind { ..visit.kind, age: if house % 7 == 0 { :unknown } else { visit.kind.age } },
  }
}

// The latest day comes first.
pub fn file() -> Text {
  file_of(visits().sorted_by(visit => -visit.day).map(line_for))
}

fn line_for(visit: Visit) -> Text {
  Visit { day, site, kind, plumber, missing, is_planned } = visit
  job = "{site.address},{site.fixture},{kind.job_type.label},{plumber.full_name}"
  age = if kind.age == :unknown { "" } else { kind.age.label }
  "{span.date_of(day)},{job},{age},{missing?.label else "none"},{if is_planned { "yes" } else { "" }}"
}

expect firm().plumbers.size > 25 and firm().parts.size > 25
