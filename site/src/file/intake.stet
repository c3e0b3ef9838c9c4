// Turns a file into a logbook, with every row accounted for.
import time
import extra/text_order
import ../rules/logbook { Logbook, Span }
import ../rules/visit { BuildingAge, Firm, JobType, Kind, Part, Plumber, Site, Visit }
import ./entries { Entry }
import ./refusal { Limit, Refusal }
import ./sheet
import ./spelling { key_of }

pub data Intake { logbook: Logbook, rows: Size, repeated: Size, booked_ahead: Size }

pub fn read(text: Str) -> Intake {
  take_in(entries.respelled(entries.entries_of(sheet.rows_of(text))))
}

fn take_in(all: [Entry]) -> Intake {
  if all.is_empty() { fail Refusal.no_visits }
  last = all.filter(entry => not entry.is_planned).map(entry => entry.date).max()
    else fail Refusal.only_planned
  distinct = without_repeats(all)
  kept = distinct.filter(entry => entry.date <= last)
  span = span_of(kept, last)
  firm = firm_of(kept)
  Intake {
    logbook: Logbook { firm, span, visits: kept.map(entry => visit_of(entry, firm, span)) },
    rows: all.size,
    repeated: all.size - distinct.size,
    booked_ahead: distinct.size - kept.size,
  }
}

fn without_repeats(all: [Entry]) -> List<Entry> {
  var seen = Set<Entry>(), firsts = List<Entry>()
  for entry in all {
    if seen.add(entry) { firsts.push(entry) }
  }

  firsts
}

fn span_of(kept: [Entry], last: time.Date) -> Span {
  first = kept.map(entry => entry.date).min() else panic("the last unplanned visit is kept")
  last_day = time.days_between(first, last)
  if last_day + 1 > Limit.days.most { fail Refusal.too_long(first, last) }
  Span { first_date: first, last_day }
}

fn firm_of(kept: [Entry]) -> Firm {
  crew = listed(kept.map(entry => entry.plumber), :plumbers)
  job_types = listed(kept.map(entry => entry.job_type), :job_types)
  parts = listed(kept.map(entry => entry.missing).filter(name => name != ""), :parts)
  has_unknown = kept.any(entry => entry.age == :unknown)
  Firm {
    plumbers: crew.map(full_name => Plumber { full_name, short_name: short_name(full_name, crew) }),
    job_types: job_types.map(label => JobType { label }),
    ages: BuildingAge.all.filter(age => age != :unknown or has_unknown),
    parts: parts.map(label => Part { label }),
  }
}

// Each name once, in alphabetical order. That goes by the keys alone, so that neither capitals nor
// the order of the rows can settle a tie.
fn listed(names: [Text], limit: Limit) -> List<Text> {
  distinct = Set.of(names).keys()
  if distinct.size > limit.most { fail Refusal.too_many(limit) }
  distinct.sorted_by(name => (text_order.sort_key(key_of(name)), key_of(name)))
}

fn short_name(full_name: Str, crew: [Text]) -> Text {
  first = first_name(full_name)
  is_shared = crew.count(other => key_of(first_name(other)) == key_of(first)) > 1
  if is_shared { full_name } else { first }
}

fn first_name(full_name: Str) -> Str { full_name.cut(' ').0 }

fn visit_of(entry: Entry, firm: Firm, span: Span) -> Visit {
  Visit {
    day: time.days_between(span.first_date, entry.date),
    site: Site { address: entry.address, fixture: entry.fixture },
    kind: Kind { job_type: JobType { label: entry.job_type }, age: entry.age },
    plumber: firm.plumbers.first_where(plumber => plumber.full_name == entry.plumber)
      else panic("everyone who made a visit is on the roster"),
    missing: if entry.missing == "" { none } else { Part { label: entry.missing } },
    is_planned: entry.is_planned,
  }
}
