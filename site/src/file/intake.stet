// Turns a file into a logbook, with every row accounted for.
import time
import extra/text_order
import ../rules/logbook { Logbook, Span }
import ../rules/visit { BuildingAge, Firm, JobType, Kind, Part, Plumber, Site, Visit, are_distinct }
import ./entries { Entry }
import ./refusal { Limit, Refusal }
import ./sheet
import ./spelling { key_of }

pub data Intake { logbook: Logbook, rows: Size, repeated: Size, booked_ahead: Size }

pub fn read(text: Str) -> Intake {
  claim if succeeds {
    sheet.rows_of(text) returns rows
      and entries.entries_of(rows) returns written
      and result.accounts_for(entries.respelled(written))
  }

  take_in(entries.respelled(entries.entries_of(sheet.rows_of(text))))
}

// Each row is counted as repeated or booked ahead, or else is one visit with that row's facts.
pub spec fn Intake.accounts_for(self, all: [Entry]) -> Bool {
  kept = firsts(all).filter(entry => not is_booked_ahead(entry, all))
  @rows == all.size
    and @repeated == all.size - firsts(all).size
    and @booked_ahead == firsts(all).size - kept.size
    and @logbook.visits.size == kept.size
    and every at, entry in kept { has_facts_of(@logbook.visits[at], entry, @logbook.span) }
}

// The rows that aren't the same as an earlier one, in order.
pub spec fn firsts(all: [Entry]) -> List<Entry> {
  last = all.last() else return []
  earlier = all[..all.size - 1]
  if earlier.has(last) { firsts(earlier) } else { firsts(earlier) + [last] }
}

pub spec fn is_booked_ahead(entry: Entry, all: [Entry]) -> Bool {
  entry.is_planned and every other in all { other.is_planned or other.date < entry.date }
}

pub spec fn has_facts_of(visit: Visit, entry: Entry, span: Span) -> Bool {
  visit.day == time.days_between(span.first_date, entry.date)
    and visit.site.address == entry.address
    and visit.site.fixture == entry.fixture
    and visit.kind.job_type.label == entry.job_type
    and visit.kind.age == entry.age
    and visit.plumber.full_name == entry.plumber
    and (visit.missing is none) == (entry.missing == "")
    and (if visit.missing is some(part) { part.label == entry.missing })
    and visit.is_planned == entry.is_planned
}

fn take_in(all: [Entry]) -> Intake {
  spec book = result.logbook
  claim if succeeds { result.accounts_for(all) }

  // No call goes missing, and nobody is blamed for a return that's only a row written twice.
  claim if succeeds {
    every entry in all {
      entry.is_planned or any visit in book.visits { has_facts_of(visit, entry, book.span) }
    }
  }

  claim if succeeds { are_distinct(book.visits) }
  claim if succeeds { is_spanned(book) and is_within_limits(book) }

  if all.is_empty() { fail Refusal.no_visits }
  last = last_call(all) else fail Refusal.only_planned
  distinct = without_repeats(all)
  kept = distinct.filter(entry => entry.date <= last)
  proof filter_same(distinct, entry => entry.date <= last, entry => not is_booked_ahead(entry, all))
  prove every entry in all { entry.is_planned or kept.has(entry) }
  Intake {
    logbook: logbook_of(kept, last),
    rows: all.size,
    repeated: all.size - distinct.size,
    booked_ahead: distinct.size - kept.size,
  }
}

fn last_call(all: [Entry]) -> time.Date? {
  claim every entry in all {
    entry.is_planned or (result is some(last) and entry.date <= last)
  }

  claim if result is some(last) {
    any entry in all { not entry.is_planned and entry.date == last }
  }

  all.filter(entry => not entry.is_planned).map(entry => entry.date).max()
}

fn without_repeats(all: [Entry]) -> List<Entry> {
  claim result == firsts(all) and are_distinct(result)
  claim every entry: Entry { result.has(entry) == all.has(entry) }

  var seen = Set<Entry>(), found = List<Entry>()
  for at, entry in all {
    invariant every one: Entry {
      seen.has(one) == all[..at].has(one) and found.has(one) == seen.has(one)
    }

    if seen.add(entry) { found.push(entry) }
  }

  found
}

fn logbook_of(kept: [Entry], last: time.Date) -> Logbook {
  proved require are_distinct(kept) and every entry in kept { entry.date <= last }
  proved require any entry in kept { not entry.is_planned and entry.date == last }
  claim if succeeds {
    result.visits.size == kept.size
      and every at, entry in kept { has_facts_of(result.visits[at], entry, result.span) }
  }

  claim if succeeds {
    every entry in kept {
      any visit in result.visits { has_facts_of(visit, entry, result.span) }
    }
  }

  claim if succeeds {
    are_distinct(result.visits) and is_spanned(result) and is_within_limits(result)
  }

  span = span_of(kept, last)
  firm = firm_of(kept)
  Logbook { firm, span, visits: kept.map(entry => visit_of(entry, firm, span)) }
}

// The lists and the slider reach every visit, and that runs from the earliest to the last unplanned
// one.
spec fn is_spanned(book: Logbook) -> Bool {
  (every visit in book.visits { visit.day <= book.span.last_day and book.firm.lists(visit) })
    and (any visit in book.visits { visit.day == 0 })
    and any visit in book.visits { visit.day == book.span.last_day and not visit.is_planned }
}

spec fn is_within_limits(book: Logbook) -> Bool {
  book.firm.plumbers.size <= 30
    and book.firm.job_types.size <= 20
    and book.firm.parts.size <= 60
    and book.span.last_day < 1_830
}

fn span_of(kept: [Entry], last: time.Date) -> Span {
  first = kept.map(entry => entry.date).min() else panic("the last unplanned visit is kept")
  last_day = time.days_between(first, last)
  if last_day + 1 > Limit.days.most { fail Refusal.too_long(first, last) }
  Span { first_date: first, last_day }
}

fn firm_of(kept: [Entry]) -> Firm {
  claim if succeeds {
    result.plumbers.size <= 30 and result.job_types.size <= 20 and result.parts.size <= 60
  }

  claim if succeeds {
    every entry in kept {
      result.job_types.has(JobType { label: entry.job_type })
        and result.ages.has(entry.age)
        and (entry.missing == "" or result.parts.has(Part { label: entry.missing }))
    }
  }

  crew = listed(kept.map(entry => entry.plumber), :plumbers)
  job_types = listed(kept.map(entry => entry.job_type), :job_types)
  parts = listed(kept.map(entry => entry.missing).filter(name => name != ""), :parts)
  has_unknown = kept.any(entry => entry.age == :unknown)
  Firm(
    crew.map(full_name => Plumber { full_name, short_name: short_name(full_name, crew) }),
    job_types.map(label => JobType { label }),
    BuildingAge.all.filter(age => age != :unknown or has_unknown),
    parts.map(label => Part { label }),
  )
}

// Each name once, in alphabetical order. That goes by the keys alone, so that neither capitals nor
// the order of the rows can settle a tie.
fn listed(names: [Text], limit: Limit) -> List<Text> {
  claim if succeeds { are_distinct(result) and result.size <= limit.most }
  claim if succeeds {
    every name in names { result.has(name) }
  }

  distinct = Set.of(names).keys()
  if distinct.size > limit.most { fail Refusal.too_many(limit) }
  distinct.sorted_by(name => (text_order.sort_key(key_of(name)), key_of(name)))
}

fn short_name(full_name: Str, crew: [Text]) -> Text {
  first = first_name(full_name)
  is_shared = crew.count(other => key_of(first_name(other)) == key_of(first)) > 1
  if is_shared or first.is_empty() { full_name } else { first }
}

const comma = ascii_set(",")

fn first_name(full_name: Str) -> Str { full_name.cut(' ').0.trim_end_chars(comma) }

fn visit_of(entry: Entry, firm: Firm, span: Span) -> Visit {
  Visit {
    day: time.days_between(span.first_date, entry.date),
    site: Site { address: entry.address, fixture: entry.fixture },
    kind: Kind { job_type: JobType { label: entry.job_type }, age: entry.age },
    plumber: firm.plumbers.first_where(plumber => plumber.full_name == entry.plumber)
      else panic("everyone who made a visit is on the roster"),
    missing: if entry.missing == "" { none } else { Part { label: entry.missing } },
    is_planned: entry.is_planned,
  }
}
