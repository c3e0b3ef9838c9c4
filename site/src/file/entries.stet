// Works out what each row of a file means, or what's wrong with it.
import time
import ../rules/visit { BuildingAge }
import ./refusal { Problem, Refusal }
import ./sheet { Column, Row }
import ./spelling { first_spellings, key_of }

// A row's facts. `missing` is empty if nothing was.
pub data Entry {
  date: time.Date,
  address: Text,
  fixture: Text,
  job_type: Text,
  plumber: Text,
  age: BuildingAge,
  missing: Text,
  is_planned: Bool,
}

pub table age_in(year: Int) -> BuildingAge {
  0..=1939    => :prewar
  1940..=1969 => :midcentury
  1970..=1999 => :late_century
  else        => :modern
}

fn read_age(cell: Str) -> BuildingAge? {
  if cell.is_empty() { return BuildingAge.unknown }
  if cell.size == 4 { return age_in(try cell.parse_digits(10)) }
  label = key_of(cell.replace("-", "–"))
  BuildingAge.all.first_where(age => key_of(age.label) == label)
}

fn read_planned(cell: Str) -> Bool? {
  match key_of(cell) {
    "yes" => true
    "no" | "" => false
    else => none
  }
}

// An empty cell means the same. "How it works" lists these as they're written here.
pub const words_for_no_part: List<Text> = ["none", "Nothing missing", "N/A", "no", "-"]
const keys_for_no_part = words_for_no_part.map(word => key_of(word))

fn read_missing(cell: Str) -> Text {
  if keys_for_no_part.has(key_of(cell)) { "" } else { "{cell}" }
}

fn read_name(cell: Str) -> Text? {
  if cell.is_empty() { none } else { "{cell}" }
}

// It's none if a cell can't be read.
pub fn entry_of(row: Row) -> Entry? {
  Entry {
    date: try time.Date.parse(row.cell(:date)),
    address: try read_name(row.cell(:address)),
    fixture: try read_name(row.cell(:fixture)),
    job_type: try read_name(row.cell(:job_type)),
    plumber: try read_name(row.cell(:plumber)),
    age: try read_age(row.cell(:age)),
    missing: read_missing(row.cell(:missing)),
    is_planned: try read_planned(row.cell(:planned)),
  }
}

fn is_readable(cell: Str, column: Column) -> Bool {
  match column {
    :date => time.Date.parse(cell) is not none
    :address | :fixture | :job_type | :plumber => read_name(cell) is not none
    :age => read_age(cell) is not none
    :missing => true
    :planned => read_planned(cell) is not none
  }
}

fn problems_in(row: Row) -> List<Problem> {
  claim result.is_empty() == is_sound(row)

  unread = Column.all.filter(column => not is_readable(row.cell(column), column))
  problems = unread.map(column => Problem.unreadable(row.number, column))
  if row.has_stray_text { problems + [Problem.stray_text(row.number)] } else { problems }
}

pub spec fn is_sound(row: Row) -> Bool { not row.has_stray_text and entry_of(row) is not none }

// One bad row refuses them all, with every problem that's in any of them.
pub fn entries_of(rows: [Row]) -> List<Entry> {
  claim succeeds == every row in rows { is_sound(row) }
  claim if succeeds {
    result.size == rows.size and every at, row in rows { entry_of(row) == result[at] }
  }

  var entries = List<Entry>(), problems = List<Problem>()
  for at, row in rows {
    invariant problems.is_empty() == every done in 0..at { is_sound(rows[done]) }
    invariant if problems.is_empty() {
      entries.size == at and every done in 0..at { entry_of(rows[done]) == entries[done] }
    }

    if not row.has_stray_text and entry_of(row) is some(entry) {
      entries.push(entry)
    } else {
      problems.append(problems_in(row))
    }
  }

  if not problems.is_empty() { fail Refusal.problems(problems) }
  entries
}

// Whether they differ in nothing but the capitals of their names.
pub spec fn mean_the_same(a: Entry, b: Entry) -> Bool {
  (a.date, a.age, a.is_planned) == (b.date, b.age, b.is_planned)
    and key_of(a.address) == key_of(b.address)
    and key_of(a.fixture) == key_of(b.fixture)
    and key_of(a.job_type) == key_of(b.job_type)
    and key_of(a.plumber) == key_of(b.plumber)
    and key_of(a.missing) == key_of(b.missing)
}

// Spells each name in just one way, so that from here on, those that mean the same are equal.
pub fn respelled(entries: [Entry]) -> List<Entry> {
  claim result.size == entries.size
  claim every at, entry in entries { mean_the_same(result[at], entry) }
  claim every a in result {
    every b in result { are_spelled_alike(a, b) }
  }

  addresses = first_spellings(entries.map(entry => entry.address))
  fixtures = first_spellings(entries.map(entry => entry.fixture))
  job_types = first_spellings(entries.map(entry => entry.job_type))
  plumbers = first_spellings(entries.map(entry => entry.plumber))
  parts = first_spellings(entries.map(entry => entry.missing))
  List.filled_by(entries.size, at => Entry {
    ..entries[at],
    address: addresses[at],
    fixture: fixtures[at],
    job_type: job_types[at],
    plumber: plumbers[at],
    missing: parts[at],
  })
}

// Capitals never make two of one address, fixture, job type, plumber or part.
pub spec fn are_spelled_alike(a: Entry, b: Entry) -> Bool {
  is_one_name(a.address, b.address)
    and is_one_name(a.fixture, b.fixture)
    and is_one_name(a.job_type, b.job_type)
    and is_one_name(a.plumber, b.plumber)
    and is_one_name(a.missing, b.missing)
}

pub spec fn is_one_name(a: Str, b: Str) -> Bool { (a == b) == (key_of(a) == key_of(b)) }
