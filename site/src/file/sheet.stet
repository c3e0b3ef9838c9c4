// Finds the eight columns in a CSV file, and gives each row's cells.
import csv
import ./refusal { Limit, Refusal }
import ./spelling { key_of, tidy }

pub table Column | heading: Str {
  date           | "Date"
  address        | "Address"
  fixture        | "Fixture"
  job_type       | "Job type"
  plumber        | "Plumber"
  age            | "Building age"
  missing        | "Missing part"
  planned        | "Planned"
}

// `cells` are tidy, and in the order of `Column`. A row `spills` if it has text past the last
// heading that has a name.
pub data Row { number: Size, cells: List<Text>, spills: Bool } where cells.size == 8

pub fn Row.cell(self, column: Column) -> Str { @cells[Int(column)] }

// The rows under the headings, without the blank ones.
pub fn rows_of(text: Str) -> List<Row> {
  claim if succeeds { result.size <= 50_000 }

  body = text.strip_prefix("\u{feff}") else text
  Reading { strict, separator, .. } = best_reading(body)
  var reader = csv.reader_with_blank_lines(strict, separator)
  var layout: Layout? = none, rows = List<Row>(), number: Size = 1
  while (reader.next() catch e { fail Refusal.not_csv(number, e.kind) }) {
    if layout is some(found) {
      row = found.row(number, reader.row)
      if row.spills or not are_blank(row.cells) {
        if rows.size == Limit.rows.most { fail Refusal.too_many(:rows) }
        rows.push(row)
      }
    } else if not are_blank(reader.row) {
      layout = layout_of(reader.row)
    }

    number += 1
  }

  if layout is none { fail Refusal.no_headings }
  rows
}

// A file as strict CSV with one separator, and how many of the columns its heading row then names.
type Reading { strict: Text, separator: csv.Separator, columns: Size }

// Where a decimal has a comma, a spreadsheet saves CSV with semicolons. A heading with quotes or
// commas in it can mislead the guess, so the other separator wins if it finds more of the columns.
fn best_reading(text: Str) -> Reading {
  (first_line, _) = text.trim().cut('\n')
  has_semicolons = csv.guess_separator(first_line) == ';'
  guessed = reading_of(text, if has_semicolons { ';' } else { ',' })
  if guessed.columns == Column.all.size { return guessed }
  other = reading_of(text, if has_semicolons { ',' } else { ';' })
  if other.columns > guessed.columns { other } else { guessed }
}

fn reading_of(text: Str, separator: csv.Separator) -> Reading {
  strict = csv.repair(text, separator, csv.Leniency { trim_around_quotes: true })
  columns = columns_found(strict, separator)
  Reading { strict, separator, columns }
}

// A heading row that can't be read names none. `rows_of` says why, if this reading is the best.
fn columns_found(strict: Str, separator: csv.Separator) -> Size {
  var reader = csv.reader(strict, separator)
  while (reader.next() catch _ { return 0 }) {
    if not are_blank(reader.row) { return positions_in(keys_of(reader.row)).size }
  }

  0
}

fn are_blank(cells: [Text]) -> Bool { cells.all(cell => tidy(cell).is_empty()) }

// `positions` has where each `Column` is, among `width` headings. The last of those has a name,
// since a spreadsheet pads the heading row to the widest one, even if that's shifted.
type Layout { positions: List<Int>, width: Size }

fn keys_of(headings: [Text]) -> List<Text> { headings.map(heading => key_of(tidy(heading))) }

fn positions_in(keys: [Text]) -> List<Int> {
  Column.all.filter_map(column => keys.find(key_of(column.heading)))
}

fn layout_of(headings: [Text]) -> Layout {
  last =
    headings.find_last_where(heading => not tidy(heading).is_empty()) else fail Refusal.no_headings
  keys = keys_of(headings)
  positions = positions_in(keys)
  if positions.is_empty() { fail Refusal.no_headings }

  lacking = Column.all.filter(column => not keys.has(key_of(column.heading)))
  doubled = Column.all.filter(column => keys.count(key => key == key_of(column.heading)) > 1)
  if lacking.size + doubled.size > 0 { fail Refusal.wrong_headings(lacking, doubled) }
  Layout { positions, width: last + 1 }
}

// A spreadsheet may leave the empty cells off the end of a row.
fn Layout.row(self, number: Size, cells: [Text]) -> Row {
  Row {
    number,
    cells: @positions.map(at => if cells.get(at) is some(cell) { plain(cell) } else { "" }),
    spills: cells.size > @width and not are_blank(cells[@width..]),
  }
}

// A row spills just if it has text with no named heading above it or anywhere to its right.
pub proof fn stray_text_always_spills(headings: [Text], number: Size, cells: [Text]) {
  claim if layout_of(headings) returns layout and layout.row(number, cells) returns row {
    row.spills == any at, cell in cells {
      tidy(cell) != "" and every later in at..headings.size { tidy(headings[later]) == "" }
    }
  }
}

// Takes off the ' that a download puts before what a spreadsheet would run or change.
fn plain(cell: Str) -> Text {
  tidied = tidy(cell)
  if tidied.contains("'") { tidy(csv.unescape_formula(tidied)) } else { tidied }
}
