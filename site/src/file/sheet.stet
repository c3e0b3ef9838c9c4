// Finds the eight columns in a CSV file, and gives each row's cells.
import csv
import ./refusal { Limit, Refusal }
import ./spelling { key_of, tidy }

pub table Column | heading: Str {
  date           | "Date"
  address        | "Address"
  fixture        | "Fixture"
  job_type       | "Job type"
  plumber        | "Plumber"
  age            | "Building age"
  missing        | "Missing part"
  planned        | "Planned"
}

// `cells` are tidy, and in the order of `Column`. Stray text is any that's past the last heading
// that has a name, as when an unquoted comma has pushed the cells along.
pub data Row { number: Size, cells: List<Text>, has_stray_text: Bool } where cells.size == 8

pub fn Row.cell(self, column: Column) -> Str { @cells[Int(column)] }

// The rows under the headings, without the blank ones.
pub fn rows_of(text: Str) -> List<Row> {
  claim if succeeds { result.size <= 50_000 }

  reading = best_reading(text.strip_prefix("\u{feff}") else text)
  var reader = reading.reader()
  layout = layout_of(read_headings(edit reader))
  var rows = List<Row>()
  while next_row(edit reader) {
    row = layout.row(reader.row_number, reader.row)
    if not row.has_stray_text and are_blank(row.cells) { continue }
    if rows.size == Limit.rows.most { fail Refusal.too_many(:rows) }
    rows.push(row)
  }

  rows
}

fn next_row(edit reader: csv.Reader) -> Bool {
  reader.next() catch e { fail Refusal.not_csv(reader.row_number, e.kind) }
}

// The headings are the first row that isn't blank. If every row is, there are none.
fn read_headings(edit reader: csv.Reader) -> List<Text> {
  while next_row(edit reader) {
    if not are_blank(reader.row) { return reader.row }
  }

  []
}

// A file as strict CSV with one separator.
type Reading { strict: Text, separator: csv.Separator }

fn Reading.new(text: Str, separator: csv.Separator) -> Reading {
  strict = csv.repair(text, separator, csv.Leniency { trim_around_quotes: true })
  Reading { strict, separator }
}

fn Reading.reader(self) -> csv.Reader { csv.reader_with_blank_lines(@strict, @separator) }

// A heading row that can't be read names none. `rows_of` says why, if this reading is the best.
fn Reading.columns_found(self) -> Size {
  var reader = @reader()
  headings = read_headings(edit reader) catch _ { return 0 }
  positions_in(keys_of(headings)).size
}

// The separator that finds more of the columns wins, and the likelier one wins a tie.
fn best_reading(text: Str) -> Reading {
  var tried = List<Reading>()
  for separator in likeliest_first(text) {
    reading = Reading(text, separator)

    // Nothing beats all of them, so this spares a good file from being copied twice.
    if reading.columns_found() == Column.all.size { return reading }
    tried.push(reading)
  }

  tried.max_by(reading => reading.columns_found()) else panic("both separators were tried")
}

// Where a decimal has a comma, a spreadsheet saves CSV with semicolons. The first line is only a
// hint, since a heading may have commas, quotes or a line break in it.
fn likeliest_first(text: Str) -> List<csv.Separator> {
  (first_line, _) = text.trim().cut('\n')
  if csv.guess_separator(first_line) == ';' { [';', ','] } else { [',', ';'] }
}

fn are_blank(cells: [Text]) -> Bool { cells.all(cell => tidy(cell).is_empty()) }

// `positions` has where each `Column` is, among the `width` headings up to the last named one.
type Layout { positions: List<Int>, width: Size }

fn keys_of(headings: [Text]) -> List<Text> { headings.map(heading => key_of(tidy(heading))) }

fn positions_in(keys: [Text]) -> List<Int> {
  Column.all.filter_map(column => keys.find(key_of(column.heading)))
}

fn layout_of(headings: [Text]) -> Layout {
  keys = keys_of(headings)
  positions = positions_in(keys)
  if positions.is_empty() { fail Refusal.no_headings }

  lacking = Column.all.filter(column => not keys.has(key_of(column.heading)))
  doubled = Column.all.filter(column => keys.count(key => key == key_of(column.heading)) > 1)
  if lacking.size + doubled.size > 0 { fail Refusal.wrong_headings(lacking, doubled) }
  Layout { positions, width: named_width(headings) }
}

// A spreadsheet pads the heading row to the widest one, so empty headings at its end don't count.
fn named_width(headings: [Text]) -> Size {
  if headings.find_last_where(heading => not tidy(heading).is_empty()) is some(last) {
    last + 1
  } else {
    0
  }
}

// A spreadsheet may leave the empty cells off the end of a row.
fn Layout.row(self, number: Size, cells: [Text]) -> Row {
  Row {
    number,
    cells: @positions.map(at => if cells.get(at) is some(cell) { plain(cell) } else { "" }),
    has_stray_text: cells.size > @width and not are_blank(cells[@width..]),
  }
}

// Text is stray just if there's no named heading above it or anywhere to its right.
pub proof fn stray_text_is_always_found(headings: [Text], number: Size, cells: [Text]) {
  claim if layout_of(headings) returns layout and layout.row(number, cells) returns row {
    row.has_stray_text == any at, cell in cells {
      tidy(cell) != "" and every later in at..headings.size { tidy(headings[later]) == "" }
    }
  }
}

// Takes off the ' that a download puts before what a spreadsheet would run or change.
fn plain(cell: Str) -> Text {
  tidied = tidy(cell)
  if tidied.contains("'") { tidy(csv.unescape_formula(tidied)) } else { tidied }
}
