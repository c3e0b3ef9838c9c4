import random { Rng }
import ./examples { calls, file_of, headings }

const line = "2026-01-31,4 Elm St,Toilet,Toilets,Ana Diaz,1950,Wax ring,no"
const cells = line.split(',').list().map(cell => "{cell}")

test "the columns are found in any order, and others are ignored" {
  expect rows_of(calls)[1] == Row {
    number: 3,
    cells: [
      "2026-01-19", "flat 2, 9 OAK st", "sump pump", "pumps", "Sam Ortiz", "1939", "None", "no",
    ],
    has_stray_text: false,
  }
}

test "a file reads the same however a spreadsheet saved it" {
  text = "{each("", "\u{feff}")}{headings}\n{line}{each("", "\n")}"
  saved = text.replace("\n", each("\n", "\r\n", "\r")).replace(",", each(",", ";"))
  expect rows_of(saved) == [Row { number: 2, cells, has_stray_text: false }]
}

const oddities: List<Text> = [
  "Notes",
  "Cost\n(net)",
  "a,b,c,d,e,f,g,h,i,j,k,l,m",
  "a;b;c;d;e;f;g;h;i;j;k;l;m",
  "1,5",
  `6" pipe`,
  "a|b|c|d|e|f|g|h|i|j|k|l|m",
  "a\tb",
  "Due, Date",
  "Due; Date",
]

fn oddity(edit rng: Rng) -> Text { oddities[rng.below(oddities.size)] }

// A cell is quoted if it has to be, and sometimes if it doesn't.
fn saved_row(row: [Text], separator: Str, edit rng: Rng) -> Text {
  (gap, share_quoted) = (" ".repeat(rng.below(2)), F64(rng.below(3)) / 2.0)
  written = row.map(cell => {
    needs_quotes = cell.contains(separator) or cell.contains("\"") or cell.contains("\n")
    if needs_quotes or rng.chance(share_quoted) { "\"{cell.replace("\"", "\"\"")}\"" } else { cell }
  })

  written.join("{separator}{gap}")
}

test "any table reads back as it was written, with commas or with semicolons" (seed: u32) {
  var rng = random.new(seed)
  names = Column.all.map(column => "{column.heading}")
  var top = names + List.filled_by(rng.below(3), _ => oddity(edit rng))
  rng.shuffle(edit top)
  body = List.filled_by(rng.below(4), _ => top.map(_ => oddity(edit rng)))
  blanks = List.filled_by(rng.below(3), _ => List<Text>.filled(rng.between(1, 12), ""))
  wanted = List.filled_by(body.size, at => Row {
    number: blanks.size + at + 2,
    cells: names.map(name => tidy(body[at][top.find(name) else panic("it was only moved")])),
    has_stray_text: false,
  })

  for separator in [",", ";"] {
    lines = (blanks + [top] + body).map(row => saved_row(row, separator, edit rng))
    for ending in ["\n", "\r\n", "\r"] { expect rows_of(lines.join(ending)) == wanted }
  }
}

test "a bad heading row is refused for the same reason with either separator" {
  separator = each(",", ";")
  expect rows_of(
    `"Date", "Address", "Fixture", "Job type", "Plumber", "Planned"`.replace(",", separator)
  ) fails Refusal.wrong_headings([:age, :missing], [])
  expect rows_of(`"Datum","Adresse"`.replace(",", separator)) fails Refusal.no_headings
  expect rows_of(`Date,Address,"Fixture"s`.replace(",", separator)) fails Refusal.not_csv(
    1,
    :text_after_quote,
  )
}

fn expect_to_find(found: [Column], text: Str) {
  _ = rows_of(text) catch refusal {
    expect refusal == :wrong_headings(Column.all.filter(column => not found.has(column)), [])
    return
  }

  panic("the file was accepted")
}

test "the separator that finds more columns wins, and the one that parts more cells wins a tie" {
  expect_to_find([:date, :address], "Date,Address,a;b;c;d;Plumber")
  expect_to_find([:plumber], "Date,a;b;c;d;Plumber")
  expect_to_find([:date], "Date,a,b,c,d;Plumber")
}

test "capitals and extra spaces don't matter in a heading, nor spaces around quotes" {
  text = "{headings.upper_ascii().replace(" ", " \u{a0}").replace(",", " , ")}\n{line}"
  expect rows_of(text.replace("4 Elm St", " \"4\tElm  St\" "))[0].cells == cells
}

test "rows are numbered as in a spreadsheet, where blank rows count and a cell's lines don't" {
  text = "\n{headings},Notes\n{line},\"two\nlines\"\n\n, ,,,,,,,\n,,,,,,,,Total\n{line}\n"
  expect rows_of(text).map(row => row.number) == [3, 7]
}

test "a short row has empty cells, and a long one has stray text unless the rest is blank" {
  rows = rows_of(file_of(["2026-01-31,4 Elm St", "{line},, ", "{line},,x"]))
  expect rows[0].cells == ["2026-01-31", "4 Elm St", "", "", "", "", "", ""]
  expect rows.map(row => row.has_stray_text) == [false, false, true]
}

test "every column that's lacking or doubled is named, but other columns may be doubled" {
  expect rows_of(
    headings.replace("Fixture", "date").replace("Planned", "Notes,Notes")
  ) fails Refusal.wrong_headings([:fixture, :planned], [:date])
  expect rows_of("{headings},PLUMBER") fails Refusal.wrong_headings([], [:plumber])
  expect rows_of("{headings},Notes,Notes,,").is_empty()
}

test "what isn't CSV is refused" {
  expect rows_of(each("", "\n,,\n", "Dear Ana,\nhello", line)) fails Refusal.no_headings
  expect rows_of(`{"date": "2026-01-31"}`) fails Refusal.not_csv(1, :bare_quote)
  expect rows_of(file_of(["\"a\nb\"", "", "\"4 Elm St"])) fails Refusal.not_csv(4, :unclosed_quote)
}

test "the limit is 50,000 rows, and blank ones don't count" {
  full = file_of(List.filled(50_000, "x\n"))
  expect rows_of(full).size == 50_000
  expect rows_of("{full}x") fails Refusal.too_many(:rows)
}
