import ../rules/logbook { Logbook }
import ./examples { calls, file_of, headings }
import ./intake

fn saved(logbook: Logbook) -> Text {
  text_of(Ledger(logbook.visits, logbook.span.last_day, 30), logbook.span)
}

test "a download has the eight columns and the outcome, oldest first" {
  expect saved(intake.read(calls).logbook).split_text("\r\n").list() == [
    "\u{feff}{headings},Outcome",
    `2025-12-20,"Flat 2, 9 Oak St",Sump pump,Pumps,Sam Lee,Before 1940,Float switch,no,Called back`,
    `2025-12-22,"Flat 2, 9 Oak St",Sump pump,Pumps,Sam Lee,Before 1940,,yes,Planned`,
    "2026-01-05,4 Elm St,Toilet,Toilets,Ana Diaz,,,no,Held",
    "2026-01-06,4 Elm Street,Toilet,Toilets,Ana Diaz,1940–1969,,no,Held",
    `2026-01-19,"Flat 2, 9 Oak St",Sump pump,Pumps,Sam Ortiz,Before 1940,,no,Too recent`,
    "2026-02-10,7 Ash Rd,Toilet,Toilets,Ana Diaz,Since 2000,,no,Too recent",
    "",
  ]
}

test "no cell of a download can run as a formula" {
  name = each("=1+1", "+A1", "-A1", "@SUM(A1)", " \t=1+1")
  logbook = intake.read(file_of(["2026-01-05,{name},{name},{name},{name},,{name},"])).logbook
  cells = csv.rows(saved(logbook), ',')[1]
  for at in [1, 2, 3, 4, 6] { expect cells[at] == "'{name.trim()}" }
}

const pieces: List<Text> = [
  "=", "+", "-", "@", "'", "\"", ",", ";", " ", "\n", "1", "3-4", "e", "É", "true", "none", "Mar",
]

test "a download opens as the same visits, whatever is in their names" (picks: List<u8>) {
  name = picks.first_items(6).map(pick => pieces[Int(pick) % pieces.size]).join("") + each("", "x")
  if name.is_blank() { return }
  cell = "\"{name.replace("\"", "\"\"")}\""
  logbook = intake.read(file_of(["2026-01-05,{cell},{cell},{cell},{cell},,{cell},"])).logbook
  expect intake.read(saved(logbook)).logbook == logbook
}
