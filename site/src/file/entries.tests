import ./examples { calls, file_of }

fn entries_in(text: Str) -> List<Entry> { respelled(entries_of(sheet.rows_of(text))) }

test read_age {
  "0000"        => BuildingAge.prewar
  "1939"        => BuildingAge.prewar
  "1940"        => BuildingAge.midcentury
  "1969"        => BuildingAge.midcentury
  "1970"        => BuildingAge.late_century
  "1999"        => BuildingAge.late_century
  "2000"        => BuildingAge.modern
  "BEFORE 1940" => BuildingAge.prewar
  "1940–1969"   => BuildingAge.midcentury
  "1970–1999"   => BuildingAge.late_century
  "1940-1969"   => BuildingAge.midcentury
  "1970-1999"   => BuildingAge.late_century
  "Unknown"     => BuildingAge.unknown
  "unknown"     => BuildingAge.unknown
  "since 2000"  => BuildingAge.modern
  ""            => BuildingAge.unknown
}

test "an age isn't guessed" {
  expect read_age(each("85", "195", "19500", "+195", "-195", "1e03", "1950s")) is none
  expect read_age(each("1940-1970", "1940 - 1969", "1940—1969", "-", "Not known")) is none
}

test "what only looks like a word for no part is a part" {
  cell = each("NA", "--", "–", "—")
  expect read_missing(cell) == cell
}

test "a date has to exist, and be written in the one way" {
  date = each("", "2026-02-29", "2026-1-31", "31/01/2026", "2026-01-31 09:00", "46053")
  expect entries_in(file_of(["{date},a,b,c,d"])) fails Refusal.problems([:unreadable(2, :date)])
}

test "a row's facts are its own cells', with each name as it's first written" {
  expect entries_in(calls)[1] == Entry {
    date: time.Date { year: 2026, month: 1, day: 19 },
    address: "Flat 2, 9 Oak St",
    fixture: "Sump pump",
    job_type: "Pumps",
    plumber: "Sam Ortiz",
    age: :prewar,
    missing: "",
    is_planned: false,
  }

  expect entries_in(calls).map(entry => Int(entry.is_planned)) == [0, 0, 1, 0, 0, 0, 0, 1]
  expect entries_in(calls)[0].missing == "Float switch"
}

test "capitals don't matter in any script, and nothing else is guessed" {
  expect first_spellings(["émile", "ÉMILE", "E\u{301}mile", "Emile", "Straße", "STRASSE"])
    == ["émile", "émile", "émile", "Emile", "Straße", "Straße"]
  expect first_spellings(["Elm St", "Elm Street", "Elm St."]) == ["Elm St", "Elm Street", "Elm St."]
}

test "every problem is found, by row and column" {
  good = "2026-01-31,a,b,c,d,,,"
  _ = entries_in(file_of([good, "x, , , , ,x,x,x", "", "{good},x", good])) catch refusal {
    columns = Column.all.filter(column => column != :missing)
    in_cells = columns.map(column => Problem.unreadable(3, column))
    expect refusal == :problems(in_cells + [Problem.stray_text(5)])
    return
  }

  panic("the file was accepted")
}
