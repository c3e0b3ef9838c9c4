import test_tabs { css, open_tab, role, wait }
import time
import ./file/examples { calls, coached, file_of, headings, january, work }
import ./helpers {
  all_but_the_refusal, choices_in, choose_file, refusal_of, slider, tab_showing, table_rows,
}

with test_tabs

test "a file is shown in place of the invented year" {
  tab = tab_showing(calls)
  expect tab.texts(css(".sample > *"))
    == ["calls.csv", "Read 8 rows: 6 visits, 1 repeated, 1 booked ahead."]
  expect tab.is_visible("Up to Feb 10, 2026")
  expect choices_in(tab, "Job type") == ["Pumps", "Toilets"]
  expect choices_in(tab, "Building age")
    == ["Before 1940", "1940–1969", "1970–1999", "Since 2000", "Unknown"]
  expect choices_in(tab, "Missing part") == ["Float switch", "Nothing missing"]
  expect table_rows(tab) == [
    ["Ana Diaz", "Too few jobs", "2", "0.0%", "0", "0.0", "0.0"],
    ["Sam Lee", "Too few jobs", "1", "100.0%", "1", "1.0", "0.0"],
    ["Sam Ortiz", "Too few jobs", "0", "–", "0", "0.0", "0.0"],
  ]

  tab.click(role(:tab, "Visits"))
  expect tab.texts(css(".totals b")) == ["2", "1", "2", "1"]
  expect table_rows(tab).map(cells => cells.join("|")) == [
    "Flat 2, 9 Oak St|Sump pump|Dec 20, 2025|Pumps|Sam Lee|Float switch|Called back|30",
    "Flat 2, 9 Oak St|Sump pump|Dec 22, 2025|Pumps|Sam Lee||Planned|",
    "4 Elm St|Toilet|Jan 5, 2026|Toilets|Ana||Held|",
    "4 Elm Street|Toilet|Jan 6, 2026|Toilets|Ana||Held|",
    "Flat 2, 9 Oak St|Sump pump|Jan 19, 2026|Pumps|Sam Ortiz||Too recent|",
    "7 Ash Rd|Toilet|Feb 10, 2026|Toilets|Ana||Too recent|",
  ]

  tab.click(css(".details tbody tr:first-child button"))
  expect tab.has_text(css(".history"), "A return, 30 days after Sam Lee’s job of Dec 20, 2025.")
  tab.press("escape")
  tab.type(slider, "0")
  expect tab.is_visible("Up to Dec 20, 2025") and tab.attribute(slider, "max") == "52"
}

test "opening clears the choices, stops a replay, goes to the last date and keeps the period" {
  tab = open_tab("/")
  for label in ["14 days", "Toilets", role(:tab, "Visits"), "Replay the year"] { tab.click(label) }
  tab.type(css(".details input[type=search]"), "Rosa")
  wait(1s)
  choose_file(tab, calls)
  expect tab.count(css(".choice[aria-pressed=true]")) == 0
  expect tab.is_visible("Up to Feb 10, 2026") and tab.is_visible("Replay the records")
  expect tab.texts(css(".totals b")) == ["4", "0", "1", "1"]
  expect table_rows(tab).size == 6
}

test "going back shows all of the first year, with the choices cleared" {
  tab = open_tab("/")
  first = tab.screen()
  tab.click("Invent another year")
  choose_file(tab, calls)
  for label in ["Pumps", "Replay the records", "Back to invented visits"] { tab.click(label) }
  wait(5s)
  expect tab.screen() == first
}

test "the slider's thumb follows the records, when they get longer or shorter" {
  set_time_limit(120s)
  tab = tab_showing(file_of(["2021-01-01,a,b,c,d", "2026-01-04,a,b,c,d"]))

  // Measuring moves the test to Chromium, which holds a slider's value within its range.
  expect tab.bounding_box(slider).width > 0.0 and tab.value(slider) == "1829"
  choose_file(tab, calls)
  expect tab.value(slider) == "52"
  tab.click("Back to invented visits")
  expect tab.value(slider) == "364"
}

test "a replay stays within the records, however short they are" {
  tab = tab_showing(calls)
  tab.click("Replay the records")
  expect tab.is_visible("Up to Jan 29, 2026")
  wait(5s)
  tab.click("90 days")
  tab.click("Replay the records")
  expect tab.is_visible("Up to Dec 20, 2025")
  wait(5s)
  expect tab.is_visible("Up to Feb 10, 2026") and tab.is_visible("Replay the records")

  choose_file(tab, file_of(["2026-03-02,a,b,c,d,1999"]))
  tab.click("Replay the records")
  wait(1s)
  expect tab.is_visible("Up to Mar 2") and tab.is_visible("Replay the records")
  expect tab.is_visible("Read 1 row: 1 visit, 0 repeated, 0 booked ahead.")
  expect not choices_in(tab, "Building age").has("Unknown")
}

test "a bad file is refused whole, and the page keeps what it was showing" {
  tab = tab_showing(calls)
  tab.click("Pumps")
  tab.type(slider, "45")
  before = all_but_the_refusal(tab)
  bad = calls
    .replace("2026-01-19", "2026-02-30")
    .replace(
      "Ana Diaz,2026-01-05,4 Elm St,Toilet,Toilets,,,,",
      ",2026-01-05,4 Elm St,Toilet,Toilets,,,,",
    )
    .replace("Yes", "maybe")
  choose_file(tab, bad, name: "copy.csv")
  expect tab.is_visible("copy.csv wasn’t opened")
  expect refusal_of(tab) == [
    "It has 3 problems.",
    "Row 3, Date: write a real date, in the form 2026-01-31.",
    "Row 5, Plumber: write the plumber’s name.",
    "Row 9, Planned: write “yes” or “no”, or leave it empty for no.",
  ]
  expect all_but_the_refusal(tab) == before
  expect tab.is_visible("calls.csv") and tab.is_visible("Pumps · 1 job")

  tab.click("Dismiss")
  expect refusal_of(tab).is_empty()
  choose_file(tab, bad, name: "copy.csv")
  expect refusal_of(tab).size == 4
  choose_file(tab, calls, name: "copy.csv")
  expect refusal_of(tab).is_empty() and tab.is_visible("copy.csv")
}

test "an age may be written as unknown, or with a hyphen, but has to be one of the page's" {
  rows = ["1940-1969", "1970-1999", "unknown"].map(age => "2026-01-05,{age} St,b,c,d,{age}")
  tab = tab_showing(file_of(rows + ["2026-06-30,a,b,c,d,2000"]))
  for age in ["1940–1969", "1970–1999", "Unknown"] {
    expect tab.attribute(css(".choice[aria-label='{age}']"), "data-tip") == "0 callbacks on 1 job"
  }

  choose_file(tab, file_of(rows + ["2026-06-30,a,b,c,d,1940-1970"]))
  expect refusal_of(tab) == [
    "It has 1 problem.",
    "Row 5, Building age: write a four-digit year, “Before 1940”, “1940–1969”, “1970–1999”, “Since 2000” or “Unknown”, or leave it empty.",
  ]
}

test "the ways of writing that nothing was missing aren't parts" {
  tab = tab_showing(january())
  before = all_but_the_refusal(tab)
  ways: List<Text> = ["N/A", "n/a", "no", "-", "NOTHING MISSING"]
  choose_file(tab, january(parts: ways))
  expect tab.texts(css(".support p")) == ["Sam: Pair with Ana on pumps."]
  expect choices_in(tab, "Missing part") == ["Nothing missing"]
    and all_but_the_refusal(tab) == before

  again = work("Sam Lee", "Pumps", "2026-01", 5, 1, 0, parts: ["none"])
  choose_file(tab, january(parts: ways, more: again))
  expect tab.is_visible("Read 109 rows: 108 visits, 1 repeated, 0 booked ahead.")

  choose_file(tab, january(parts: ways + ["No. 4 washer"]))
  expect choices_in(tab, "Missing part") == ["No. 4 washer", "Nothing missing"]
}

const shifted = """
  Date,Address,Fixture,Job type,Plumber,Building age,Missing part,Planned,
  2026-01-05,4 Elm St,Toilet,Toilets,Sam Lee,1950,,no,
  2026-01-08,4 Elm St,Toilet,Toilets,Sam Lee,1950,,,yes
  2026-06-30,9 Oak St,Toilet,Toilets,Ana Diaz,1950,,no,
  """

test "commas at the end of the heading row don't let a shifted row in" {
  tab = tab_showing(calls)
  before = all_but_the_refusal(tab)
  choose_file(tab, shifted.replace("Planned,", each("Planned,", "Planned,,,")))
  expect refusal_of(tab) == [
    "It has 1 problem.",
    "Row 3, past the last column: leave it empty. A cell that has a comma in it needs quotes.",
  ]
  expect all_but_the_refusal(tab) == before
}

test "with that row mended the file opens, and a column with no heading is ignored between others" {
  mended = shifted.replace("1950,,,yes", "1950,,yes,")
  with_gap = mended.replace("Date,", "Date,,").replace(",4 Elm", ",yes,4 Elm").replace(",9", ",x,9")
  tab = tab_showing(each(mended, with_gap))
  expect tab.is_visible("Read 3 rows: 3 visits, 0 repeated, 0 booked ahead.")
  expect table_rows(tab)[1] == ["Sam Lee", "Too few jobs", "1", "0.0%", "0", "0.0", "0.0"]
}

test "a file opens with commas or semicolons, whatever is in its headings" {
  visit = "2026-01-05;4 Elm St;Toilet;Toilets;Ana Diaz;1950;;no"
  tab = tab_showing(
    each(
      "{headings.replace(",", ";")};\"Cost\n(net)\"\n{visit};80\n",
      "\"{headings.replace(",", `"; "`)}\"\n{visit}\n",
      "{headings},\"Cost; net; gross\"\n{visit.replace(";", ",")},80\n",
    )
  )
  expect refusal_of(tab).is_empty()
  expect tab.is_visible("Read 1 row: 1 visit, 0 repeated, 0 booked ahead.")
}

test "of many problems, the first ten are listed" {
  tab = tab_showing(file_of(["2026-01-05,a,b,c,d,,,,x"] + List.filled(600, "x,,b,c,d")))
  listed = refusal_of(tab)
  expect listed.size == 11 and listed[0] == "It has 1,201 problems. These are the first 10."
  expect listed[1].starts_with("Row 2, past the last column:")
  expect listed[10].starts_with("Row 7, Date:")
}

fn numbered(count: Int, line: Str) -> Text {
  file_of(List.filled_by(count, at => line.replace("#", "{at}")))
}

test "every other refusal says why, and changes nothing either" {
  set_time_limit(120s)
  tab = open_tab("/")
  tab.click("Toilets")
  tab.type(slider, "200")
  before = all_but_the_refusal(tab)
  cases: List<(Text, Text)> = [
    (calls.replace("Fixture", "Thing"), "Its first row has no Fixture column."),
    (calls.replace("Invoice", "date"), "Its first row has more than one Date column."),
    (headings, "It has no visits."),
    (numbered(1, "2026-01-05,a,b,c,d,,,yes"), "It has no unplanned visit"),
    ("Dear Ana", "It isn’t a CSV file of visits."),
    (numbered(1, "\"a"), "It isn’t CSV: in row 2, a quote isn't closed."),
    (numbered(50_001, "#"), "It passes the limit of 50,000 rows."),
    (numbered(31, "2026-01-05,a,b,c,#"), "It passes the limit of 30 plumbers."),
    (numbered(21, "2026-01-05,a,b,#,d"), "It passes the limit of 20 job types."),
    (numbered(61, "2026-01-05,a,b,c,d,,#"), "It passes the limit of 60 parts."),
    (
      file_of(["2021-01-01,a,b,c,d", "2026-01-05,a,b,c,d"]),
      "It passes the limit of 1,830 days. From 2021-01-01 to 2026-01-05 is 1,831 days.",
    ),
  ]
  for (text, reason) in cases {
    choose_file(tab, text)
    expect refusal_of(tab)[0].starts_with(reason) and all_but_the_refusal(tab) == before
  }

  choose_file(tab, [0x50, 0x4b, 0xe9, 0xff])
  expect refusal_of(tab)[0].contains("UTF-8") and all_but_the_refusal(tab) == before
}

// A job on Jan 5 at each of these addresses, of which the first `returns` come back on Feb 4.
fn jobs(plumber: Str, street: Str, count: Int, returns: Int, missing: Str = "") -> List<Text> {
  job = "{street},Sump pump,Pumps,{plumber},1950"
  List.filled_by(count, at => "2026-01-05,{at} {job},{missing},")
    + List.filled_by(returns, at => "2026-02-04,{at} {job},,")
}

test "plumbers who share a first name are judged, and named in full" {
  tab = tab_showing(file_of(jobs("Sam Lee", "Elm St", 40, 12) + jobs("Sam Ortiz", "Oak St", 30, 3)))
  expect table_rows(tab) == [
    ["Sam Lee", "Needs support", "40", "30.0%", "12", "4.0", "+8.0"],
    ["Sam Ortiz", "Within luck", "30", "10.0%", "3", "9.0", "−6.0"],
  ]
  expect tab.texts(css(".support p")) == ["Sam Lee: Pair with Sam Ortiz on pumps."]
}

test "a plumber who is written surname first is called by it, unless it's shared" {
  text = coached().replace("Sam Lee", `"Lee, Sam"`)
  tab = tab_showing(text)
  expect tab.texts(css(".support p")) == ["Lee: Pair with Ana on pumps."]

  choose_file(tab, text.replace("Kit Young", `"Lee, Kit"`))
  expect tab.texts(css(".support p")) == ["Lee, Sam: Pair with Ana on pumps."]
  expect tab.is_visible("Not ranked, with under 30 jobs: Lee, Kit.")
}

test "a return is linked though its address is in Turkish capitals" {
  street = "Sam Pumps St 2026-01"
  tab = tab_showing(
    january()
      .replace("{street},Sump pump,Pumps", "Işık Sokak,Sump pump,Pumps")
      .replace(street, "IŞIK SOKAK")
  )
  expect tab.texts(css(".support p")) == ["Sam: Pair with Ana on pumps."]
  expect table_rows(tab)[0] == ["Sam Lee", "Needs support", "40", "30.0%", "12", "4.0", "+8.0"]
}

// Each plumber's name, jobs and callbacks, when `second` goes back to a job of `first`.
fn after_return(first: Str, second: Str) -> List<Text> {
  tab = tab_showing(file_of([
    "2026-01-05,a,b,c,{first}",
    "2026-01-08,a,b,c,{second}",
    "2026-06-30,z,b,c,{first}",
  ]))
  table_rows(tab).map(cells => "{cells[0]}: {cells[2]}, {cells[4]}")
}

test "i, I, ı and İ are one letter in a plumber's name, but other accents tell names apart" {
  expect after_return("Ali Yılmaz", "ALI YILMAZ") == ["Ali Yılmaz: 2, 1"]
  expect after_return("Ali Demir", "ALİ DEMİR") == ["Ali Demir: 2, 1"]
  expect after_return("José", "Jose") == ["José: 1, 1", "Jose: 1, 0"]
  expect after_return("Νίκος", "ΝΙΚΟΣ") == ["Νίκος: 1, 1", "ΝΙΚΟΣ: 1, 0"]
}

test "a part that fifteen vans lacked twice each goes on all of them" {
  crew = "Al Bo Cy Di Ed Flo Gus Hal Ida Jo Kit Lou Max Nia Oz".words().list()
  tab = tab_showing(
    file_of(
      crew.reversed().flat_map(
        name => jobs(name, "{name} St", 2, 2, missing: "Float switch")
          + jobs(name, "{name} Rd", 2, 0)
      )
    )
  )
  expect tab.texts(css(".load strong, .load p")) == [
    "Missing parts cost about 30 callbacks",
    "Float switch: {crew[..14].map(name => "{name}").join(", ")} and Oz",
  ]
  expect tab.count(css(".marker")) == 15 and tab.count(css(".marker.tone-above")) == 0

  tab.click(role(:tab, "Van stock"))
  expect tab.texts(css("mark")) == List.filled(15, "2")
  expect tab.has_text(css(".details .note"), "If none did, it goes on every van that lacked it.")
}

test "an invented year can be downloaded, whatever is chosen, and opened again" {
  set_time_limit(120s)
  tab = open_tab("/")
  rows = table_rows(tab)
  tab.click("Blocked drains")
  tab.click("Download visits")
  saved = tab.downloads()[0]
  expect saved.name == "visits-to-2026-12-31.csv" and saved.text().lines().size == 1 + 6_709

  choose_file(tab, saved.body)
  expect tab.is_visible("Read 6,709 rows: 6,709 visits, 0 repeated, 0 booked ahead.")
  expect tab.is_visible("All work · 5,675 jobs") and tab.is_visible("Up to Dec 31")
  expect table_rows(tab) == rows
  expect (rows[9][0], rows[9][4], rows[9][5]) == ("Rosa Marin", "72", "129.6")
  expect (rows[0][0], rows[0][4], rows[0][5]) == ("Dean Whitlock", "113", "68.8")
  expect tab.texts(css(".load p"))[2] == "Thermocouple: June and Omar"

  tab.click("Back to invented visits")
  expect tab.texts(css(".load p"))[2] == "Thermocouple: Omar and June"
}

test "a download stops at the slider's date, with the outcomes as they stood" {
  tab = tab_showing(calls)
  for label in ["14 days", "Toilets"] { tab.click(label) }
  tab.type(slider, "16")
  tab.click("Download visits")
  expect tab.downloads()[0].text().lines().map(line => "{line.cut_last(',').1 else ""}")
    == ["Outcome", "Held", "Planned", "Too recent"]
}

test "the method explains the columns and the limits" {
  tab = open_tab("/")
  tab.click(role(:tab, "How it works"))
  expect tab.texts(css(".own-file dt")).join(",") == headings
  expect tab.is_visible(
    "A file may have up to 50,000 rows, 30 plumbers, 20 job types, 60 parts and 1,830 days."
  )
}

test "the history of a fixture with hundreds of visits is drawn as it's scrolled" {
  set_time_limit(120s)
  start = time.Date { year: 2021, month: 1, day: 1 }
  tab = tab_showing(
    file_of(List.filled_by(900, at => "{start.plus_days(at) else start},a,b,c,Ana"))
  )
  tab.click(role(:tab, "Visits"))
  tab.click(css(".details tbody tr:first-child button"))
  expect tab.bounding_box(css(".history")).height > 0.0 and tab.count(css(".history li b")) < 100
  expect tab.has_text(css(".history"), "A return, 1 day after Ana’s job of Jan 1, 2021.")
  tab.scroll_by(css(".history"), 0.0, 200_000.0)
  wait(1s)
  expect tab.has_text(css(".history"), "Jun 19, 2023 · Ana")
}

test "a table that's showing takes on the file's columns" {
  tab = open_tab("/")
  tab.click(role(:tab, "Van stock"))
  choose_file(tab, calls)
  expect tab.texts(css(".details th"))[5..] == ["Ana", "Sam Lee", "Sam Ortiz"]
  expect table_rows(tab) == [["Float switch", "Too few jobs", "1", "1", "0.0", "0", "1", "0"]]

  tab.click(role(:tab, "How it works"))
  expect tab.texts(css(".details th")).last() == "Unknown"
  tab.click("Back to invented visits")
  expect tab.texts(css(".details th")).last() == "Since 2000"
}
