import test_tabs { css, open_tab }
import ../file/examples { calls, file_of, january, with_stray_text }
import ../helpers { all_but_the_refusal, choose_file, refusal_of, slider, status, tab_showing }

with test_tabs

test "a bad file is refused whole, and the page keeps what it was showing" {
  tab = tab_showing(calls)
  tab.click("Pumps")
  tab.type(slider, "45")
  before = all_but_the_refusal(tab)
  bad = calls
    .replace("2026-01-19", "2026-02-30")
    .replace(
      "Ana Diaz,2026-01-05,4 Elm St,Toilet,Toilets,,,,",
      ",2026-01-05,4 Elm St,Toilet,Toilets,,,,",
    )
    .replace("Yes", "maybe")
  choose_file(tab, bad, name: "copy.csv")
  expect tab.is_visible("copy.csv wasn’t opened")
  expect refusal_of(tab) == [
    "It has 3 problems.",
    "Row 3, Date: write a real date, in the form 2026-01-31.",
    "Row 5, Plumber: write the plumber’s name.",
    "Row 9, Planned: write “yes” or “no”, or leave it empty for no.",
  ]
  expect all_but_the_refusal(tab) == before
  expect tab.is_visible("calls.csv") and tab.is_visible("Pumps · 1 job")

  tab.click("Dismiss")
  expect refusal_of(tab).is_empty()
  choose_file(tab, bad, name: "copy.csv")
  expect refusal_of(tab).size == 4
  choose_file(tab, calls, name: "copy.csv")
  expect refusal_of(tab).is_empty() and tab.is_visible("copy.csv")
}

test "commas at the end of the heading row don't let stray text in" {
  tab = tab_showing(calls)
  before = all_but_the_refusal(tab)
  choose_file(tab, with_stray_text.replace("Planned,", each("Planned,", "Planned,,,")))
  expect refusal_of(tab) == [
    "It has 1 problem.",
    "Row 3, past the last column: leave it empty. A cell that has a comma in it needs quotes.",
  ]
  expect all_but_the_refusal(tab) == before
}

test "nor do semicolons, and going back to the invented visits takes the refusal away" {
  tab = tab_showing(january())
  choose_file(tab, """
    Date;Address;Fixture;Job type;Plumber;Building age;Missing part;Planned;;
    2026-01-05;4 Elm St;Toilet;Toilets;Sam Lee;1950;;no;;
    2026-01-08;4 Elm St;Toilet;Toilets;Sam Lee;1950;;;yes;
    """)
  expect refusal_of(tab) == [
    "It has 1 problem.",
    "Row 3, past the last column: leave it empty. A cell that has a comma in it needs quotes.",
  ]

  tab.click("Back to invented visits")
  expect refusal_of(tab).is_empty() and status(tab) == "All work · 5,675 jobs"
}

test "of many problems, the first ten are listed" {
  tab = tab_showing(file_of(["2026-01-05,a,b,c,d,,,,x"] + List.filled(600, "x,,b,c,d")))
  listed = refusal_of(tab)
  expect listed.size == 11 and listed[0] == "It has 1,201 problems. These are the first 10."
  expect listed[1].starts_with("Row 2, past the last column:")
  expect listed[10].starts_with("Row 7, Date:")
}

fn numbered(count: Int, line: Str) -> Text {
  file_of(List.filled_by(count, at => line.replace("#", "{at}")))
}

test "every other refusal says why, and changes nothing either" {
  set_time_limit(120s)
  tab = open_tab("/")
  tab.click("Toilets")
  tab.type(slider, "200")
  before = all_but_the_refusal(tab)
  cases: List<(Text, Text)> = [
    (calls.replace("Fixture", "Thing"), "Its first row has no Fixture column."),
    (calls.replace("Invoice", "date"), "Its first row has more than one Date column."),
    (examples.headings, "It has no visits."),
    (numbered(1, "2026-01-05,a,b,c,d,,,yes"), "It has no unplanned visit"),
    ("Dear Ana", "It isn’t a CSV file of visits."),
    (numbered(1, "\"a"), "It isn’t CSV: in row 2, a quote isn't closed."),
    (numbered(50_001, "#"), "It passes the limit of 50,000 rows."),
    (numbered(31, "2026-01-05,a,b,c,#"), "It passes the limit of 30 plumbers."),
    (numbered(21, "2026-01-05,a,b,#,d"), "It passes the limit of 20 job types."),
    (numbered(61, "2026-01-05,a,b,c,d,,#"), "It passes the limit of 60 parts."),
    (
      file_of(["2021-01-01,a,b,c,d", "2026-01-05,a,b,c,d"]),
      "It passes the limit of 1,830 days. From 2021-01-01 to 2026-01-05 is 1,831 days.",
    ),
  ]
  for (text, reason) in cases {
    choose_file(tab, text)
    expect refusal_of(tab)[0].starts_with(reason) and all_but_the_refusal(tab) == before
  }

  choose_file(tab, [0x50, 0x4b, 0xe9, 0xff])
  expect refusal_of(tab)[0].contains("UTF-8") and all_but_the_refusal(tab) == before
}
