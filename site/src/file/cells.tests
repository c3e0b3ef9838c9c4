// What the page makes of a file's separators, columns, ages and missing parts.
import test_tabs { css }
import ../helpers {
  all_but_the_refusal, choices_in, choose_file, refusal_of, tab_showing, table_rows,
}
import ./examples { file_of, headings, january, with_stray_text, work }

with test_tabs

test "a file opens with commas or semicolons, whatever is in its headings" {
  visit = "2026-01-05;4 Elm St;Toilet;Toilets;Ana Diaz;1950;;no"
  tab = tab_showing(
    each(
      "{headings.replace(",", ";")};\"Cost\n(net)\"\n{visit};80\n",
      "\"{headings.replace(",", `"; "`)}\"\n{visit}\n",
      "{headings},\"Cost; net; gross\"\n{visit.replace(";", ",")},80\n",
    )
  )
  expect refusal_of(tab).is_empty()
  expect tab.is_visible("Read 1 row: 1 visit, 0 repeated, 0 booked ahead.")
}

test "without its stray text a file opens, and an unnamed column between others is ignored" {
  mended = with_stray_text.replace("1950,,,yes", "1950,,yes,")
  with_gap = mended.replace("Date,", "Date,,").replace(",4 Elm", ",yes,4 Elm").replace(",9", ",x,9")
  tab = tab_showing(each(mended, with_gap))
  expect tab.is_visible("Read 3 rows: 3 visits, 0 repeated, 0 booked ahead.")
  expect table_rows(tab)[1] == ["Sam Lee", "Too few jobs", "1", "0.0%", "0", "0.0", "0.0"]
}

test "an age may be written as unknown, or with a hyphen, but has to be one of the page's" {
  rows = ["1940-1969", "1970-1999", "unknown"].map(age => "2026-01-05,{age} St,b,c,d,{age}")
  tab = tab_showing(file_of(rows + ["2026-06-30,a,b,c,d,2000"]))
  for age in ["1940–1969", "1970–1999", "Unknown"] {
    expect tab.attribute(css(".choice[aria-label='{age}']"), "data-tip") == "0 callbacks on 1 job"
  }

  choose_file(tab, file_of(rows + ["2026-06-30,a,b,c,d,1940-1970"]))
  expect refusal_of(tab) == [
    "It has 1 problem.",
    "Row 5, Building age: write a four-digit year, “Before 1940”, “1940–1969”, “1970–1999”, “Since 2000” or “Unknown”, or leave it empty.",
  ]
}

test "the ways of writing that nothing was missing aren't parts" {
  tab = tab_showing(january())
  before = all_but_the_refusal(tab)
  ways: List<Text> = ["N/A", "n/a", "no", "-", "NOTHING MISSING"]
  choose_file(tab, january(sam_lacks: ways, ana_lacks: ways))
  expect tab.texts(css(".support p")) == ["Sam: Pair with Ana on pumps."]
  expect choices_in(tab, "Missing part") == ["Nothing missing"]
    and all_but_the_refusal(tab) == before

  again = work("Sam Lee", "Pumps", "2026-01", 5, 1, 0, parts: ["none"])
  choose_file(tab, january(sam_lacks: ways, ana_lacks: ways, more: again))
  expect tab.is_visible("Read 109 rows: 108 visits, 1 repeated, 0 booked ahead.")

  choose_file(tab, january(sam_lacks: ways + ["No. 4 washer"]))
  expect choices_in(tab, "Missing part") == ["No. 4 washer", "Nothing missing"]
}
