// What the page makes of a file's names.
import test_tabs { css }
import ../helpers { choose_file, tab_showing, table_rows }
import ./examples { coached, file_of, half_year_of, january, work }

with test_tabs

test "plumbers who share a first name are judged, and named in full" {
  lee = work("Sam Lee", "Pumps", "2026-01", 5, 40, 12)
  ortiz = work("Sam Ortiz", "Pumps", "2026-01", 5, 30, 3)
  tab = tab_showing(half_year_of(lee + ortiz))
  expect table_rows(tab) == [
    ["Sam Lee", "Needs support", "40", "30.0%", "12", "4.0", "+8.0"],
    ["Kit Young", "Too few jobs", "15", "0.0%", "0", "0.0", "0.0"],
    ["Sam Ortiz", "Within luck", "30", "10.0%", "3", "9.0", "−6.0"],
  ]
  expect tab.texts(css(".support p")) == ["Sam Lee: Pair with Sam Ortiz on pumps."]
}

test "a plumber who is written surname first is called by it, unless it's shared" {
  text = coached().replace("Sam Lee", `"Lee, Sam"`)
  tab = tab_showing(text)
  expect tab.texts(css(".support p")) == ["Lee: Pair with Ana on pumps."]

  choose_file(tab, text.replace("Kit Young", `"Lee, Kit"`))
  expect tab.texts(css(".support p")) == ["Lee, Sam: Pair with Ana on pumps."]
  expect tab.is_visible("Not ranked, with under 30 jobs: Lee, Kit.")
}

test "a return is linked though its address is in Turkish capitals" {
  street = "Sam-Lee Pumps St 2026-01"
  text = january()
    .replace("{street},Sump pump,Pumps", "Işık Sokak,Sump pump,Pumps")
    .replace(street, "IŞIK SOKAK")
  expect text.contains("Işık Sokak") and text.contains("IŞIK SOKAK")
  tab = tab_showing(text)
  expect tab.texts(css(".support p")) == ["Sam: Pair with Ana on pumps."]
  expect table_rows(tab)[0] == ["Sam Lee", "Needs support", "40", "30.0%", "12", "4.0", "+8.0"]
}

// Each plumber's name, jobs and callbacks, when `second` goes back to a job of `first`.
fn after_return(first: Str, second: Str) -> List<Text> {
  tab = tab_showing(file_of([
    "2026-01-05,a,b,c,{first}",
    "2026-01-08,a,b,c,{second}",
    "2026-06-30,z,b,c,{first}",
  ]))
  table_rows(tab).map(cells => "{cells[0]}: {cells[2]}, {cells[4]}")
}

test "i, I, ı and İ are one letter in a plumber's name, but other accents tell names apart" {
  expect after_return("Ali Yılmaz", "ALI YILMAZ") == ["Ali Yılmaz: 2, 1"]
  expect after_return("Ali Demir", "ALİ DEMİR") == ["Ali Demir: 2, 1"]
  expect after_return("José", "Jose") == ["José: 1, 1", "Jose: 1, 0"]
  expect after_return("Νίκος", "ΝΙΚΟΣ") == ["Νίκος: 1, 1", "ΝΙΚΟΣ: 1, 0"]
}
