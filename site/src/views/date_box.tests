import test_tabs { BrowserTab, css, open_tab, role, wait }
import ../file/examples { coached, january, work }
import ../helpers { choose_file, count_from, figures_of, slider, status, tab_showing }

with test_tabs

test "a date narrows the figures to the jobs from it on, until all work is shown again" {
  tab = open_tab("/")
  expect tab.value(count_from) == ""
  tab.type(count_from, "2026-07-01")
  expect status(tab) == "All work · from Jul 1 · 2,617 jobs"
  expect figures_of(tab, "Rosa Marin") == "Better than expected, 191 jobs, 30 against 58.4"
  expect figures_of(tab, "Dean Whitlock").ends_with(" 47 against 32.3")
  expect figures_of(tab, "Omar Haddad").ends_with(" 55 against 35.7")
  expect tab.texts(css(".support p")) == [
    "Dean: Pair with Ines on blocked drains.",
    "Omar: Restock the van. It lacked: Mixer cartridge (51), Pipe coupling (43) and Thermocouple (18).",
  ]
  expect tab.texts(css(".load p")) == ["Pipe coupling: Omar", "Mixer cartridge: Omar"]

  tab.click("Blocked drains")
  expect status(tab) == "Blocked drains · from Jul 1 · 536 jobs"
  expect figures_of(tab, "Dean Whitlock").ends_with(" 25 against 5.7")
  tab.click("Show all work")
  expect tab.value(count_from) == "" and status(tab) == "All work · 5,675 jobs"
}

test "wherever the page says which jobs are showing, it adds the date" {
  tab = open_tab("/")
  tab.type(count_from, "2026-07-01")
  scope = "All work · from Jul 1"
  expect tab.texts(css(".findings small")) == [scope, scope, scope]
  for topic in ["Van stock", "Plumbers"] {
    tab.click(role(:tab, topic))
    expect tab.texts(css(".details .note"))[0].starts_with("{scope}. ")
  }

  tab.click("Rosa Marin")
  expect tab.texts(css(".profile hgroup p")) == ["Better than expected {scope}"]
}

test "the date leaves the visits and the download alone" {
  set_time_limit(120s)
  tab = open_tab("/")
  tab.click(role(:tab, "Visits"))
  visits = tab.texts(css(".details"))
  tab.click("Download visits")
  tab.type(count_from, "2026-07-01")
  tab.click("Download visits")
  expect tab.texts(css(".details")) == visits and visits[0].contains("All 6,709 visits")
  saved = tab.downloads().map(file => file.text())
  expect saved[1] == saved[0] and saved[1].lines().size == 1 + 6_709
}

test "a callback stays with its job, though the return came after the date" {
  tab = tab_showing(coached())
  expect figures_of(tab, "Sam Lee") == "Needs support, 80 jobs, 16 against 8.0"
  expect tab.texts(css(".support p")) == ["Sam: Pair with Ana on pumps."]
  tab.type(count_from, "2026-03-02")
  expect status(tab) == "All work · from Mar 2 · 99 jobs"
  expect figures_of(tab, "Sam Lee") == "Within luck, 40 jobs, 4 against 4.0"
  tab.type(count_from, "2026-01-10")
  expect status(tab) == "All work · from Jan 10 · 116 jobs"
  expect figures_of(tab, "Sam Lee") == "Within luck, 40 jobs, 4 against 4.0"
}

const nobody: List<Text> = [
  "Nobody stands out",
  "Of those with enough jobs, nobody has more callbacks than luck would explain.",
]

fn second_card(tab: BrowserTab) -> List<Text> { tab.texts(css(".support strong, .support p")) }

test "a plumber who needed support before the date, and has done as expected since, is named" {
  tab = tab_showing(coached())
  tab.type(count_from, each("2026-03-02", "2026-01-10"))
  expect second_card(tab) == nobody + ["Back on track: Sam."]
}

test "one callback more than expected isn't back on track" {
  tab = tab_showing(coached(march_returns: 5))
  tab.type(count_from, "2026-03-02")
  expect figures_of(tab, "Sam Lee") == "Within luck, 40 jobs, 5 against 4.0"
  expect second_card(tab) == nobody
}

test "nor is doing no work since the date" {
  tab = tab_showing(coached())
  tab.type(count_from, "2026-03-03")
  expect second_card(tab) == ["Too few jobs to say", "Nobody is judged on under 30 jobs."]
}

fn in_march(job_type: Str, jobs: Int, returns: Int) -> List<Text> {
  work("Sam Lee", job_type, "2026-03", 5, jobs, returns)
}

test "being back on track has to show on 30 jobs of kinds that the others do too" {
  boilers = work("Sam Lee", "Boilers", "2026-01", 5, 40, 8) + in_march("Boilers", 40, 0)
  (more, callbacks, is_named) = each(
    (in_march("Boilers", 40, 40), "40 jobs, 40 against 40.0", false),
    (in_march("Boilers", 40, 4) + in_march("Pumps", 30, 3), "70 jobs, 7 against 7.0", true),
    (in_march("Boilers", 40, 4) + in_march("Pumps", 29, 0), "69 jobs, 4 against 6.9", false),
    (boilers + in_march("Pumps", 30, 3), "70 jobs, 3 against 7.0", true),
    (boilers + in_march("Pumps", 30, 4), "70 jobs, 4 against 7.0", false),
  )
  tab = tab_showing(january(more: more))
  tab.type(count_from, "2026-03-01")
  expect figures_of(tab, "Sam Lee") == "Within luck, {callbacks}"
  expect second_card(tab) == if is_named { nobody + ["Back on track: Sam."] } else { nobody }
}

test "nobody is back on track until their jobs since the date have had their full period" {
  tab = tab_showing(january(more: work("Sam Lee", "Pumps", "2026-03", 2, 40, 4)))
  tab.type(count_from, "2026-03-01")
  tab.type(slider, "85")
  expect tab.is_visible("Up to Mar 31")
  expect tab.texts(css(".nothing")) == ["No counted job was done on or after that date."]
  expect second_card(tab) == ["Too few jobs to say", "Nobody is judged on under 30 jobs."]

  tab.type(slider, "86")
  expect tab.is_visible("Up to Apr 1") and status(tab) == "All work · from Mar 1 · 40 jobs"
  expect second_card(tab) == nobody + ["Back on track: Sam."]
}

test "the choices apply to the jobs before the date too" {
  tab = tab_showing(coached(sam_lacks: ["Float switch"]))
  tab.type(count_from, "2026-03-02")
  expect second_card(tab) == nobody + ["Back on track: Sam."]
  tab.click("Nothing missing")
  expect second_card(tab) == nobody
}

test "from the first day or before it, the figures are those of the empty box" {
  tab = tab_showing(coached())
  shown = css(".findings strong, .findings p, .choices, .ranking, .details tbody")
  all = tab.texts(shown)
  (typed, shown_as) =
    each(("2026-01-05", "Jan 5"), ("2025-06-01", "Jun 1, 2025"), ("1000-01-01", "Jan 1, 1000"))
  tab.type(count_from, typed)
  expect tab.texts(shown) == all and status(tab) == "All work · from {shown_as} · 206 jobs"
}

test "a date after the last job gets a sentence" {
  tab = tab_showing(coached())
  (typed, shown_as) = each(("2026-06-30", "Jun 30"), ("9999-12-31", "Dec 31, 9999"))
  tab.type(count_from, typed)
  expect status(tab) == "All work · from {shown_as} · 0 jobs"
  expect tab.texts(css(".nothing")) == ["No counted job was done on or after that date."]
  tab.type(count_from, "")
  expect status(tab) == "All work · 206 jobs" and tab.is_disabled("Show all work")
}

test "showing all work, opening a file and going back each empty the box" {
  tab = tab_showing(coached())
  tab.type(count_from, "2026-03-02")
  tab.click("Show all work")
  expect tab.value(count_from) == "" and status(tab) == "All work · 206 jobs"
  tab.type(count_from, "2026-03-02")
  choose_file(tab, coached())
  expect tab.value(count_from) == "" and status(tab) == "All work · 206 jobs"
  tab.type(count_from, "2026-03-02")
  tab.click("Back to invented visits")
  expect tab.value(count_from) == "" and status(tab) == "All work · 5,675 jobs"
}

test "the other controls leave the box alone, and so does a refused file" {
  tab = open_tab("/")
  tab.type(count_from, "2026-07-01")
  for label in ["Toilets", "Toilets", "60 days", "Invent another year", "Back to the first"] {
    tab.click(label)
  }

  tab.click("Replay the year")
  wait(1s)
  tab.type(slider, "100")
  choose_file(tab, "Dear Ana")
  expect tab.value(count_from) == "2026-07-01" and status(tab) == "All work · from Jul 1 · 0 jobs"
}

test "a date can be typed, changed and rubbed out, a key at a time" {
  set_time_limit(120s)
  tab = open_tab("/")

  // Measuring moves the test to Chromium, whose box has a month, a day and a year to fill in.
  expect tab.bounding_box(count_from).width > 0.0
  tab.focus(count_from)
  for key in "07012026".chars { tab.press("{key}") }
  expect status(tab) == "All work · from Jul 1 · 2,617 jobs"
  for key in ["left", "0", "9"] { tab.press(key) }
  expect tab.value(count_from) == "2026-07-09"
    and status(tab).starts_with("All work · from Jul 9 ·")
  tab.press("backspace")
  expect status(tab) == "All work · 5,675 jobs"
  for key in "2025".chars { tab.press("{key}") }
  expect status(tab) == "All work · from Jul 9, 2025 · 5,675 jobs"
}

test "opening a file rubs out a half-typed date" {
  set_time_limit(120s)
  tab = open_tab("/")
  expect tab.bounding_box(count_from).width > 0.0
  tab.focus(count_from)
  for key in "0701".chars { tab.press("{key}") }
  expect tab.count(css("input[type=date]:invalid")) == 1
  choose_file(tab, january())
  expect tab.count(css("input[type=date]:invalid")) == 0
}

test "the cards never cut the date off, however narrow they are" {
  set_time_limit(120s)
  tab = open_tab("/")
  tab.type(count_from, "2025-07-01")
  for label in ["Blocked drains", "Before 1940", "Nothing missing"] { tab.click(label) }
  for width in [1440, 900, 360] {
    tab.resize(width, 900)
    expect not tab.overflows_horizontally(css(".underrated small"))
    expect not tab.overflows_horizontally(css("html"))
  }
}
