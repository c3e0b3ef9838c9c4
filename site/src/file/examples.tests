// Files for the tests to open.
import random
import time

pub const headings = "Date,Address,Fixture,Job type,Plumber,Building age,Missing part,Planned"

pub fn file_of(rows: [Text]) -> Text { "{headings}\n{rows.join("\n")}\n" }

// A few rows with a little of everything: columns in another order, names in odd capitals, two
// plumbers called Sam, a return on the period's last day, a planned visit, an unknown age, a
// repeated row and a visit that's booked ahead.
pub const calls = """
  Plumber,Date,Address,Fixture,Job type,Building age,Missing part,Planned,Invoice
  Sam Lee,2025-12-20,"Flat 2, 9 Oak St",Sump pump,Pumps,1939,Float switch,,101
  Sam Ortiz,2026-01-19,"flat 2,  9 OAK st ",sump pump,pumps,1939,None,no,102
  sam lee,2025-12-22,"Flat 2, 9 Oak St",Sump pump,Pumps,1939,,yes,103
  Ana Diaz,2026-01-05,4 Elm St,Toilet,Toilets,,,,104
  Ana Diaz,2026-01-05,4 Elm St,Toilet,Toilets,,,no,105
  Ana Diaz,2026-01-06,4 Elm Street,Toilet,Toilets,1940,,,106
  Ana Diaz,2026-02-10,7 Ash Rd,Toilet,Toilets,2000,,,107
  Sam Lee,2026-06-01,7 Ash Rd,Toilet,Toilets,2000,,Yes,108
  """

// The second visit has a comma too many, so its "yes" is past the last heading.
pub const with_stray_text = """
  Date,Address,Fixture,Job type,Plumber,Building age,Missing part,Planned,
  2026-01-05,4 Elm St,Toilet,Toilets,Sam Lee,1950,,no,
  2026-01-08,4 Elm St,Toilet,Toilets,Sam Lee,1950,,,yes
  2026-06-30,9 Oak St,Toilet,Toilets,Ana Diaz,1950,,no,
  """

// Sam has 12 returns on 40 jobs in January, and Ana has 5 on 50. Each one's jobs lack their parts
// in turn. `more` rows follow.
pub fn january(sam_lacks: [Text] = [""], ana_lacks: [Text] = [""], more: [Text] = []) -> Text {
  half_year_of(
    work("Sam Lee", "Pumps", "2026-01", 5, 40, 12, parts: sam_lacks)
      + work("Ana Diaz", "Pumps", "2026-01", 5, 50, 5, parts: ana_lacks)
      + more
  )
}

// After that January, Ana has a March that's just the same, and by default Sam does as well as she.
pub fn coached(march_returns: Int = 4, sam_lacks: [Text] = [""]) -> Text {
  march = work("Sam Lee", "Pumps", "2026-03", 2, 40, march_returns)
    + work("Ana Diaz", "Pumps", "2026-03", 2, 50, 5)
  january(sam_lacks: sam_lacks, more: march)
}

// A last job of Kit's ends the records on Jun 30, so that these rows have had their full period.
pub fn half_year_of(rows: List<Text>) -> Text {
  file_of(rows + ["2026-06-30,1 Last Lane,Sump pump,Recalls,Kit Young,1950,,"])
}

// Each job has its own address. Kit goes back to the first `returns` of them, ten days later.
pub fn work(
  name: Str,
  job_type: Str,
  month: Str,
  day: Int,
  jobs: Int,
  returns: Int,
  parts: [Text] = [""],
) -> List<Text> {
  site = "{name.replace(" ", "-")} {job_type} St {month},Sump pump"
  List.filled_by(
    jobs,
    at => "{month}-{day.zero_pad(2)},{at} {site},{job_type},{name},1950,{parts[at % parts.size]},",
  ) + List.filled_by(returns, at => "{month}-{day + 10},{at} {site},Recalls,Kit Young,1950,,")
}

// A file at every limit, unless one is raised. One job in seven comes back, and more of those that
// a third of the crew did, or that lacked a part.
pub fn largest(
  rows: Size = 50_000,
  plumbers: Size = 30,
  job_types: Size = 20,
  parts: Size = 60,
  days: Size = 1_830,
) -> Text {
  var rng = random.new(7), lines = List<Text>()
  start = time.Date { year: 2021, month: 1, day: 1 }
  while lines.size < rows {
    day = if lines.is_empty() { days - 1 } else { lines.size % (days - 9) }
    (plumber, job_type) = (rng.below(plumbers), rng.below(job_types))
    part = if rng.chance(0.2) { "Spare part no. {rng.below(parts) + 1}" } else { "" }
    age = ["1900", "1950", "1980", "2010", ""][rng.below(5)]
    name = "{first_names[plumber % 20]} {if plumber < 20 { "Lee" } else { "Featherstone" }}"
    job = "{lines.size} Long Road,Tap,Kind of work {job_type + 1},{name},{age}"
    lines.push("{start.plus_days(day) else start},{job},{part},")
    risk = (if plumber % 3 == 0 { 0.24 } else { 0.14 }) + (if part == "" { 0.0 } else { 0.3 })
    if 1 < lines.size < rows and rng.chance(risk) {
      lines.push("{start.plus_days(day + 9) else start},{job},,")
    }
  }

  lines[1] = "{start},1 First Street,Tap,Kind of work 1,Ana Lee,,,"
  file_of(lines)
}

const first_names: List<Text> = [
  "Ana", "Bo", "Christopher", "Dev", "Émile", "Fay", "Gus", "Hal", "Ida", "Jo", "Kit", "Lou",
  "Maximilian", "Nia", "Oz", "Pat", "Quinn", "Ray", "Sam", "Tess",
]
