import random { Rng }
import unicode
import ../rules/filter { Supply }
import ../rules/ledger { Ledger }
import ../rules/visit { known_ages }
import ./examples { calls, file_of, headings, largest }
import ./refusal { Problem }
import ./sheet { Column }

fn counts(text: Str) -> (Int, Int, Int, Int) {
  Intake { logbook, rows, repeated, booked_ahead } = read(text)
  (rows, logbook.visits.size, repeated, booked_ahead)
}

test "a file's rows become visits, with its own names and dates" {
  Logbook { firm, span, visits } = read(calls).logbook
  expect counts(calls) == (8, 6, 1, 1)
  expect ("{span.first_date}", "{span.date_of(span.last_day)}") == ("2025-12-20", "2026-02-10")
  expect visits.map(visit => visit.day) == [0, 30, 2, 16, 17, 52]
  expect firm.plumbers.map(one => one.short_name) == ["Ana", "Sam Lee", "Sam Ortiz"]
  expect firm.job_types.map(one => one.label) == ["Pumps", "Toilets"]
  expect firm.parts.map(one => one.label) == ["Float switch"]
  expect firm.ages == known_ages + [BuildingAge.unknown]
}

test "a row is a repeat only if it means the same in all eight columns" {
  line = "2026-01-05,Elm,Tap,Leaks,Ana,1935,none,no"
  expect counts(file_of([line, "2026-01-05,ELM , tap,leaks,ana,Before 1940,,"])) == (2, 1, 1, 0)

  (was, now) = each(
    ("05", "04"),
    ("Elm", "Ash"),
    ("Tap", "Tub"),
    ("Leaks", "Drips"),
    ("Ana", "Bo"),
    ("1935", "1940"),
    ("none", "Washer"),
    (",no,", ",yes,"),
  )
  expect counts(file_of([line, "{line},".replace(was, now)])) == (2, 2, 0, 0)
}

test "the records may begin with a planned visit, but end with the last unplanned one" {
  text = file_of([
    "2099-01-01,a,b,Wells,Sam Ortiz,,Rope,yes",
    "2026-01-09,a,b,Taps,Sam Lee,2000,,yes",
    "2026-01-09,a,b,Taps,Sam Lee,2000,,",
    "2026-01-02,a,b,Taps,Sam Lee,2000,,yes",
    "2026-01-10,a,b,Taps,Sam Lee,2000,,yes",
    "2026-01-10,a,b,Taps,Sam Lee,2000,,yes",
  ])
  Logbook { firm, span, .. } = read(text).logbook
  expect counts(text) == (6, 3, 1, 2)
  expect ("{span.first_date}", span.last_day) == ("2026-01-02", 7)

  // What's only booked ahead leaves no trace in the lists.
  expect firm == Firm(
    [Plumber { full_name: "Sam Lee", short_name: "Sam" }],
    [JobType { label: "Taps" }],
    known_ages,
    [],
  )
}

test "a file needs an unplanned visit" {
  expect read(headings) fails Refusal.no_visits
  expect read(file_of(["2026-01-05,a,b,c,d,,,yes"])) fails Refusal.only_planned
}

test "a file opens just if no row has text past the last heading that has a name" (seed: u32) {
  var rng = random.new(seed)
  more_headings = List.filled_by(rng.below(5), _ => one_of(["", " ", `""`, "Notes"], edit rng))
  var lines = List<Text>(), problems = List<Problem>()
  for row in 2..=4 {
    rest = List.filled_by(rng.below(6), _ => one_of(["", "", "", " ", `""`, "x"], edit rng))
    is_blank = row > 2 and rng.chance(0.3)
    visit = if is_blank { ",,,,,,," } else { "2026-01-05,a,b,c,d,,," }
    lines.push(([visit] + rest).join(","))
    if rest.find_last_where(cell => cell == "x") is some(last)
        and not more_headings[min(last, more_headings.size)..].has("Notes") {
      // Stray text makes a row of blank cells count, so each that it needs is a problem too.
      if is_blank {
        problems.append(Column.all[..5].map(column => Problem.unreadable(row, column)))
      }

      problems.push(:stray_text(row))
    }
  }

  text = "{headings},{more_headings.join(",")}\n{lines.join("\n")}"
  _ = read(text) catch refusal {
    expect refusal == :problems(problems)
    return
  }

  expect problems.is_empty()
}

test "names are in alphabetical order, whatever their capitals, accents or rows" {
  names = ["Zoe Li", "Émile Roux", "van 10", "Van 2", "Emile Roux", "SAM", "bo Ek", "sam lee"]
  lines = names.map(name => "2026-01-05,a,b,c,{name}")
  firm = read(file_of(each(lines, lines.reversed()))).logbook.firm
  expect firm.plumbers.map(one => one.short_name)
    == ["bo", "Emile", "Émile", "SAM", "sam lee", "Van 2", "van 10", "Zoe"]
}

fn short_names(crew: [Text]) -> List<Text> {
  firm = read(file_of(crew.map(name => "2026-01-05,a,b,c,\"{name}\""))).logbook.firm
  firm.plumbers.map(one => one.short_name)
}

test "a first name drops the comma at its end, also when deciding who shares one" {
  expect short_names(["Diaz,, Ana", "Lee, Sam", "Young,Kit"]) == ["Diaz", "Lee", "Young,Kit"]
  namesakes: List<Text> = ["Lee, Sam", each("Lee, Kit", "LEE Young", "Lee", "Lee,")]
  expect short_names(namesakes).sorted() == namesakes.sorted()
}

test "nobody is left without a name" { expect short_names([", Sam"]) == [", Sam"] }

test "a file at every limit is read" {
  set_time_limit(120s)
  Logbook { firm, span, visits } = read(largest()).logbook
  expect (visits.size, firm.plumbers.size, firm.job_types.size, firm.parts.size)
    == (50_000, 30, 20, 60)
  expect ("{span.first_date}", "{span.date_of(span.last_day)}") == ("2021-01-01", "2026-01-04")
}

test "one more of anything is refused" {
  set_time_limit(120s)
  expect read(largest(rows: 50_001)) fails Refusal.too_many(:rows)
  expect read(largest(rows: 4_000, plumbers: 31)) fails Refusal.too_many(:plumbers)
  expect read(largest(rows: 4_000, job_types: 21)) fails Refusal.too_many(:job_types)
  expect read(largest(rows: 4_000, parts: 61)) fails Refusal.too_many(:parts)
  expect read(largest(rows: 4_000, days: 1_831)) fails Refusal.too_long(_, _)
}

// With so few of each, rows often repeat or share a day.
data Facts { day: Int, names: List<Text>, age: Int, part: Text, is_planned: Bool }

// Most of these only look like a way of saying that no part was missing.
const parts: List<Text> = ["wax ring", "no. 4 washer", "nozzle", "na", "--", "nothing", "none left"]

// Whatever the page calls it is among them, since a dispatcher will copy that.
const ways_to_say_no_part: List<Text> = ["", "none", "N/A", "no", "-", Supply.stocked.label()]

fn one_of(options: [Text], edit rng: Rng) -> Text { options[rng.below(options.size)] }

fn draw_facts(edit rng: Rng) -> Facts {
  options: List<List<Text>> = [
    ["4 elm st", "4 elm street"],
    ["sump pump"],
    ["pumps", "égouts"],
    ["sam lee", "sam", "ana diaz"],
  ]
  Facts {
    day: rng.below(4),
    names: options.map(names => one_of(names, edit rng)),
    age: rng.below(2),
    part: if rng.chance(0.2) { one_of(parts, edit rng) } else { "" },
    is_planned: rng.chance(0.3),
  }
}

// Writes the facts in any of the ways that mean the same.
fn scrawl(facts: Facts, edit rng: Rng) -> Text {
  way = rng.below(2)
  cells = ["2026-03-0{facts.day + 1}"] + facts.names + [
    if facts.age == 0 { "" } else if way == 0 { "{1900 + rng.below(40)}" } else { "before 1940" },
    if facts.part == "" { one_of(ways_to_say_no_part, edit rng) } else { facts.part },
    if facts.is_planned { "yes" } else if way == 0 { "no" } else { "" },
  ]
  cells
    .map(cell => match rng.below(4) {
      0 => cell
      1 => unicode.upper(cell)
      2 => unicode.upper(cell.replace("i", "İ"))
      else => " {cell.replace(" ", " \u{a0}")}  "
    })
    .join(",")
}

fn uncapitalized(text: Str) -> Text { unicode.lower(text.replace("İ", "i")) }

test "however rows are written, each is one visit, a repeat or booked ahead" (seed: u32) {
  var rng = random.new(seed)
  all = List.filled_by(rng.below(40), _ => draw_facts(edit rng))
    + [Facts { ..draw_facts(edit rng), is_planned: false }]
  text = file_of(all.map(facts => scrawl(facts, edit rng)))

  var kept = List<Facts>(), repeated = 0, booked_ahead = 0
  for at, facts in all {
    if all[..at].has(facts) {
      repeated += 1
    } else if all.all(other => other.is_planned or other.day < facts.day) {
      booked_ahead += 1
    } else {
      kept.push(facts)
    }
  }

  Logbook { span, visits, .. } = read(text).logbook
  expect counts(text) == (all.size, kept.size, repeated, booked_ahead)
  expect kept == visits.map(visit => Facts {
    day: span.date_of(visit.day).day - 1,
    names: [
      visit.site.address,
      visit.site.fixture,
      visit.kind.job_type.label,
      visit.plumber.full_name,
    ].map(name => uncapitalized(name)),
    age: Int(visit.kind.age == :prewar),
    part: uncapitalized(visit.missing?.label else ""),
    is_planned: visit.is_planned,
  })
}

// All that the figures and verdicts are worked out from, with the capitals taken off.
fn essence(text: Str) -> Text {
  Logbook { firm, span, visits } = read(text).logbook
  books = Ledger(visits, span.last_day, 1)
  lists = "{firm.plumbers} {firm.job_types} {firm.ages} {firm.parts}"
  uncapitalized("{counts(text)} {lists} {span} {books.visits} {books.returns} {books.jobs()}")
}

test "neither how rows are written nor the order of the days changes anything" (seed: u32) {
  var rng = random.new(seed)
  all = [Facts { ..draw_facts(edit rng), is_planned: false }]
    + List.filled_by(rng.below(40), _ => draw_facts(edit rng))
  var days = all.map(facts => facts.day), waiting = all.group_by(facts => facts.day)
  rng.shuffle(edit days)
  shuffled = days.map(day => waiting[day].remove(0))
  expect essence(file_of(shuffled.map(facts => scrawl(facts, edit rng))))
    == essence(file_of(all.map(facts => scrawl(facts, edit rng))))
}
