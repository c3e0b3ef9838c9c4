import test_tabs { css, open_tab }
import ../sample/cast
import ../file/examples { coached }
import ../helpers { dot_of, tab_showing }
import ../model { Done }
import ../rules/visit { Firm }
import ./scenes { Scene, names, percent }

with test_tabs

test "the findings name the underrated plumber, those who need support and the parts to load" {
  tab = open_tab("/")
  jobs = model.jobs()
  rosa = model.by_plumber(cast.rosa, jobs)
  expect (model.rate(rosa).round_to(3), (model.expected(rosa, jobs) / F64(rosa.size)).round_to(3))
    == (0.178, 0.321)
  expect tab.is_visible("Rosa rises from 9th place to 1st")
  expect tab.has_text(
    css(".underrated"),
    "17.8% of Rosa’s jobs came back, but jobs like those normally bring 32.1%.",
  )
  expect tab.texts(css(".underrated p"))[1..] == ["Also better than expected: Ines."]

  flagged = jobs.filter(job => [cast.dean, cast.omar].has(job.visit.plumber))
  expect model.excess(flagged, jobs).round() == 78.0
  expect tab.texts(css(".support strong, .support p")) == [
    "Dean and Omar had about 78 extra callbacks",
    "Dean: Pair with Ines on blocked drains.",
    "Omar: Restock the van. It lacked: Mixer cartridge (106), Pipe coupling (88) and Thermocouple (45).",
  ]

  short = jobs.filter(
    job => [cast.cartridge, cast.coupling, cast.thermocouple].any(part => job.visit.missing == part)
  )
  expect model.cost(short, jobs).round() == 63.0
  expect tab.texts(css(".load strong, .load p")) == [
    "Missing parts cost about 63 callbacks",
    "Mixer cartridge: Dean and Omar",
    "Pipe coupling: Omar",
    "Thermocouple: Omar and June",
  ]
}

test "with nothing missing, Omar's flag goes and Dean's stays" {
  tab = open_tab("/")
  tab.click("Nothing missing")
  expect tab.texts(css(".support b")) == ["Dean:"]
  expect tab.texts(css(".support small")) == ["Nothing missing"]
  expect tab.is_visible("No clear case for any part")
}

test "on a handful of jobs, the findings name nobody" {
  tab = open_tab("/")
  tab.click("Wax ring")
  expect tab.texts(css(".findings strong"))
    == ["Too few jobs to say", "Too few jobs to say", "No clear case for any part"]
}

test "choosing a costly part flags the van that lacks it, even if no other van does" {
  tab = open_tab("/")
  tab.click("Pipe coupling")
  expect tab.texts(css(".support p")) == ["Omar: Restock the van. It lacked: Pipe coupling (88)."]

  // The part's cost is still measured against jobs that had their parts, though none is showing.
  jobs = model.jobs()
  cost = model.cost(jobs.filter(job => job.visit.missing == cast.coupling), jobs)
  expect tab.is_visible("Missing parts cost about {cost.to_fixed(0)} callbacks")
}

test "a plumber isn't sent for coaching when only their jobs with a part missing came back" {
  scene = Scene { choices: ["Faucets", "1970–1999"] }
  (tab, (shown, _)) = (scene.open(), scene.jobs())
  omar = model.by_plumber(cast.omar, shown)
  expect (omar.size, model.callbacks(omar)) == (51, 11)
  expect (model.stocked(omar).size, model.callbacks(model.stocked(omar))) == (26, 0)
  expect tab.texts(css(".support p"))
    == ["Omar: Check the van’s stock. It lacked: Mixer cartridge (25)."]
}

test "a van's parts are counted on the jobs that are showing" {
  tab = Scene { choices: ["1940–1969"] }.open()
  expect tab.texts(css(".support p")) == [
    "Omar: Restock the van. It lacked: Mixer cartridge (25), Pipe coupling (22) and Thermocouple (13).",
    "Carl: Go through the callbacks together.",
  ]
}

test "the second card names six of a van's parts, and the profile names them all" {
  tab = tab_showing(coached(sam_lacks: ["A", "B", "C", "D", "E", "F", "G", "H"]))
  six = "Restock the van. It lacked: A (5), B (5), C (5), D (5), E (5), F (5)"
  expect tab.texts(css(".support p")) == ["Sam: {six} and 2 more."]
  tab.click("Sam Lee")
  expect tab.texts(css(".reading b")) == ["{six}, G (5) and H (5)."]
}

test "with no clear case for a part, a van to restock is still named, but not one to check" {
  tab = Scene { choices: ["1940–1969"] }.open()
  expect tab.texts(css(".load strong")) == ["No clear case for any part"]
  expect tab.texts(css(".load p"))[1..] == ["Still to restock: Omar."]

  tab.click("Faucets")
  tab.click("1970–1999")
  expect tab.texts(css(".load strong")) == ["No clear case for any part"]
  expect not tab.has_text(css(".load"), "Still to restock")
}

test "everyone who is praised is named, and a plumber with a bare van may still be a mentor" {
  tab = Scene { sample: 6, period: 60 }.open()
  expect tab.texts(css(".underrated strong")) == ["Walt rises from 9th place to 3rd"]
  expect tab.texts(css(".underrated p"))[1..] == ["Also better than expected: Dean and Finn."]
  advice = tab.texts(css(".support p"))
  expect advice[0].starts_with("Omar: Restock the van.")
  expect advice[1..] == ["Priya: Pair with Omar on blocked drains."]
}

test "when only the most underrated is praised, the card adds nobody" {
  tab = Scene { choices: ["Before 1940"] }.open()
  expect tab.texts(css(".underrated strong")) == ["Rosa rises from 9th place to 1st"]
  expect tab.count(css(".underrated p")) == 1
}

test "a plumber who is exactly on the edge of luck isn't flagged" {
  scene = Scene { sample: 6, today: 344, choices: ["Blocked drains", "1940–1969"] }
  (tab, (shown, _)) = (scene.open(), scene.jobs())
  priya = model.by_plumber(cast.priya, shown)
  others = shown.filter(job => job.visit.plumber != cast.priya)

  // Exactly 4 are expected, and √9 is no more than √4 + 1.
  expect priya.size * model.callbacks(others) == 4 * others.size and model.callbacks(priya) == 9
  expect tab.texts(css(".support strong")) == ["Nobody stands out"]
}

test "the cards agree with the model in every scene" {
  set_time_limit(120s)
  scene = scenes.tour[each(0..scenes.tour.size)]
  (tab, (shown, all)) = (scene.open(), scene.jobs())
  firm = scene.firm()
  expect tab.texts(css(".underrated strong, .underrated p")) == praise_card(shown, all, firm)
  expect tab.texts(css(".support strong, .support p"))
    == support_card(shown, all, firm) + scene.good_news(all)
  expect tab.texts(css(".load strong, .load p")) == parts_card(shown, all, firm)

  // The first card names just those whom the plot draws as praised.
  card = tab.texts(css(".underrated")).join("")
  for one in firm.plumbers {
    is_praised = tab.count(css("{dot_of(one)}.tone-below")) == 1
    expect card.contains(one.short_name) == is_praised
  }
}

// A change to the sample could otherwise leave one of these unread.
test "between them, the scenes show every kind of finding" {
  set_time_limit(120s)
  var text = ""
  for scene in scenes.tour {
    ((shown, all), firm) = (scene.jobs(), scene.firm())
    text.add(
      (
        praise_card(shown, all, firm)
          + support_card(shown, all, firm)
          + scene.good_news(all)
          + parts_card(shown, all, firm)
      ).join(" ")
    )
  }

  kinds = [
    "rises from", "Also better", "Clearly fewer", "Nobody stands out", "Too few jobs", "Restock",
    "Check the van", "Pair with", "Offer training", "Go through", "Missing parts cost",
    "No clear case", "Still to restock", "Back on track",
  ]
  for kind in kinds { expect text.contains(kind) }
}

const ordinals: List<Text> = [
  "1st", "2nd", "3rd", "4th", "5th", "6th", "7th", "8th", "9th", "10th", "11th", "12th", "13th",
  "14th", "15th", "16th", "17th", "18th", "19th", "20th", "21st", "22nd", "23rd", "24th", "25th",
  "26th",
]

fn praise_card(shown: [Done], all: [Done], firm: Firm) -> List<Text> {
  praised = model.placings(shown, all, firm)
    .filter(one => model.is_praised(model.by_plumber(one.plumber, shown), all))
  best = praised.max_by(one => one.raw - one.fair) else return nobody_card("fewer", shown, firm)
  if best.raw <= best.fair {
    return [
      names(praised.map(one => one.plumber)),
      "Clearly fewer callbacks than jobs like theirs normally bring.",
    ]
  }

  name = best.plumber.short_name
  own = model.by_plumber(best.plumber, shown)
  usual = percent(model.expected(own, all) / F64(own.size))
  story: List<Text> = [
    "{name} rises from {ordinals[best.raw - 1]} place to {ordinals[best.fair - 1]}",
    "Raw figures hide who gets the hard work. {percent(best.rate)} of {name}’s jobs came back, but jobs like those normally bring {usual}.",
  ]
  rest = praised.map(one => one.plumber).filter(one => one != best.plumber)
  if rest.is_empty() { story } else { story + ["Also better than expected: {names(rest)}."] }
}

fn support_card(shown: [Done], all: [Done], firm: Firm) -> List<Text> {
  flagged = firm.plumbers.filter(one => model.is_flagged(model.by_plumber(one, shown), all))
  if flagged.is_empty() { return nobody_card("more", shown, firm) }
  extra = model.excess(shown.filter(job => flagged.has(job.visit.plumber)), all)
  lines = flagged.map(
    one => "{one.short_name}: {scenes.advice(model.cause(one, shown, all, firm), firm, is_on_card: true)}"
  )
  ["{names(flagged)} had about {extra.round().to_fixed(0)} extra callbacks"] + lines
}

fn nobody_card(direction: Str, shown: [Done], firm: Firm) -> List<Text> {
  if firm.plumbers.all(one => model.by_plumber(one, shown).size < 30) {
    return ["Too few jobs to say", "Nobody is judged on under 30 jobs."]
  }

  [
    "Nobody stands out",
    "Of those with enough jobs, nobody has {direction} callbacks than luck would explain.",
  ]
}

fn parts_card(shown: [Done], all: [Done], firm: Firm) -> List<Text> {
  wanted = firm.parts.filter(part => not model.vans_to_load(part, shown, all, firm).is_empty())
  if wanted.is_empty() {
    no_case: List<Text> = [
      "No clear case for any part",
      "A part has to be missing on 30 of these jobs, with more callbacks than luck would explain.",
    ]
    bare = firm.plumbers
      .filter(one => model.is_flagged(model.by_plumber(one, shown), all))
      .filter(one => model.cause(one, shown, all, firm) is :van(_))
    return if bare.is_empty() { no_case } else { no_case + ["Still to restock: {names(bare)}."] }
  }

  cost = model.cost(wanted.flat_map(part => model.lacking(part, shown)), all)
  lines = wanted
    .sorted_by(part => -model.cost(model.lacking(part, shown), all))
    .map(part => "{part.label}: {names(model.vans_to_load(part, shown, all, firm))}")
  ["Missing parts cost about {cost.round().to_fixed(0)} callbacks"] + lines
}
