// What each missing part cost, and how often each van was without it.
import fields
import extra/data_table { Column, Query, column }
import ../dashboard
import ../records
import ../rules/tally { Tally, Verdict }
import ../rules/vans { Shortage, repeated_shortage }
import ../rules/visit { Plumber }
import ./words

pub data Line { name: Text, shortage: Shortage, excess: F64, verdict: Verdict }
pub Line is fields.Fields

fn line_for(shortage: Shortage) -> Line {
  Line {
    name: shortage.part.label,
    shortage,
    excess: shortage.tally.excess(),
    verdict: shortage.tally.verdict(),
  }
}

fn columns(crew: [Plumber]) -> List<Column> {
  figures: List<Column> = [
    column("name", "Part"),
    column("verdict", "Advice"),
    column("shortage.tally.jobs", "Jobs without"),
    column("shortage.tally.callbacks", "Callbacks"),
    column("excess", "Extra"),
  ]

  // A van's column is named by its place in the roster.
  figures + List.filled_by(
    crew.size,
    at => column("{at}", crew[at].short_name, numeric: true, has_data: false),
  )
}

pub view VanTable() {
  // One page holds the longest list of parts.
  var query = Query { page_size: 100 }
  live table = data_table.table(
    dashboard.shortages.map(line_for),
    line => line.name,
    columns(records.firm.plumbers),
    @query,
    default_sort: "-excess",
    on.query: @query = value,
  )

  <p class="note">
    "{words.scope(dashboard.chosen, records.span)}. Extra callbacks are those beyond what the same kinds of jobs bring with nothing missing. "
    "Under each name is how often that van lacked the part. A costly part should go on any van that lacked it {repeated_shortage} times or more."
    if dashboard.shortages.any(is_loaded_widely) {
      " If none did, it goes on every van that lacked it."
    }
  </p>
  <data_table.Table
    table={@table}
    label="Van stock"
    empty="No part was missing on these jobs."
    cards={false}
    class="pin-first"
    style.max-height="38rem"
  >
    view cell(line, field) {
      if field.to_int() is some(at) {
        <TimesShort shortage={line.shortage} at={at}/>
      } else {
        match field {
          "name" => <span class="any-name">{line.name}</span>
          "verdict" => <Advice verdict={line.verdict}/>
          "excess" => <b>{words.signed(line.excess)}</b>
          else => "{@table.cell_text(line, field)}"
        }
      }
    }
  </data_table.Table>
}

fn is_loaded_widely(shortage: Shortage) -> Bool {
  not shortage.vans_to_load.is_empty()
    and shortage.times_short.all(times => times < repeated_shortage)
}

view Advice(verdict: Verdict) {
  match verdict {
    :above => <span class="verdict tone-load">"Carry it"</span>
    :as_expected | :below => <span class="verdict tone-as_expected">"No clear cost"</span>
    :too_few => <span class="verdict tone-too_few">"Too few jobs"</span>
  }
}

view TimesShort(shortage: Shortage, at: Int) {
  van = records.firm.plumbers.get(at) else return
  times = shortage.times_short.get(at) else return

  if shortage.vans_to_load.has(van) {
    <mark class="times" data-tip="Load this on {van.short_name}’s van">"{times}"</mark>
  } else {
    <span class="times" class.never={times == 0}>"{times}"</span>
  }
}
