// Every plumber's figures, in a table that can be sorted.
import fields
import extra/data_table { Query, column }
import ../dashboard
import ../records
import ../rules/tally { Tally, Verdict }
import ../rules/team { Score }
import ../rules/visit { Plumber }
import ./words

// The rate and the excess are here so that the table can sort by them.
pub data Line {
  plumber: Plumber,
  name: Text,
  tally: Tally,
  rate: F64,
  excess: F64,
  verdict: Verdict,
}

pub Line is fields.Fields

fn line_for(score: Score) -> Line {
  Score { plumber, tally, verdict } = score
  Line {
    plumber,
    name: plumber.full_name,
    tally,
    rate: tally.rate(),
    excess: tally.excess(),
    verdict,
  }
}

pub view TeamTable() {
  // One page holds the largest crew.
  var query = Query { page_size: 100 }
  live columns = [
    column("name", "Plumber"),
    column("verdict", "Verdict"),
    column("tally.jobs", "Jobs"),
    column("rate", "Raw rate"),
    column("tally.callbacks", "Callbacks"),
    column("tally.expected_millionths", "Expected"),
    column("excess", "Difference"),
  ]
  live table = data_table.table(
    dashboard.scores.map(line_for),
    line => line.name,
    @columns,
    @query,
    default_sort: "-excess",
    on.query: @query = value,
  )

  <p class="note">
    "{words.scope(dashboard.chosen, records.span)}. A callback goes to whoever did the job, and not to whoever went back."
  </p>
  <data_table.Table table={@table} label="Plumbers" cards={false} class="pin-first">
    view cell(line, field) {
      match field {
        "name" => <button class="link" on.click={dashboard.open_profile(line.plumber)}>
          {line.name}
        </button>
        "verdict" => <VerdictBadge verdict={line.verdict}/>
        "tally.jobs" => "{line.tally.jobs.with_commas()}"
        "rate" => "{words.rate(line.tally.callbacks, line.tally.jobs)}"
        "tally.expected_millionths" => "{words.expected(line.tally)}"
        "excess" => <b class="toned tone-{line.verdict.name}">{words.signed(line.excess)}</b>
        else => "{@table.cell_text(line, field)}"
      }
    }
  </data_table.Table>
}

pub view VerdictBadge(verdict: Verdict) {
  <span class="verdict tone-{verdict.name}">{words.verdict(verdict)}</span>
}
