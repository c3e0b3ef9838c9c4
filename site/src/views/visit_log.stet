// Every visit in the records, and whether it counted.
import fields
import locale
import time
import extra/data_table { DataTable, FilterOption, column }
import ../records
import ../rules/ledger { Ledger, Outcome }
import ../rules/logbook { Span }
import ../rules/visit { Site }
import ./history { AddressButton }
import ./words

pub data Line {
  at: Size,
  date: time.Date,
  site: Site,
  fixture: Text,
  job_type: Text,
  plumber: Text,
  missing: Text,
  outcome: Outcome,
  days_to_return: Int?,
}

pub Line is fields.Fields

pub fn line_for(books: Ledger, span: Span, at: Size) -> Line {
  visit = books.visits[at]
  Line {
    at,
    date: span.date_of(visit.day),
    site: visit.site,
    fixture: visit.site.fixture,
    job_type: visit.kind.job_type.label,
    plumber: visit.plumber.short_name,
    missing: visit.missing?.label else "",
    outcome: books.outcome(at),
    days_to_return: books.returns[at].map(later => books.visits[later].day - visit.day),
  }
}

const outcome_options = Outcome.all.map(one => FilterOption { value: one.name, label: one.label })

pub view VisitLog() {
  live lines =
    List.filled_by(records.books.visits.size, at => line_for(records.books, records.span, at))
  live columns = [
    column("site.address", "Address"),
    column("fixture", "Fixture"),
    column("date", "Date"),
    column("job_type", "Job type", filter: true),
    column("plumber", "Plumber", filter: true),
    column("missing", "Missing part"),
    column("outcome", "Outcome", options: outcome_options),
    column("days_to_return", "Days to return"),
  ]
  live table = data_table.table(@lines, line => "{line.at}", @columns, default_sort: "date")

  <p class="note">
    "All {words.count(@lines.size, "visit")} up to {words.date(records.today, records.span)}, whatever is chosen above. "
    "Open an address to see how its visits are linked."
  </p>
  <Outcomes lines={@lines}/>
  <DataTable table={@table} label="Visits" empty="There have been no visits yet.">
    view cell(line, field) {
      match field {
        "site.address" => <AddressButton site={line.site}/>
        "date" => "{locale.date(line.date)}"
        "outcome" => <span class="outcome-word outcome-{line.outcome.name}">
          {line.outcome.label}
        </span>
        else => "{@table.cell_text(line, field)}"
      }
    }
  </DataTable>
}

view Outcomes(lines: [Line]) {
  live counts = Outcome.all.map(outcome => (outcome, lines.count(line => line.outcome == outcome)))

  <div class="shares" aria-hidden="true">
    for (outcome, count) in @counts key outcome {
      <span class="outcome-{outcome.name}" style.flex-grow="{count}"></span>
    }
  </div>
  <ul class="totals">
    for (outcome, count) in @counts key outcome {
      <li class="outcome-word outcome-{outcome.name}">
        <b>{count.with_commas()}</b>" {outcome.label.lower_ascii()}"
        if not outcome.is_counted { ", left out" }
      </li>
    }
  </ul>
}
