// Writes visits as a file that a spreadsheet can open safely, and the page can open again.
import csv
import ../rules/ledger { Ledger }
import ../rules/logbook { Span }
import ../rules/visit { Visit }
import ./sheet { Column }

pub fn text_of(books: Ledger, span: Span) -> Text {
  var writer = csv.Writer.for_people(',', Column.all.map(format_of))
  writer.write_row(Column.all.map(column => "{column.heading}") + ["Outcome"])
  for at, visit in books.visits {
    for column in Column.all { writer.write_cell(cell_of(visit, column, span)) }
    writer.write_cell(books.outcome(at).label)
    writer.end_row()
  }

  // Without this mark, Excel misreads whatever isn't ASCII, such as the dash in 1940–1969.
  "\u{feff}{writer.take_text()}"
}

table format_of(column: Column) -> csv.ColumnFormat {
  :date or :age or :planned => :general
  else                      => :words
}

fn cell_of(visit: Visit, column: Column, span: Span) -> Text {
  match column {
    :date => "{span.date_of(visit.day)}"
    :address => visit.site.address
    :fixture => visit.site.fixture
    :job_type => visit.kind.job_type.label
    :plumber => visit.plumber.full_name
    :age => if visit.kind.age == :unknown { "" } else { visit.kind.age.label }
    :missing => visit.missing?.label else ""
    :planned => if visit.is_planned { "yes" } else { "no" }
  }
}
