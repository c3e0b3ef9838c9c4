// Why a file can't be opened.
import csv
import time
import ./sheet { Column }

pub table Limit | most: Size | noun: Str {
  rows          | 50_000     | "rows"
  plumbers      | 30         | "plumbers"
  job_types     | 20         | "job types"
  parts         | 60         | "parts"
  days          | 1_830      | "days"
}

// Rows are numbered as a spreadsheet numbers them.
pub type Problem = unreadable(row: Size, column: Column) | stray_text(row: Size)

pub type Refusal =
  | not_text
  | not_csv(row: Size, kind: csv.ErrorKind)
  | no_headings
  | wrong_headings(lacking: List<Column>, doubled: List<Column>)
  | problems(List<Problem>)
  | no_visits
  | only_planned
  | too_many(Limit)
  | too_long(first: time.Date, last: time.Date)
