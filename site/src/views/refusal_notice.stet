// Says why a file wasn't opened, and stays while it's being mended.
import icons { Icon }
import time
import ../file/refusal { Limit, Problem, Refusal }
import ../file/sheet { Column }
import ../opening
import ./words

const most_listed = 10

pub view RefusalNotice() {
  refused = opening.refused else return

  <section class="panel refusal" role="alert">
    <header>
      <hgroup>
        <h2>"{refused.name} wasn’t opened"</h2>
        <p>{reason(refused.refusal)}</p>
      </hgroup>
      <button class="ghost icon" aria-label="Dismiss" on.click={opening.dismiss()}>
        <Icon name={icons.x}/>
      </button>
    </header>
    if refused.refusal is :problems(problems) {
      <ul>
        for at, problem in problems.first_items(most_listed) key at { <Entry problem={problem}/> }
      </ul>
    }
  </section>
}

view Entry(problem: Problem) {
  <li>
    match problem {
      :unreadable(row, column) => {
        <b>"Row {row}, {column.heading}: "</b>"write {words.wanted(column)}."
      }
      :stray_text(row) => {
        <b>"Row {row}, past the last column: "</b>
        "leave it empty. A cell that has a comma in it needs quotes."
      }
    }
  </li>
}

fn reason(refusal: Refusal) -> Text {
  match refusal {
    :not_text =>
      "It couldn’t be read as a CSV file in UTF-8. In a spreadsheet, save it as “CSV UTF-8”."
    :not_csv(row, kind) => "It isn’t CSV: in row {row}, {kind.message()}."
    :no_headings =>
      "It isn’t a CSV file of visits. Its first row has to name the columns {headings(Column.all)}."
    :wrong_headings(lacking, doubled) => {
      faults = lacking.map(column => "no {column.heading} column")
        + doubled.map(column => "more than one {column.heading} column")
      "Its first row has {words.series(faults)}."
    }
    :problems(all) => {
      rest = if all.size > most_listed { " These are the first {most_listed}." } else { "" }
      "It has {words.count(all.size, "problem")}.{rest}"
    }
    :no_visits => "It has no visits."
    :only_planned => "It has no unplanned visit, and planned ones never count."
    :too_many(limit) => "It passes the limit of {words.limit(limit)}."
    :too_long(first, last) => {
      days = words.count(time.days_between(first, last) + 1, "day")
      "It passes the limit of {words.limit(Limit.days)}. From {first} to {last} is {days}."
    }
  }
}

fn headings(columns: [Column]) -> Text { words.series(columns.map(column => "{column.heading}")) }
