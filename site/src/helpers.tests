// How the page tests find things on the page, give it a file and read its tables.
import test_tabs { BrowserTab, css, open_tab }
import ./rules/visit { Plumber }

pub const slider = "Read the records up to"
pub const count_from = "Count jobs from"

// These select a plumber's dot on the plot, and their pipe in the ranking.
pub fn dot_of(plumber: Plumber) -> Text { mark_of(plumber, "marker") }
pub fn pipe_of(plumber: Plumber) -> Text { mark_of(plumber, "run") }

fn mark_of(plumber: Plumber, kind: Str) -> Text {
  ".{kind}[data-plumber='{plumber.short_name.lower_ascii()}']"
}

pub fn choose_file(tab: BrowserTab, text: [u8], name: Str = "calls.csv") {
  tab.add_file(name, "text/csv", text)
  tab.type(css("input[type=file]"), name)
}

pub fn tab_showing(text: Str) -> BrowserTab {
  tab = open_tab("/")
  choose_file(tab, text)
  tab
}

// The cells of whichever table is showing under the plot.
pub fn table_rows(tab: BrowserTab) -> List<List<Text>> {
  columns = tab.count(css(".details thead th"))
  tab.texts(css(".details tbody tr > *")).chunks(columns).map(cells => cells.list())
}

// A plumber's verdict, jobs, callbacks and expected callbacks, from the Plumbers tab.
pub fn figures_of(tab: BrowserTab, name: Str) -> Text {
  cells = table_rows(tab).first_where(row => row[0] == name) else panic("{name} has no row")
  "{cells[1]}, {cells[2]} jobs, {cells[4]} against {cells[5]}"
}

pub fn choices_in(tab: BrowserTab, group: Str) -> List<Text> {
  tab.texts(css("[aria-label='{group}'] .choice > :nth-child(2)"))
}

// The line over the plot, which says which jobs are showing.
pub fn status(tab: BrowserTab) -> Text { tab.texts(css(".plot [role=status]")).join("") }

pub fn refusal_of(tab: BrowserTab) -> List<Text> { tab.texts(css(".refusal p, .refusal li")) }

pub fn all_but_the_refusal(tab: BrowserTab) -> List<Text> {
  tab.texts(css(".masthead, .findings, .explorer, .details, .choice[aria-pressed=true]"))
}
