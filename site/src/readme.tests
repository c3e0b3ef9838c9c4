// README.md's example file is opened just as it's printed there.
import test_tabs { css }
import ./helpers { status, tab_showing, table_rows }

const readme: Str = embed "../../README.md"

test "the example in README.md shows what README.md says" with test_tabs {
  from_example = readme.cut_text("```csv\n").1 else panic("README.md has no example")
  (example, _) = from_example.cut_text("```")
  tab = tab_showing(example)
  rows = table_rows(tab).map(cells => "| {cells.join(" | ")} |")
  shown = tab.texts(css(".sample span")) + [status(tab), rows.join("\n")]
  expect shown == [
    "Read 5 rows: 5 visits, 0 repeated, 0 booked ahead.",
    "All work · 3 jobs",
    """
      | Sam Lee | Too few jobs | 1 | 100.0% | 1 | 0.3 | +0.7 |
      | Ana Diaz | Too few jobs | 2 | 0.0% | 0 | 0.7 | −0.7 |
      """,
  ]
  for text in shown { expect from_example.contains(text) }
}
