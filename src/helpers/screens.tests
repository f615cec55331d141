// Reads back what the page shows.
import test_tabs { BrowserTab, css }

// Gives each row of the screen's table, with a bar between the cells that have any text.
pub fn table_rows(tab: BrowserTab) -> List<Text> {
  List.filled_by(tab.count(css("tbody tr")), i => {
    tab.texts(css("tbody tr:nth-child({i + 1}) > *"))
      .filter(cell => not cell.is_blank())
      .join(" | ")
  })
}

// Gives how far across and down each of a line's dots is.
pub fn dots(tab: BrowserTab, line: Str) -> List<Text> {
  List.filled_by(tab.count(css("g.{line} circle")), i => {
    dot = css("g.{line} circle:nth-of-type({i + 1})")
    percents = ["cx", "cy"].map(
      name => (tab.attribute(dot, name) else "").replace("%", "").to_float() else never
    )
    percents.map(percent => percent.to_fixed(0)).join(" ")
  })
}

// Gives each result on the screen, and then the sums.
pub fn results(tab: BrowserTab) -> List<Text> {
  tab.texts(css(".result p")) + tab.texts(css(".project .stats dd"))
}

// The result of a project of October 1, 2025, for `anns_winters` beside `add_neighbors`.
pub const saved_270: List<Text> = [
  "Saved",
  "Over 3 months, you used 270 kWh less than expected, or 15%.",
  "1,760 kWh",
  "1,490 kWh",
]

// Gives the figures, or else what's said in their place.
pub fn bill_figures(tab: BrowserTab) -> Text {
  tab.texts(css(".bill dd, .bill [role=status] p")).join(" | ")
}

pub fn check_bill(tab: BrowserTab, from: Str, to: Str) -> Text {
  tab.type("From", from)
  tab.type("To", to)
  bill_figures(tab)
}
