// Helpers for the page tests, which read back what a tab shows or has saved. None takes a step.
import test_tabs { BrowserTab, css }
import ../rules/shop { Shop }

// The subtotal, the discount and what's left to pay.
pub fn totals(tab: BrowserTab) -> List<Text> { tab.texts(css(".totals dd")) }

// Each saving on the receipt, from the top.
pub fn savings(tab: BrowserTab) -> List<Text> { tab.texts(css(".saving .amount")) }

pub fn saved_shop(tab: BrowserTab) -> Shop {
  Shop.from_json(tab.stored(:unsent, "shop") else "") else panic("a shop should be saved")
}

pub type ReportTable = effects | counted | left_out

// Each row as "A1 | $27.20 | $3.70", without its blank cells or an offer's dot.
pub fn rows(tab: BrowserTab, table: ReportTable) -> List<Text> {
  List.filled_by(tab.count(css(".{table.name} tbody tr")), at => {
    row = ".{table.name} tbody tr:nth-of-type({at + 1})"
    cells = tab.texts(css("{row} td:not(:has(.offer-badge)), {row} .offer-badge + span"))
    cells.filter(it => not it.is_blank()).join(" | ")
  })
}
