// Helpers for the page tests, which read back what the page shows.
import test_tabs { BrowserTab, css, role, wait }

// The subtotal, the discount and what's left to pay.
pub fn totals(tab: BrowserTab) -> List<Text> { tab.texts(css(".totals dd")) }

pub fn open_cart(tab: BrowserTab, name: Str) { tab.click(css(".cart-summary strong", text: name)) }

pub fn pick(tab: BrowserTab, field: Str, option: Str) {
  tab.type(role(:field, field), option)
  tab.click(role(:option, option))
}

pub fn set_limit(tab: BrowserTab, offer: Str, typed: Str) {
  tab.click("Edit {offer}")
  tab.type("Limit ($)", typed)
  tab.click("Save offer")
}

// Adds a cart, with one of a product for each time that it's named.
pub fn add_cart(tab: BrowserTab, products: [Str]) {
  tab.click("Add cart")
  for name in products { tab.click("Add one {name}") }
}

// Each saving on the receipt, from the top.
pub fn savings(tab: BrowserTab) -> List<Text> { tab.texts(css(".saving .amount")) }

// Goes to the screen that imports these, which are "products" or "orders", and chooses the file.
pub fn import_file(tab: BrowserTab, things: Str, bytes: [u8]) {
  tab.click(role(:tab, if things == "products" { "Products" } else { "Past orders" }))
  tab.add_file("till.csv", "text/csv", bytes)
  tab.click("Import {things}")
  tab.type(css("main input[type=file]"), "till.csv")
  wait(1s)
}

// One of the totals under Past orders, once they've been worked out.
pub fn figure(tab: BrowserTab, label: Str) -> Text {
  tab.click(role(:tab, "Past orders"))
  wait(1s)
  at = tab.texts(css(".stats dt")).find(label) else panic("the screen has no {label}")
  tab.texts(css(".stats dd"))[at]
}

pub type ReportTable = effects | sales | left_out

// Each row as "A1 | $27.20 | $3.70", without its blank cells or an offer's dot.
pub fn rows(tab: BrowserTab, table: ReportTable) -> List<Text> {
  List.filled_by(tab.count(css(".{table.name} tbody tr")), at => {
    row = ".{table.name} tbody tr:nth-of-type({at + 1})"
    cells = tab.texts(css("{row} td:not(:has(.offer-badge)), {row} .offer-badge + span"))
    cells.filter(it => not it.is_blank()).join(" | ")
  })
}
