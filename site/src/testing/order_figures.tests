// Helpers for the page tests, which go to Past orders and check its figures.
import test_tabs { BrowserTab, css, open_tab, role, wait }
import ../rules/order_import { four_orders }
import ./acting { import_file }
import ./reading { rows }

// One of the totals under Past orders, once they've been worked out.
pub fn figure(tab: BrowserTab, label: Str) -> Text {
  tab.click(role(:tab, "Past orders"))
  wait(1s)
  at = tab.texts(css(".stats dt")).find(label) else panic("the screen has no {label}")
  tab.texts(css(".stats dd"))[at]
}

pub fn with_four_orders() -> BrowserTab {
  tab = open_tab("/")
  import_file(tab, "orders", four_orders)
  tab
}

pub fn expect_the_four_orders(tab: BrowserTab) {
  expect figure(tab, "Takings") == "$111.20"
  expect tab.texts(css(".stats div")).map(it => it.words().list().join(" ")) == [
    "Orders counted 4",
    "Subtotal $167.50",
    "Discount $56.30",
    "Takings $111.20",
    "Cost of goods $90.60",
    "Profit $20.60",
    "Profit with no offers $76.90",
    "Have an item below cost 1 order",
    "Lose money overall 1 order",
  ]
  expect rows(tab, :effects) == [
    "Three for two | 2 | $28.00 | +$14.15",
    "Half-price treat | 0 | $0.00 | $0.00",
    "Welcome coupon | 1 | $4.80 | +$4.80",
    "Big basket | 1 | $10.00 | +$7.50",
    "Kitchen club | 1 | $13.50 | +$13.50",
  ]
  expect rows(tab, :counted) == [
    "A3 | $40.50 | −$1.50 | Item below cost",
    "A1 | $27.20 | $3.70",
    "A4 | $5.50 | $3.90",
    "A2 | $38.00 | $14.50",
  ]
}
