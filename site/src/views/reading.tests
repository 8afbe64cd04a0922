// Helpers for the page tests, which read back what the page shows.
import test_tabs { BrowserTab, css, role }

// The subtotal, the discount and what's left to pay.
pub fn totals(tab: BrowserTab) -> List<Text> { tab.texts(css(".totals dd")) }

pub fn open_cart(tab: BrowserTab, name: Str) { tab.click(css(".cart-summary strong", text: name)) }

pub fn pick(tab: BrowserTab, field: Str, option: Str) {
  tab.type(role(:field, field), option)
  tab.click(role(:option, option))
}
