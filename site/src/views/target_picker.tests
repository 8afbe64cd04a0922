// What an offer's form does with its picks when another tab changes the shop under it.
import test_tabs { BrowserTab, css, open_tab, role, wait }
import ./reading { pick }

with test_tabs

fn add_product(tab: BrowserTab, name: Str) {
  tab.click("Add product")
  tab.type(role(:field, "Category"), "Garden")
  tab.type("Name", name)
  for field in ["Shelf price ($)", "Your cost ($)"] { tab.type(field, "20") }
  tab.click("Save product")
}

fn begin_offer() -> BrowserTab {
  tab = open_tab("/")
  tab.click("Add offer")
  tab.type("Name", "Coffee week")
  tab
}

test "a product that went when another tab started afresh is saved as a deleted one" {
  (first, second) = (begin_offer(), open_tab("/"))
  pick(first, "Applies to", each("House blend", "Kona roast"))
  for target in ["Shop", "Start an empty shop", "Replace"] { second.click(target) }
  for name in ["Rake", "Spade"] { add_product(second, name) }
  wait(1s)
  first.click("Save offer")
  expect first.texts(css(".offer .reward")) == ["10% off a deleted product"]
  expect first.is_visible("It covers none of your products.")
}
