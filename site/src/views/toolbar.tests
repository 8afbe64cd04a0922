import test_tabs { BrowserTab, css, open_tab }
import ./reading { totals }

with test_tabs

fn from_menu(tab: BrowserTab, item: Str) {
  tab.click("Shop")
  tab.click(item)
}

fn open_file(tab: BrowserTab, text: Str) {
  tab.add_file("shop.json", "application/json", text.bytes)
  tab.type(css("input[type=file]"), "shop.json")
}

test "starting afresh asks first, and can be undone" {
  tab = open_tab("/")
  from_menu(tab, "Start an empty shop")
  tab.click("Cancel")
  expect tab.count(css(".offer")) == 5

  from_menu(tab, "Start an empty shop")
  tab.click("Replace")
  expect tab.is_visible("Add what you sell, with its price and its cost.")
  tab.click("Combinations")
  expect tab.is_visible("It takes two offers to combine.")
  tab.click("Stress test")
  expect tab.is_visible("Add something to sell first, under Products.")
  tab.click("Undo")
  expect tab.count(css(".offer")) == 5
}

test "a downloaded shop opens as it was" {
  tab = open_tab("/")
  tab.click("Big basket is on")
  from_menu(tab, "Download as a file")
  from_menu(tab, "Go back to the example")
  tab.click("Replace")
  expect totals(tab)[2] == "$47.50"

  open_file(tab, tab.downloads()[0].text())
  tab.click("Replace")
  expect totals(tab)[2] == "$57.50"
}

test "some other file is refused, and changes nothing" {
  tab = open_tab("/")
  open_file(tab, each("", "\{}", "name,price"))
  expect tab.is_visible("That file isn't a shop that this page can read.")
  expect totals(tab)[2] == "$47.50"
}
