import json
import test_tabs { TabStorageArea, css, open_tab, role, wait }
import ./rules/example { example_shop }
import ./testing/acting { add_product, replace_shop }
import ./testing/reading { totals }

with test_tabs

test "changes outlast a reload" {
  tab = open_tab("/")
  tab.click("Big basket is on")
  tab.click("Remove one Bowl")
  tab.reload()
  expect totals(tab) == ["$69.50", "−$22.20", "$47.30"]
}

// A test can't kill its browser. Of the storage areas, only :unsent outlasts that.
test "a change is saved where it outlasts a crash" {
  tab = open_tab("/")
  tab.click("Add cart")
  expect (tab.stored(:unsent, "shop") else "").contains("New cart")
}

test "a shop that an earlier version saved is carried on" {
  var shop = example_shop()
  shop.offers[3].is_on = false
  tab = open_tab("/")
  tab.store(:local, "shop", json.encode(shop))
  tab.reload()
  expect totals(tab)[2] == "$57.50"
  tab.click("Remove one Bowl")
  tab.reload()
  expect totals(tab)[2] == "$47.30"
}

test "with no room to save, the page says so and goes on working" {
  tab = open_tab("/")
  tab.set_storage_full(true)
  tab.click("Big basket is on")
  tab.click("Remove one Bowl")
  expect tab.has_text(role(:alert), "couldn't be saved") and totals(tab)[2] == "$47.30"
}

test "the browser asks before it leaves a form that has changes, and only then" {
  opener = each("Add offer", "Edit Big basket", "Add product", "Edit Jam")
  tab = open_tab("/")
  for target in ["Products", opener] { tab.click(target) }
  tab.reload()
  expect tab.browser_messages().is_empty()

  for target in ["Products", opener] { tab.click(target) }
  tab.type("Name", "Half done")
  tab.reload()
  expect tab.browser_messages() == ["Leave site?"]
}

test "the browser asks before it leaves a change that couldn't be saved" {
  tab = open_tab("/")
  tab.set_storage_full(true)
  tab.click("Big basket is on")
  tab.reload()
  expect tab.browser_messages() == ["Leave site?"]

  // The first save that works has the earlier change too.
  tab.click("Big basket is on")
  tab.set_storage_full(false)
  tab.click("Remove one Bowl")
  tab.reload()
  expect totals(tab)[2] == "$47.30" and tab.browser_messages().size == 1
}

test "Undo and Redo go one change at a time, by button or by key" {
  tab = open_tab("/")
  tab.click("Big basket is on")
  tab.click("Remove one Bowl")
  tab.click("Undo")
  expect totals(tab)[2] == "$57.50"
  tab.press("control+z")
  expect totals(tab)[2] == "$47.50" and tab.is_disabled("Undo")
  tab.press("control+shift+z")
  tab.click("Redo")
  expect totals(tab)[2] == "$47.30" and tab.is_disabled("Redo")
}

test "saving an offer as it was isn't a step to undo" {
  tab = open_tab("/")
  tab.click("Edit Welcome coupon")
  tab.click("Save offer")
  expect tab.is_disabled("Undo")
}

test "two tabs keep each other's changes, even with a form open" {
  (first, second) = (open_tab("/"), open_tab("/"))
  first.click("Big basket is on")
  first.click("Edit Welcome coupon")
  first.type("Name", "Hello")
  wait(1s)
  second.click("Remove one Bowl")
  wait(1s)
  first.click("Save offer")
  wait(1s)
  expect totals(first)[2] == "$47.30" and second.texts(css(".offer h3"))[2] == "Hello"

  first.click("Undo")
  expect totals(first)[2] == "$47.30" and first.is_disabled("Undo")
}

test "saving an offer's form keeps a pair that another tab has changed" {
  (first, second) = (open_tab("/"), open_tab("/"))
  first.click("Edit Welcome coupon")
  first.type("Name", "Hello")
  for target in ["Edit Big basket", "Welcome coupon: Never", "Save offer"] { second.click(target) }
  wait(1s)
  first.click("Save offer")
  expect totals(first)[2] == "$57.50" and first.texts(css(".offer h3"))[2] == "Hello"
}

test "if two tabs edit the same offer, both versions are kept" {
  (first, second) = (open_tab("/"), open_tab("/"))
  for tab in [first, second] { tab.click("Edit Welcome coupon") }
  expect first.is_visible("Delete offer") and first.count(css(".alert")) == 0
  second.type("Percentage", "20")
  second.click("Save offer")
  wait(1s)
  expect not first.is_visible("Delete offer") and first.has_text(css(".alert"), "as a new one")
  first.type("Name", "Hello")
  first.press("enter")
  rewards = first.texts(css(".offer .reward"))
  expect rewards[2] == "20% off the whole shop" and rewards[5] == "15% off the whole shop"
}

test "if two tabs edit the same product, both versions are kept" {
  (first, second) = (open_tab("/"), open_tab("/"))
  for tab in [first, second] {
    for target in ["Products", "Edit Jam"] { tab.click(target) }
  }

  second.type("Shelf price ($)", "8.88")
  second.click("Save product")
  wait(1s)
  expect not first.is_visible("Delete product") and first.has_text(css(".alert"), "as a new one")
  first.type("Name", "Jelly")
  first.press("enter")
  prices = first.texts(css("tbody td:nth-child(3)"))
  expect prices[7] == "$8.88" and prices[12] == "$6.50"
}

test "a damaged save is reported" {
  tab = open_tab("/")
  tab.store(each(TabStorageArea.unsent, :local), "shop", "[1, 2")
  tab.reload()
  expect tab.has_text(css(".alert"), "couldn't be read") and totals(tab)[2] == "$47.50"
}

test "every screen fits a phone, where the offers start folded" {
  tab = open_tab("/")
  tab.resize(360, 740)
  expect not tab.is_visible("Edit Big basket")
  tab.click("Show all 5")
  expect tab.is_visible("Edit Big basket") and not tab.overflows_horizontally(css(".screens"))
  for screen in Screen.all {
    tab.click(role(:tab, screen.label))
    wait(1s)
    expect not tab.overflows_horizontally(css("html"))
  }
}

test "on every screen, the body and its background reach the bottom of the window" {
  height = each(900, 2000)
  tab = open_tab("/")
  tab.resize(1440, height)
  for screen in Screen.all {
    tab.click(role(:tab, screen.label))
    wait(1s)
    body = tab.bounding_box(css("body"))
    expect body.y == 0.0 and body.height >= F64(height)
  }
}

test "the keyboard reaches each tooltip, unless the page has its words elsewhere" {
  reached = "button, :has(input), [tabindex='0'], [data-tip][tabindex='0'] *"

  // These repeat the list of offers, Offer by offer, and the table of products.
  repeated = ".partners, .offer-badges, .bundled, .tile strong"
  tab = open_tab("/")
  for screen in Screen.all {
    tab.click(role(:tab, screen.label))
    wait(1s)
    expect tab.count(css("[data-tip]:not({reached}, {repeated})")) == 0
  }
}

test "a form that's saved after another tab has emptied the shop leaves a shop that can be read" {
  (screen, opener, saver) =
    each(("Carts", "Edit Big basket", "Save offer"), ("Products", "Edit Jam", "Save product"))
  (first, second) = (open_tab("/"), open_tab("/"))
  first.click(role(:tab, screen))
  first.click(opener)
  replace_shop(second, "Start an empty shop")
  wait(1s)
  first.click(saver)
  first.reload()
  first.click(role(:tab, screen))
  expect first.count(css(".alert")) == 0 and first.is_visible(opener)
}

test "an offer for a product that another tab took away doesn't cover the next one that's added" {
  (first, second) = (open_tab("/"), open_tab("/"))
  first.click("Add offer")
  first.type("Name", "Coffee week")
  first.type(role(:field, "Applies to"), "Kona roast")
  first.click(role(:option, "Kona roast"))
  replace_shop(second, "Start an empty shop")
  wait(1s)
  first.click("Save offer")
  wait(1s)

  add_product(second, "Rake", "Garden", "20", "20")
  expect second.texts(css(".offer .reward")) == ["10% off a deleted product"]
}

// 297 drinks make 99 bundles. The coupon takes 15% of the other 1,089 prices, and then $10.00 goes.
test "a full cart of the dearest goods is exact to the cent" {
  var shop = example_shop()
  for edit product in shop.products {
    product.price = 99_999.99
    shop.carts[0].set_quantity(product.id, 99)
  }

  tab = open_tab("/")
  tab.store(:local, "shop", json.encode(shop))
  tab.reload()
  expect totals(tab) == ["$118,799,988.12", "−$26,235,007.38", "$92,564,980.74"]
  tab.click(role(:tab, "Combinations"))
  expect tab.is_visible("Trying the other orders…")
  wait(1s)
  expect tab.has_text(css(".verdict"), "across all 24 orders")
}

test "nothing that someone clicks or types makes the page panic" {
  set_time_limit(5m)
  tab = open_tab("/")
  tab.click(role(:tab, Screen.all[each(0..Screen.all.size)].label))
  tab.run_random_steps(80)
}
