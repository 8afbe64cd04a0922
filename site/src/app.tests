import json
import test_tabs { css, open_tab, role, wait }
import ./rules/example { example_shop }
import ./testing/acting { add_cart, pick }
import ./testing/reading { savings, totals }

with test_tabs

test "README.md's example gives the figures that it says" {
  tab = open_tab("/")
  add_cart(tab, ["Kona roast", "Kona roast", "Kona roast"])
  expect totals(tab) == ["$54.00", "−$18.00", "$36.00"] and tab.count(css(".flag")) == 0

  tab.click("Add offer")
  tab.type("Name", "Coffee week")
  tab.type("Percentage", "20")
  pick(tab, "Applies to", "All of Drinks")
  tab.click("Save offer")
  expect savings(tab) == ["−$18.00", "−$7.20"] and totals(tab)[2] == "$28.80"
  expect tab.texts(css(".item-row b")) == ["3 × Kona roast", "$9.60"]
  expect tab.texts(css(".flag span")) == ["3 below cost", "$2.70 lost"]

  for target in ["Edit Coffee week", "Three for two: Separate", "Save offer"] { tab.click(target) }
  expect totals(tab)[2] == "$36.00" and tab.count(css(".flag")) == 0
}

test "every screen fits a phone, where the offers start folded" {
  tab = open_tab("/")
  tab.resize(360, 740)
  expect not tab.is_visible("Edit Big basket")
  tab.click("Show all 5")
  expect tab.is_visible("Edit Big basket") and not tab.overflows_horizontally(css(".screens"))
  for screen in Screen.all {
    tab.click(role(:tab, screen.label))
    wait(1s)
    expect not tab.overflows_horizontally(css("html"))
  }
}

test "on every screen, the body and its background reach the bottom of the window" {
  height = each(900, 2000)
  tab = open_tab("/")
  tab.resize(1440, height)
  for screen in Screen.all {
    tab.click(role(:tab, screen.label))
    wait(1s)
    body = tab.bounding_box(css("body"))
    expect body.y == 0.0 and body.height >= F64(height)
  }
}

test "the keyboard reaches each tooltip, unless the page has its words elsewhere" {
  reached = "button, :has(input), [tabindex='0'], [data-tip][tabindex='0'] *"

  // These repeat the list of offers, Offer by offer, and the table of products.
  repeated = ".partners, .offer-badges, .bundled, .tile strong"
  tab = open_tab("/")
  for screen in Screen.all {
    tab.click(role(:tab, screen.label))
    wait(1s)
    expect tab.count(css("[data-tip]:not({reached}, {repeated})")) == 0
  }
}

// 297 drinks make 99 bundles. The coupon takes 15% of the other 1,089 prices, and then $10.00 goes.
test "a full cart of the dearest goods is exact to the cent" {
  var shop = example_shop()
  for edit product in shop.products {
    product.price = 99_999.99
    shop.carts[0].set_quantity(product.id, 99)
  }

  tab = open_tab("/")
  tab.store(:local, "shop", json.encode(shop))
  tab.reload()
  expect totals(tab) == ["$118,799,988.12", "−$26,235,007.38", "$92,564,980.74"]
  tab.click(role(:tab, "Combinations"))
  expect tab.is_visible("Trying the other orders…")
  wait(1s)
  expect tab.has_text(css(".verdict"), "across all 24 orders")
}

test "nothing that someone clicks or types makes the page panic" {
  set_time_limit(5m)
  tab = open_tab("/")
  tab.click(role(:tab, Screen.all[each(0..Screen.all.size)].label))
  tab.run_random_steps(80)
}
