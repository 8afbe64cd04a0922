import test_tabs { css, open_tab }
import ../testing/acting { add_cart, import_file, open_cart, pick }
import ../testing/reading { totals }

with test_tabs

test "each offer says what it gives, when, and with which others" {
  tab = open_tab("/")
  expect tab.texts(css(".offer .reward")) == [
    "3 for the price of 2 from Drinks",
    "Buy 1 from Drinks, get 1 from Bakery at 50% off",
    "15% off the whole shop",
    "$10.00 off the total for the whole shop",
    "25% off Kitchen",
  ]
  expect tab.texts(css(".offer .condition"))
    == ["Coupon WELCOME15", "Spend $50.00 after earlier offers", "Members only"]
  expect tab.attribute(css(".offer.color-violet .partners:first-child"), "aria-label")
    == "Stacks with Three for two and Big basket"
  expect tab.attribute(css(".offer.color-violet .partners:last-child"), "aria-label")
    == "Separate from Half-price treat"
}

test "an offer that's switched off leaves the receipt" {
  tab = open_tab("/")
  tab.click("Big basket is on")
  expect totals(tab) == ["$81.50", "−$24.00", "$57.50"]
  tab.click("Big basket is on")
  expect totals(tab) == ["$81.50", "−$34.00", "$47.50"]
}

test "moving the threshold to the top lets a cart reach it" {
  tab = open_tab("/")
  open_cart(tab, "Just over $50")
  tab.drag(css(".offer h3", text: "Big basket"), css(".offer h3", text: "Three for two"))
  expect tab.texts(css(".offer h3"))[..2] == ["Big basket", "Three for two"]

  // The $10.00 leaves the cheapest coffee at $11.30, and then that one is free.
  expect totals(tab) == ["$52.00", "−$21.30", "$30.70"]
}

test "the example's tip does what it says" {
  tab = open_tab("/")
  expect tab.is_visible(css(".tip")) and tab.count(css(".flag")) == 1
  tab.drag(css(".offer h3", text: "Half-price treat"), css(".offer h3", text: "Three for two"))
  expect not tab.is_visible(css(".tip")) and tab.count(css(".flag")) == 0
}

test "an exception whose category is renamed excludes nothing, and its card doesn't warn" {
  tab = open_tab("/")
  tab.click("Edit Welcome coupon")
  pick(tab, "Except", "All of Kitchen")
  tab.click("Save offer")
  add_cart(tab, ["Skillet"])
  tab.click("WELCOME15")
  expect totals(tab)[2] == "$32.00"

  moved = "Skillet,Kitchenware,32,21\nBowl,Kitchenware,12,5.50\nScoop,Kitchenware,6,2"
  import_file(tab, "products", "name,category,price,cost\n" + moved)
  tab.click("Carts")
  expect totals(tab)[2] == "$27.20"
  expect tab.texts(css(".offer .reward"))[2] == "15% off the whole shop, except Kitchen"
  expect tab.texts(css(".offer .warning")) == ["It covers none of your products."]
  expect tab.texts(css(".offer:has(.warning) h3")) == ["Kitchen club"]
}
