import test_tabs { css, open_tab }
import ../testing/acting { open_cart }
import ../testing/reading { totals }

with test_tabs

test "each offer says what it gives, when, and with which others" {
  tab = open_tab("/")
  expect tab.texts(css(".offer .reward")) == [
    "3 for the price of 2 from Drinks",
    "Buy 1 from Drinks, get 1 from Bakery at 50% off",
    "15% off the whole shop",
    "$10.00 off the total for the whole shop",
    "25% off Kitchen",
  ]
  expect tab.texts(css(".offer .condition"))
    == ["Coupon WELCOME15", "Spend $50.00 after earlier offers", "Members only"]
  expect tab.attribute(css(".offer.color-violet .partners:first-child"), "aria-label")
    == "Stacks with Three for two and Big basket"
  expect tab.attribute(css(".offer.color-violet .partners:last-child"), "aria-label")
    == "Separate from Half-price treat"
}

test "an offer that's switched off leaves the receipt" {
  tab = open_tab("/")
  tab.click("Big basket is on")
  expect totals(tab) == ["$81.50", "−$24.00", "$57.50"]
  tab.click("Big basket is on")
  expect totals(tab) == ["$81.50", "−$34.00", "$47.50"]
}

test "moving the threshold to the top lets a cart reach it" {
  tab = open_tab("/")
  open_cart(tab, "Just over $50")
  tab.drag(css(".offer h3", text: "Big basket"), css(".offer h3", text: "Three for two"))
  expect tab.texts(css(".offer h3"))[..2] == ["Big basket", "Three for two"]

  // The $10.00 leaves the cheapest coffee at $11.30, and then that one is free.
  expect totals(tab) == ["$52.00", "−$21.30", "$30.70"]
}

test "the example's tip does what it says" {
  tab = open_tab("/")
  expect tab.is_visible(css(".tip")) and tab.count(css(".flag")) == 1
  tab.drag(css(".offer h3", text: "Half-price treat"), css(".offer h3", text: "Three for two"))
  expect not tab.is_visible(css(".tip")) and tab.count(css(".flag")) == 0
}
