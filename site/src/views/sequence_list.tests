import test_tabs { css, open_tab, role, wait }
import ../testing/acting { open_cart, set_limit }
import ../testing/reading { totals }

with test_tabs

// The cart has three coffees at $14.00, a croissant at $3.50 and jam at $6.50.
// - The treat first takes $1.75 and one coffee, and leaves $50.25, which earns the $10.00.
// - The multibuy first takes $14.00, and neither of the others can follow.
// - The $10.00 first is followed by half of a $2.83 croissant, or by a free $11.30 coffee.
test "every total that an order can lead to is listed, and can be chosen" {
  tab = open_tab("/")
  tab.click(role(:tab, "Combinations"))
  open_cart(tab, "Just over $50")
  expect tab.texts(css(".verdict"))
    == ["The total moves by $9.88 across all 6 orders of the 3 offers that could apply."]
  expect tab.texts(css(".ending b")) == ["$40.58", "$40.25", "$38.00", "$30.70"]
  expect tab.texts(css(".ending .offer-badge")) == ["4", "2", "2", "4", "1", "4", "1"]
  expect tab.texts(css(".current b")) == ["$38.00"]
  expect tab.attribute(css(".ending:last-child .track span"), "style") == "width: 75%;"

  tab.click(css(".ending:last-child button"))
  expect tab.texts(css(".current b")) == ["$30.70"]
  tab.click(role(:tab, "Carts"))
  expect totals(tab)[2] == "$30.70"
}

// The multibuy now takes $1.00, before or after the $10.00. The treat's two totals are as above.
test "the other orders are tried with the offers' limits" {
  tab = open_tab("/")
  set_limit(tab, "Three for two", "1.00")
  tab.click(role(:tab, "Combinations"))
  open_cart(tab, "Just over $50")
  expect tab.texts(css(".ending b")) == ["$41.00", "$40.58", "$40.25"]
  expect tab.texts(css(".current b")) == ["$41.00"]
}

test "it says so when it couldn't try every order, or had none to try" {
  tab = open_tab("/")
  for name in ["A", "B", "C", "D"] {
    tab.click("Add offer")
    tab.type("Name", name)
    tab.click("Save offer")
  }

  tab.click("Add cart")
  tab.click(role(:tab, "Combinations"))
  expect tab.is_visible("No. Fewer than two offers could apply to this cart.")
  open_cart(tab, "Coupon stacker")
  wait(1s)
  expect tab.has_text(css(".verdict"), "the 50 orders within one move of yours")
}
