import test_tabs { BrowserTab, css, open_tab }
import ../rules/example { example_shop }
import ../rules/offer { Offer }
import ../testing/acting { add_cart, edit_product, open_cart, set_limit }
import ../testing/reading { savings, totals }

with test_tabs

// By hand: $14.00 for the third coffee, $1.75 for half a croissant, 15% of the $55.00 that's
// outside the treat's bundle, and then $10.00.
test "the first receipt has every saving, and they add up" {
  tab = open_tab("/")
  expect tab.texts(css(".goods span")) == [
    "2 × House blend", "$28.00", "1 × Kona roast", "$18.00", "1 × Green tea", "$9.00",
    "1 × Croissant", "$3.50", "1 × Honey", "$11.00", "1 × Bowl", "$12.00",
  ]
  expect tab.texts(css(".saving .amount")).join(" ")
    == "−$8.52 −$2.92 −$2.88 −$5.48 −$1.88 −$1.85 −$1.26 −$1.35 −$0.49 −$0.52 −$1.65 −$1.63 −$1.80 −$1.77"
  expect totals(tab) == ["$81.50", "−$34.00", "$47.50"]
  expect tab.texts(css(".margin dd")) == ["$39.60", "$7.90"]
}

test "only the line that's below cost is flagged" {
  tab = open_tab("/")
  expect tab.count(css(".flag")) == 1
  expect tab.texts(css(".receipt-line:nth-child(2) .flag span")) == ["1 below cost", "$1.71 lost"]
}

test "each cart has its own receipt" {
  tab = open_tab("/")
  expect tab.texts(css(".cart-summary small")) == ["$47.50 1 below cost", "$38.00", "$45.25"]
  open_cart(tab, "Just over $50")
  expect totals(tab) == ["$52.00", "−$14.00", "$38.00"]
  expect tab.count(css(".flag")) == 0
}

test "printing leaves the receipt, and nothing else" {
  tab = open_tab("/")
  open_cart(tab, "Just over $50")
  tab.click("Print receipt")
  tab.set_printing(true)
  expect tab.screen().lines()[1..] == [
    "Receipt Just over $50",
    "3 × House blend$42.00 1Three for two−$14.00",
    "1 × Croissant$3.50",
    "1 × Jam$6.50",
    "Subtotal",
    "$52.00",
    "Discount",
    "−$14.00",
    "To pay",
    "$38.00",
    "For your eyes only",
    "Cost of goods",
    "$23.50",
    "Profit",
    "$14.50",
  ]
}

test "the receipt shows an add-on's best pairing" {
  var shop = example_shop()
  shop.offers = [Offer { ..shop.offers[1], reward: :add_on(1, [:everything], 100) }]
  tab = open_tab("/")
  tab.store(:unsent, "shop", shop.to_file())
  for target in ["Add cart", "Add one Kona roast", "Add one Kona roast"] { tab.click(target) }
  expect totals(tab) == ["$36.00", "−$18.00", "$18.00"]
  tab.click("Add one Cookie")
  expect totals(tab) == ["$38.75", "−$18.00", "$20.75"]
}

fn add_cart_with_coupon(tab: BrowserTab, products: [Str]) {
  add_cart(tab, products)
  tab.click("WELCOME15")
}

test "a spare cent goes to the largest fraction, and on a tie to the earlier line" {
  tab = open_tab("/")
  tab.click("Edit Welcome coupon")
  tab.type("Percentage", "50")
  tab.click("Save offer")
  edit_product(tab, "Croissant", "Your cost ($)", "1.75")
  tab.click("Carts")

  add_cart_with_coupon(tab, ["Croissant", "Chocolate"])
  expect savings(tab) == ["−$1.75", "−$2.63"] and totals(tab)[2] == "$4.37"
  expect tab.count(css(".flag")) == 0

  add_cart_with_coupon(tab, ["Chocolate", "Cookie"])
  expect savings(tab) == ["−$1.38", "−$2.62"]
}

test "a limit's spare cent goes to the largest fraction too" {
  tab = open_tab("/")
  set_limit(tab, "Welcome coupon", "5.00")
  edit_product(tab, "Bowl", "Your cost ($)", "10.64")
  tab.click("Carts")
  add_cart_with_coupon(tab, ["Skillet", "Bowl"])
  expect savings(tab) == ["−$3.64", "−$1.36"] and tab.count(css(".flag")) == 0
}

// A Cookie's share is 41.25 cents and a Chocolate's is 78.75, so the Chocolates would win all four
// spare cents if those went item by item.
test "a product whose share is exact keeps it, whatever its items' fractions" {
  tab = open_tab("/")
  add_cart_with_coupon(tab, ["Cookie", "Chocolate"])
  for name in ["Cookie", "Chocolate"] {
    for _ in 0..3 { tab.click("Add one {name}") }
  }

  expect savings(tab) == ["−$1.65", "−$3.15"]
}
