import test_tabs { css, open_tab }
import ../rules/example { example_shop }
import ../rules/offer { Offer }
import ./reading { open_cart, totals }

with test_tabs

// By hand: $14.00 for the third coffee, $1.75 for half a croissant, 15% of the $55.00 that's
// outside the treat's bundle, and then $10.00.
test "the first receipt has every saving, and they add up" {
  tab = open_tab("/")
  expect tab.texts(css(".goods span")) == [
    "2 × House blend", "$28.00", "1 × Kona roast", "$18.00", "1 × Green tea", "$9.00",
    "1 × Croissant", "$3.50", "1 × Honey", "$11.00", "1 × Bowl", "$12.00",
  ]
  expect tab.texts(css(".saving .amount")).join(" ")
    == "−$8.53 −$2.93 −$2.88 −$5.47 −$1.87 −$1.85 −$1.26 −$1.34 −$0.49 −$0.53 −$1.65 −$1.63 −$1.80 −$1.77"
  expect totals(tab) == ["$81.50", "−$34.00", "$47.50"]
  expect tab.texts(css(".margin dd")) == ["$39.60", "$7.90"]
}

test "only the line that's below cost is flagged" {
  tab = open_tab("/")
  expect tab.count(css(".flag")) == 1
  expect tab.texts(css(".receipt-line:nth-child(2) .flag span")) == ["1 below cost", "$1.69 lost"]
}

test "each cart has its own receipt" {
  tab = open_tab("/")
  expect tab.texts(css(".cart-summary small")) == ["$47.50 1 below cost", "$38.00", "$45.25"]
  open_cart(tab, "Just over $50")
  expect totals(tab) == ["$52.00", "−$14.00", "$38.00"]
  expect tab.count(css(".flag")) == 0
}

test "printing leaves the receipt, and nothing else" {
  tab = open_tab("/")
  open_cart(tab, "Just over $50")
  tab.click("Print receipt")
  tab.set_printing(true)
  expect tab.screen().lines()[1..] == [
    "Receipt Just over $50",
    "3 × House blend$42.00 1Three for two−$14.00",
    "1 × Croissant$3.50",
    "1 × Jam$6.50",
    "Subtotal",
    "$52.00",
    "Discount",
    "−$14.00",
    "To pay",
    "$38.00",
    "For your eyes only",
    "Cost of goods",
    "$23.50",
    "Profit",
    "$14.50",
  ]
}

test "the receipt shows an add-on's best pairing" {
  var shop = example_shop()
  shop.offers = [Offer { ..shop.offers[1], reward: :add_on(1, [:everything], 100) }]
  tab = open_tab("/")
  tab.store(:unsent, "shop", shop.to_file())
  for target in ["Add cart", "Add one Kona roast", "Add one Kona roast"] { tab.click(target) }
  expect totals(tab) == ["$36.00", "−$18.00", "$18.00"]
  tab.click("Add one Cookie")
  expect totals(tab) == ["$38.75", "−$18.00", "$20.75"]
}
