import test_tabs { css, open_tab, wait }
import ../testing/acting { add_cart, edit_product, open_cart }

with test_tabs

test "each item has its own price, and says which offer used it up" {
  tab = open_tab("/")
  expect tab.texts(css(".item-row .price b"))
    == ["$6.84", "$8.79", "$6.39", "$2.49", "$7.72", "$8.43"]
  expect tab.texts(css(".item-row .name b"))[0] == "2 × House blend"
  expect tab.count(css("[aria-label='Used up by Three for two']")) == 2
  expect tab.count(css("[aria-label='Used up by Half-price treat']")) == 2
  expect tab.texts(css(".below-cost .name b")) == ["Kona roast"]
  expect tab.texts(css(".below-cost small")) == ["$1.71 under"]
}

// Of $18.00, the shopper pays $8.79, and the offers take $5.48, $1.88 and $1.85. It cost $10.50.
test "a bar is drawn to scale, with the first offer's bite at its end" {
  tab = open_tab("/")
  styles = [1, 2, 3, 4, 5].map(
    n => tab.attribute(css(".below-cost .bar > :nth-child({n})"), "style") else ""
  )
  expect styles
    == ["width: 48.8%;", "width: 10.3%;", "width: 10.4%;", "width: 30.4%;", "left: 58.3%;"]
  expect tab.texts(css(".below-cost .bite")) == ["4", "3", "1"]
}

test "items that fared alike share a row" {
  tab = open_tab("/")
  open_cart(tab, "Club member")
  tab.click("Big basket is on")
  expect tab.texts(css(".item-row b"))
    == ["Green tea", "$7.65", "Skillet", "$27.20", "2 × Bowl", "$10.20"]
}

// 15% of two Cookies is 82.5 cents, which rounds to 83.
test "a product's odd cent goes to the first of its items" {
  tab = open_tab("/")
  add_cart(tab, ["Cookie", "Cookie"])
  tab.click("WELCOME15")
  expect tab.texts(css(".item-row b")) == ["Cookie", "$2.33", "Cookie", "$2.34"]
}

test "a product that costs more than its price keeps its cost mark on the bar" {
  tab = open_tab("/")
  edit_product(tab, "Jam", "Your cost ($)", "13")
  for target in ["Carts", "Add cart", "Add one Jam"] { tab.click(target) }
  expect tab.attribute(css(".below-cost .paid"), "style") == "width: 50%;"
  expect tab.attribute(css(".below-cost .cost"), "style") == "left: 100%;"
}

// The receipt only has these for both House blends together.
test "the keyboard can find out what each offer takes from an item" {
  tab = open_tab("/")
  tab.press_in("Add one Scoop", "tab")
  wait(1s)
  expect tab.texts(css("[role=tooltip]")) == [
    "Three for two takes $4.26. Welcome coupon takes $1.46. Big basket takes $1.44. Your cost is $6.50.",
  ]
}
