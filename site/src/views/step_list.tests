import test_tabs { BrowserTab, css, open_tab }
import ./reading { open_cart }

with test_tabs

fn groups_of(tab: BrowserTab, step: Int) -> List<Text> {
  tab.texts(css(".step:nth-child({step}) .group small, .step:nth-child({step}) .group b"))
}

test "each step shows what it saved, what it used and what it passed over" {
  tab = open_tab("/")
  expect tab.texts(css(".step .result")) == [
    "−$14.00 leaves $67.50",
    "−$1.75 leaves $65.75",
    "−$8.25 leaves $57.50",
    "−$10.00 leaves $47.50",
    "Didn't apply",
  ]
  expect groups_of(tab, 1)
    == ["Bundle, saving $14.00", "Kona roast", "2 × House blend", "Left over", "Green tea"]
  expect groups_of(tab, 2) == [
    "Bundle, saving $1.75",
    "Green tea",
    "Croissant",
    "Used up by Three for two",
    "2 × House blend",
    "Kona roast",
  ]
  expect groups_of(tab, 3) == [
    "Discounted",
    "2 × House blend",
    "Kona roast",
    "Honey",
    "Bowl",
    "Doesn't stack on Half-price treat",
    "Green tea",
    "Croissant",
  ]
}

test "bundles that are alike are counted together" {
  tab = open_tab("/")
  tab.click("Add cart")
  for _ in 0..7 { tab.click("Add one Green tea") }
  expect groups_of(tab, 1)
    == ["2 bundles, each saving $9.00", "3 × Green tea", "Left over", "Green tea"]
}

test "an offer that didn't apply says why" {
  tab = open_tab("/")
  open_cart(tab, "Just over $50")
  expect tab.texts(css(".step .reason")) == [
    "Too few items are open to it.",
    "It needs the coupon WELCOME15.",
    "Earlier offers pulled the cart $12.00 under its threshold.",
    "It's for members only.",
  ]

  open_cart(tab, "Club member")
  expect tab.is_visible("It never combines with Welcome coupon, which came first.")
}
