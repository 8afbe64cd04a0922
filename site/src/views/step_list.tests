import test_tabs { BrowserTab, css, open_tab }
import ../testing/acting { add_cart, open_cart, set_limit }
import ../testing/reading { savings, totals }

with test_tabs

fn groups_of(tab: BrowserTab, step: Int) -> List<Text> {
  tab.texts(css(".step:nth-child({step}) .group small, .step:nth-child({step}) .group b"))
}

test "each step shows what it saved, what it used and what it passed over" {
  tab = open_tab("/")
  expect tab.texts(css(".step .result")) == [
    "−$14.00 leaves $67.50",
    "−$1.75 leaves $65.75",
    "−$8.25 leaves $57.50",
    "−$10.00 leaves $47.50",
    "Didn't apply",
  ]
  expect groups_of(tab, 1)
    == ["Bundle, saving $14.00", "Kona roast", "2 × House blend", "Left over", "Green tea"]
  expect groups_of(tab, 2) == [
    "Bundle, saving $1.75",
    "Green tea",
    "Croissant",
    "Used up by Three for two",
    "2 × House blend",
    "Kona roast",
  ]
  expect groups_of(tab, 3) == [
    "Discounted",
    "2 × House blend",
    "Kona roast",
    "Honey",
    "Bowl",
    "Doesn't stack on Half-price treat",
    "Green tea",
    "Croissant",
  ]
}

test "bundles that are alike are counted together" {
  tab = open_tab("/")
  tab.click("Add cart")
  for _ in 0..7 { tab.click("Add one Green tea") }
  expect groups_of(tab, 1)
    == ["2 bundles, each saving $9.00", "3 × Green tea", "Left over", "Green tea"]
}

test "an offer that didn't apply says why" {
  tab = open_tab("/")
  open_cart(tab, "Just over $50")
  expect tab.texts(css(".step .reason")) == [
    "Too few items are open to it.",
    "It needs the coupon WELCOME15.",
    "Earlier offers pulled the cart $12.00 under its threshold.",
    "It's for members only.",
  ]

  open_cart(tab, "Club member")
  expect tab.is_visible("It never combines with Welcome coupon, which came first.")
}

fn reasons_of(tab: BrowserTab, step: Int) -> List<Text> {
  tab.texts(css(".step:nth-child({step}) .reason"))
}

fn mentions_a_limit(tab: BrowserTab) -> Bool {
  tab.has_text(css("[aria-label='Offer by offer']"), "limit")
}

test "a limit is mentioned only when it held its offer back" {
  tab = open_tab("/")
  set_limit(tab, "Welcome coupon", "5.50")
  expect tab.texts(css(".offer.color-violet .limit")) == ["Up to $5.50 off"]
  add_cart(tab, ["Skillet", "Bowl"])
  expect not mentions_a_limit(tab)

  tab.click("WELCOME15")
  expect savings(tab) == ["−$4.00", "−$1.50"] and totals(tab)[2] == "$38.50"
  expect tab.texts(css(".step .result"))[2] == "−$5.50 leaves $38.50" and mentions_a_limit(tab)
  expect reasons_of(tab, 3) == ["Its limit held it back. It would have given $6.60."]

  tab.click("Remove one Bowl")
  expect savings(tab) == ["−$4.80"] and not mentions_a_limit(tab)

  tab.click("Add one Bowl")
  set_limit(tab, "Welcome coupon", "6.60")
  expect totals(tab)[2] == "$37.40" and not mentions_a_limit(tab)
}

test "a limit can leave a cart over a later offer's threshold" {
  tab = open_tab("/")
  add_cart(tab, ["Skillet", "Bowl", "Bowl"])
  tab.click("WELCOME15")
  expect totals(tab)[2] == "$47.60" and tab.texts(css(".step .result"))[3] == "Didn't apply"

  set_limit(tab, "Welcome coupon", "5.60")
  expect tab.texts(css(".step .result"))[2..4] == ["−$5.60 leaves $50.40", "−$10.00 leaves $40.40"]
  expect savings(tab) == ["−$3.20", "−$5.71", "−$2.40", "−$4.29"] and totals(tab)[2] == "$40.40"
}

test "a multibuy's bundles share its limit, and still use their items up" {
  tab = open_tab("/")
  set_limit(tab, "Three for two", "12.00")
  add_cart(tab, ["Croissant"])
  for _ in 0..6 { tab.click("Add one Green tea") }
  expect groups_of(tab, 1) == ["2 bundles, each saving $6.00", "3 × Green tea"]
  expect reasons_of(tab, 1) == ["Its limit held it back. It would have given $18.00."]
  expect tab.texts(css(".item-row b")) == ["6 × Green tea", "$7.00", "Croissant", "$3.50"]
  expect tab.attribute(css(".bite"), "aria-label") == "Three for two takes $2.00"

  expect reasons_of(tab, 2) == ["Too few items are open to it."]
  expect groups_of(tab, 2).has("Used up by Three for two") and totals(tab)[2] == "$45.50"
}

test "an add-on's bundles share its limit" {
  tab = open_tab("/")
  set_limit(tab, "Half-price treat", "2.00")
  add_cart(tab, ["Green tea", "Green tea", "Croissant", "Croissant"])
  expect groups_of(tab, 2) == ["2 bundles, each saving $1.00", "Green tea", "Croissant"]
  expect reasons_of(tab, 2) == ["Its limit held it back. It would have given $3.50."]
  expect savings(tab) == ["−$1.44", "−$0.56"] and totals(tab)[2] == "$23.00"
}
