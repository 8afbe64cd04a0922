import json
import test_tabs { BrowserTab, css, open_tab, role, wait }
import ../rules/example { example_shop }
import ../rules/money { Percent }
import ../rules/offer { Offer, OfferId }
import ../rules/pairings { Pairings }
import ../rules/shop { Shop }
import ../testing/acting { set_limit }
import ../testing/reading { totals }

with test_tabs

// Only the multibuy and the coupon are left on.
fn stressed() -> BrowserTab {
  tab = open_tab("/")
  for name in ["Half-price treat", "Big basket", "Kitchen club"] { tab.click("{name} is on") }
  tab.click(role(:tab, "Stress test"))
  tab
}

// Three Konas for $36.00, less 15%, are $10.20 each. There are the 3 example carts, and then
// 12 × 24 + 66 × 16 for each of 2 shoppers.
test "the worst bargain comes first, and its cart rings up the same" {
  tab = stressed()
  wait(1s)
  expect tab.texts(css(".alert")) == ["1 product can be had below cost."]
  expect tab.has_text(css(".scope"), "It tried 2,691 carts")
  expect tab.texts(css("tbody td"))[..4] == ["🌋 Kona roast", "$10.20", "$10.50", "−$0.30"]
  expect tab.texts(css("tbody .offer-badge"))[..2] == ["1", "3"]

  tab.click("3 × Kona roast, WELCOME15")
  expect tab.value("Cart name") == "Cheapest Kona roast" and totals(tab)[2] == "$30.60"
  expect tab.texts(css(".flag span")) == ["3 below cost", "$0.90 lost"]
}

// A Kona now does best with two teas, where it gets half of the $9.00, and then 15% off $13.50.
// That ties with the teas for a spare cent, and the Kona is earlier on the receipt.
test "a limit can lift the worst bargain above its cost" {
  tab = stressed()
  set_limit(tab, "Three for two", "9.00")
  wait(1s)
  expect tab.texts(css(".alert")) == ["Nothing sold below cost in the carts that were tried."]
  expect tab.texts(css("tbody td"))[..4] == ["🌋 Kona roast", "$11.47", "$10.50", "$0.97"]
}

test "a change in the middle of a search starts it again" {
  tab = stressed()
  wait(2ms)
  expect tab.is_visible(role(:progressbar))
  tab.click("Welcome coupon is on")
  wait(1s)
  expect tab.texts(css(".alert")) == ["Nothing sold below cost in the carts that were tried."]
}

test "an old all-clear isn't green while a changed shop is being searched" {
  tab = stressed()
  tab.click("Welcome coupon is on")
  wait(1s)
  all_clear = "Nothing sold below cost in the carts that were tried."
  expect tab.texts(css(".alert.success")) == [all_clear]

  tab.click("Welcome coupon is on")
  expect tab.has_text(css(".stale"), all_clear) and tab.count(css(".success")) == 0
  wait(1s)
  expect tab.texts(css(".alert")) == ["1 product can be had below cost."]
}

test "it owns up to an offer that none of its carts set off" {
  tab = open_tab("/")
  tab.click("Edit Big basket")
  tab.type("Spend at least ($)", "5000")
  tab.click("Save offer")
  tab.click(role(:tab, "Stress test"))
  wait(1s)
  expect tab.is_visible("None of these carts set off Big basket, so try that by hand.")
}

// The only offers are coupons on the whole shop: STAFF at 30%, which is Never with the others, and
// then these, which stack.
fn stressed_with(codes: [Str], percent: Percent) -> BrowserTab {
  var shop = Shop { ..example_shop(), offers: [], pairings: Pairings() }
  for code in ["STAFF"] + codes {
    id = OfferId(shop.new_id())
    for at, other in shop.offers {
      shop.pairings.set(id, other.id, if at == 0 { :exclusive } else { :stack })
    }

    off: Percent = if code == "STAFF" { 30 } else { percent }
    shop.offers.push(Offer {
      id,
      name: code,
      reward: :percent_off(off),
      conditions: [:coupon(code)],
    })
  }

  stressed_shop(shop)
}

fn stressed_shop(shop: Shop) -> BrowserTab {
  tab = open_tab("/")
  tab.store(:unsent, "shop", json.encode(shop))
  tab.click(role(:tab, "Stress test"))
  wait(1s)
  tab
}

test "it finds two coupons that sell below cost together, though all three don't" {
  tab = stressed_with(["SPRING", "WELCOME"], 20)
  expect tab.texts(css(".alert")) == ["1 product can be had below cost."]
  expect tab.texts(css("tbody td"))[..4] == ["🍳 Skillet", "$20.48", "$21.00", "−$0.52"]
  tab.click("1 × Skillet, SPRING, WELCOME")
  expect totals(tab)[2] == "$20.48"
}

test "it finds three coupons out of four" {
  tab = stressed_with(["RED", "GREEN", "BLUE"], 15)
  expect tab.texts(css(".alert")) == ["1 product can be had below cost."]
  expect tab.texts(css("tbody td"))[..4] == ["🍳 Skillet", "$19.65", "$21.00", "−$1.35"]
  tab.click("1 × Skillet, RED, GREEN, BLUE")
  expect totals(tab)[2] == "$19.65"
}

// After the 3 example carts, six codes make 12 × 24 × 64 + 66 × 16 × 8 carts, and seven make
// 12 × 24 × (1 + 7 + 21 + 1) + 66 × 16 × 9.
test "the small print says which sets of coupons were tried" {
  (others, carts, sets) = each(
    (5, "26,883", "every set of coupons"),
    (6, "18,147", "no coupon, each coupon, every pair and all of them"),
  )
  tab = stressed_with(["A", "B", "C", "D", "E", "F"][..others], 1)
  expect tab.texts(css(".scope")) == [
    "It tried {carts} carts: yours, and then up to 24 of one product with {sets}, and up to 4 each of two products with no coupon, each coupon and all of them. It shopped as a member too, if that matters. Another set of coupons, or a larger or more mixed cart, could go lower.",
  ]
}

// The Skillet alone makes 24 carts for each of 64 sets, and then for each of 1 + 7 + 21 + 1.
test "the code of an offer that's switched off counts among the six" {
  (offers, carts, sets) = each(
    (6, "1,536", "every set of coupons"),
    (7, "720", "no coupon, each coupon, every pair and all of them"),
  )
  var shop = Shop { ..Shop.empty(), products: [example_shop().products[9]] }
  for at in 0..offers {
    id = OfferId(shop.new_id())
    shop.offers.push(Offer {
      id,
      name: "Offer {at}",
      reward: :percent_off(15),
      conditions: [:coupon("C{at}")],
      is_on: at < 6,
    })
  }

  tab = stressed_shop(shop)
  expect tab.has_text(
    css(".scope"),
    "It tried {carts} carts: yours, and then up to 24 of one product with {sets}, and up to 4",
  )
  expect tab.texts(css("tbody td"))[..2] == ["🍳 Skillet", "$27.20"]
}
