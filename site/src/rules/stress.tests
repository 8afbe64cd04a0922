import random
import ./drawn_shops { draw_shop }
import ./fixtures { all_paired, cart_of, cocoa, mug, offer_of, products, tea }
import ./offer { Offer }
import ./pairings { Pairing }

fn searched(offers: [Offer], pairing: Pairing) -> Findings {
  findings_in(Shop { ..Shop.empty(), products, offers, pairings: all_paired(pairing) })
}

fn findings_in(shop: Shop) -> Findings {
  var search = Search.begin(shop)
  while not search.is_done() { search.advance(shop) }
  search.findings
}

test "with no offers, the best cart is one item at its shelf price" {
  findings = searched([], :stack)
  expect findings.carts_tried == 3 * 24 + 3 * 16
  expect findings.bargains.values().map(it => (it.item.paid, it.cart_size))
    == [(1000, 1), (500, 1), (2000, 1)]
}

test "it finds a bargain that takes two products" {
  free_mug = Offer {
    ..offer_of(1, :add_on(4, [:product(mug.id)], 100)),
    targets: [:product(cocoa.id)],
  }

  best = searched([free_mug], :stack).bargains.get(mug.id) else panic("every product is tried")
  expect (best.item.paid, best.cart.quantity(cocoa.id), best.cart.quantity(mug.id)) == (1000, 4, 1)
}

test "it keeps back a coupon that would shut out a better one" {
  small = Offer { ..offer_of(1, :percent_off(5)), conditions: [:coupon("SMALL")] }
  large = Offer { ..offer_of(2, :percent_off(50)), conditions: [:coupon("LARGE"), :member] }
  best =
    searched([small, large], :exclusive).bargains.get(tea.id) else panic("every product is tried")
  expect best.item.paid == 500 and best.cart.coupons == ["LARGE"] and best.cart.is_member
}

test "the owner's own carts count, however large" {
  bulk = Offer { ..offer_of(1, :percent_off(50)), conditions: [:contains(90, [:everything])] }
  shop = Shop { ..Shop.empty(), products, offers: [bulk], carts: [cart_of(teas: 90)] }
  expect Search.begin(shop).findings.bargains.get(tea.id)?.item.paid == 500
}

test "it hands over every coupon if they stack" {
  offers =
    [1, 2].map(id => Offer { ..offer_of(id, :percent_off(50)), conditions: [:coupon("C{id}")] })
  expect searched(offers, :stack).bargains.get(tea.id)?.item.paid == 250
}

// Five codes make 32 shoppers for the tea, with 24 carts each, and the 17th passes 400.
test "a search can pause in the middle of a product's carts, and misses none" {
  offers = List.filled_by(5, at => Offer {
    ..offer_of(at + 1, :percent_off(10)),
    conditions: [:coupon("C{at}")],
  })

  shop = Shop { ..Shop.empty(), products: [tea], offers }
  var search = Search.begin(shop)
  search.advance(shop)
  expect not search.is_done() and search.findings.carts_tried == 17 * 24
  search.advance(shop)
  expect search.is_done() and search.findings.carts_tried == 32 * 24
}

expect Search.begin(Shop.empty()).is_done()

// The sets of these codes that the page says it tries, on carts of one product or of two.
fn promised_sets(codes: [Text], is_one_product: Bool) -> List<List<Text>> {
  every_set = List.filled_by(
    1 << codes.size,
    bits => codes.filter(code => (bits >> (codes.find(code) else panic("it's listed"))) % 2 == 1),
  )
  every_set.filter(
    it => it.size <= 1
      or it.size == codes.size
      or (is_one_product and (codes.size <= 6 or it.size == 2))
  )
}

// In each shop only one set loses money, since any other code shuts its offer out.
test "one item that's below cost with a promised set of coupons is never missed" {
  codes: List<Text> = List.filled_by(each(1..=8), at => "C{at}")
  for coupons in promised_sets(codes, true) {
    others = codes.filter(code => not coupons.has(code))
    var offers = List.filled_by(others.size, at => Offer {
      ..offer_of(at + 1, :percent_off(1)),
      conditions: [:coupon(others[at])],
    })

    offers.push(Offer {
      ..offer_of(9, :percent_off(50)),
      conditions: coupons.map(it => :coupon(it)),
    })

    found = findings_in(Shop { ..Shop.empty(), products: [tea], offers })
    best = found.bargains.get(tea.id) else panic("every product is tried")
    expect best.item.is_below_cost() and best.cart_size == 1 and best.cart.coupons == coupons
  }
}

fn quantities_of(lines: [(ProductId, Quantity)]) -> Map<ProductId, Quantity> {
  Map.of(lines, line => line)
}

// The carts that the page says it tries, written out.
fn promised_carts(shop: Shop) -> List<Cart> {
  var carts = copy shop.carts
  for is_member in [false, true] {
    for at, first in shop.products {
      empty = Cart { id: CartId(0), name: "", is_member }
      for coupons in promised_sets(shop.coupons(), true) {
        for count in 1..=24 {
          carts.push(Cart { ..empty, coupons, quantities: quantities_of([(first.id, count)]) })
        }
      }

      for coupons in promised_sets(shop.coupons(), false) {
        for second in shop.products[..at] {
          for counts in 0..16 {
            quantities = quantities_of([(first.id, counts / 4 + 1), (second.id, counts % 4 + 1)])
            carts.push(Cart { ..empty, coupons, quantities })
          }
        }
      }
    }
  }

  carts
}

fn check_bargains(shop: Shop) {
  findings = findings_in(shop)
  for _, bargain in findings.bargains {
    items = shop.check_out(bargain.cart).ledger.items
    expect items.has(bargain.item) and items.size == bargain.cart_size
  }

  for cart in promised_carts(shop) {
    for item in shop.check_out(cart).ledger.items {
      best = findings.bargains.get(item.product.id) else panic("every product is tried")
      expect (best.item.paid, best.cart_size) <= (item.paid, cart.size())
    }
  }
}

test "each bargain is real, and no promised cart is cheaper, or as cheap and smaller" {
  var rng = random.new(each(0..100))
  check_bargains(draw_shop(edit rng))
}

test "that holds too where each offer has a code of its own" {
  var rng = random.new(each(0..30))
  var shop = draw_shop(edit rng, most_offers: 8)
  for at in 0..shop.offers.size { shop.offers[at].conditions = [:coupon("C{at}")] }
  check_bargains(shop)
}
