import random
import ./fixtures { all_paired, cart_of, cocoa, mug, offer_of, products, tea }
import ./offer { Offer }
import ./pairings { Pairing }
import ./sales { draw_shop }

fn searched(offers: [Offer], pairing: Pairing) -> Findings {
  shop = Shop { ..Shop.empty(), products, offers, pairings: all_paired(pairing) }
  var findings = Findings.begin(shop)
  for batch in batches(shop) { findings.search(batch, shop) }
  findings
}

test "with no offers, the best cart is one item at its shelf price" {
  findings = searched([], :stack)
  expect findings.carts_tried == 3 * 24 + 3 * 16
  expect findings.bargains.values().map(it => (it.item.paid, it.cart_size))
    == [(1000, 1), (500, 1), (2000, 1)]
}

test "it finds a bargain that takes two products" {
  free_mug = Offer {
    ..offer_of(1, :add_on(4, [:product(mug.id)], 100)),
    targets: [:product(cocoa.id)],
  }

  best = searched([free_mug], :stack).bargains.get(mug.id) else panic("every product is tried")
  expect (best.item.paid, best.cart.quantity(cocoa.id), best.cart.quantity(mug.id)) == (1000, 4, 1)
}

test "it keeps back a coupon that would shut out a better one" {
  small = Offer { ..offer_of(1, :percent_off(5)), conditions: [:coupon("SMALL")] }
  large = Offer { ..offer_of(2, :percent_off(50)), conditions: [:coupon("LARGE"), :member] }
  best =
    searched([small, large], :exclusive).bargains.get(tea.id) else panic("every product is tried")
  expect best.item.paid == 500 and best.cart.coupons == ["LARGE"] and best.cart.is_member
}

test "the owner's own carts count, however large" {
  bulk = Offer { ..offer_of(1, :percent_off(50)), conditions: [:contains(90, [:everything])] }
  shop = Shop { ..Shop.empty(), products, offers: [bulk], carts: [cart_of(teas: 90)] }
  expect Findings.begin(shop).bargains.get(tea.id)?.item.paid == 500
}

test "it hands over every coupon if they stack" {
  offers =
    [1, 2].map(id => Offer { ..offer_of(id, :percent_off(50)), conditions: [:coupon("C{id}")] })
  expect searched(offers, :stack).bargains.get(tea.id)?.item.paid == 250
}

// The carts that the page says it tries, written out. A drawn shop asks for no other codes.
fn promised_carts(shop: Shop) -> List<Cart> {
  hands: List<List<Text>> = [[], ["HI"], ["HIGH"], ["HI", "HIGH"]]
  var carts = copy shop.carts
  for shopper in 0..8 {
    empty = Cart { id: CartId(0), name: "", coupons: hands[shopper % 4], is_member: shopper >= 4 }
    for at, first in shop.products {
      for firsts in 1..=24 {
        var alone = copy empty
        alone.add(first.id, firsts)
        carts.push(alone)
        if firsts > 4 { continue }

        for second in shop.products[..at] {
          var mixed = copy alone
          for _ in 0..4 {
            mixed.add(second.id, 1)
            carts.push(mixed)
          }
        }
      }
    }
  }

  carts
}

test "each bargain is real, and no promised cart is cheaper, or as cheap and smaller" {
  var rng = random.new(each(0..100))
  shop = draw_shop(edit rng)
  var findings = Findings.begin(shop)
  for batch in batches(shop) { findings.search(batch, shop) }

  for _, bargain in findings.bargains {
    items = shop.check_out(bargain.cart).ledger.items
    expect items.has(bargain.item) and items.size == bargain.cart_size
  }

  for cart in promised_carts(shop) {
    for item in shop.check_out(cart).ledger.items {
      best = findings.bargains.get(item.product.id) else panic("every product is tried")
      expect (best.item.paid, best.cart_size) <= (item.paid, cart.size())
    }
  }
}
