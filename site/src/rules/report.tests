import random
import ./cart { CartId, Quantity }
import ./drawn_shops { draw_shop }
import ./example { example_shop }
import ./order_import { four_orders, import_orders }
import ./past_order { PastOrder }
import ./spelling { is_same_name }

fn report_on(text: Str) -> Report {
  var shop = example_shop()
  import_orders(edit shop, text)
  Report.of(shop)
}

test "the four orders have the owner's figures" {
  report = report_on(four_orders)
  expect report.totals() == Totals {
    subtotal: 167_50,
    discount: 56_30,
    takings: 111_20,
    cost: 90_60,
    profit: 20_60,
    profit_with_no_offers: 76_90,
    below_cost: 1,
    losing: 1,
  }

  expect report.counted.map(it => it.cart.name) == ["A3", "A1", "A4", "A2"]
  expect report.effects.map(it => (it.orders, it.gave_away, it.change_if_off))
    == [(2, 28_00, 14_15), (0, 0, 0), (1, 4_80, 4_80), (1, 10_00, 7_50), (1, 13_50, 13_50)]
}

test "a missing product is named once, with the number of its orders" {
  report = report_on("order,product,quantity\n1,Mug,1\n1,MUG,1\n2,Hoe,1\n2,mug,1\n3,Jam,100")
  expect report.missing() == [Tally { thing: "Mug", count: 2 }, Tally { thing: "Hoe", count: 1 }]
  expect report.left_out.map(it => it.name) == ["1", "2", "3"] and report.counted.is_empty()
}

// The rest is a slow model, from the ticket's words. This is the cart that the owner would type in.
fn typed_cart(order: PastOrder, shop: Shop) -> Cart? {
  purchases = order.purchases.map(((at, units)) => (shop.past_orders.names[at], units))
  for (name, _) in purchases {
    if not shop.products.any(it => is_same_name(it.name, name)) { return none }
  }

  var cart = Cart { id: CartId(0), name: order.name, is_member: order.is_member }
  cart.coupons = shop.coupons().filter(code => order.coupons.any(it => is_same_name(it, code)))
  for product in shop.products {
    own = purchases.filter(it => is_same_name(it.0, product.name))
    cart.set_quantity(product.id, try Quantity.of(own.sum(it => Int(it.1))))
  }

  cart
}

fn receipts(shop: Shop) -> List<(Text, Receipt)> {
  carts = shop.past_orders.all.filter_map(order => typed_cart(order, shop))
  carts.map(cart => (cart.name, Receipt.of(shop.check_out(cart).ledger)))
}

fn given_by(offer: OfferId, receipt: Receipt) -> Int {
  receipt.lines.flat_map(line => line.savings).filter(it => it.offer == offer).sum(it => it.cents)
}

test "a report agrees with typing in each order, and then switching off each offer" (seed: u64) {
  var rng = random.new(seed)
  for _ in 0..5 {
    shop = draw_shop(edit rng)
    (report, named) = (Report.of(shop), receipts(shop))
    all = named.map(it => it.1)
    expect report.counted.map(it => (it.cart.name, it.takings, it.has_item_below_cost))
      == named.sorted_by(it => it.1.profit()).map(it => (it.0, it.1.to_pay, it.1.below_cost() > 0))
    expect report.left_out.map(it => it.name)
      == shop.past_orders.all.filter(it => typed_cart(it, shop) is none).map(it => it.name)
    expect report.totals() == Totals {
      subtotal: all.sum(it => it.subtotal),
      discount: all.sum(it => it.discount),
      takings: all.sum(it => it.to_pay),
      cost: all.sum(it => it.cost),
      profit: all.sum(it => it.profit()),
      profit_with_no_offers: receipts(Shop { ..shop, offers: [] }).sum(it => it.1.profit()),
      below_cost: all.count(it => it.below_cost() > 0),
      losing: all.count(it => it.to_pay < it.cost),
    }

    for turn, offer in shop.offers {
      var without = copy shop
      without.switch_offer(offer.id, false)
      expect report.effects[turn] == Effect {
        offer: offer.id,
        orders: all.count(it => given_by(offer.id, it) > 0),
        gave_away: all.sum(it => given_by(offer.id, it)),
        change_if_off: receipts(without).sum(it => it.1.to_pay) - all.sum(it => it.to_pay),
      }
    }
  }
}

test "the drawn shops reach the cases that a report could get wrong" {
  var rng = random.new(1)
  reports = List.filled_by(300, _ => Report.of(draw_shop(edit rng)))
  (counted, effects) = (reports.flat_map(it => it.counted), reports.flat_map(it => it.effects))
  expect effects.any(it => it.change_if_off < 0)
  expect effects.any(it => 0 < it.change_if_off < it.gave_away)
  expect counted.any(it => it.profit() == 0)
  expect counted.any(it => it.has_item_below_cost and it.profit() > 0)
  expect reports.any(it => it.left_out.any(order => order.snags.missing.is_empty()))
  expect reports.any(it => it.left_out.any(order => order.snags.too_many.is_empty()))
}
