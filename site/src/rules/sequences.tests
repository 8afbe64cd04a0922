import random
import ./drawn_shops { draw_shop }
import ./fixtures { all_paired, cart_of, offer_of, products }

expect all_sequences([1, 2, 3])
  == [[1, 2, 3], [1, 3, 2], [2, 1, 3], [2, 3, 1], [3, 1, 2], [3, 2, 1]]

expect nearby_sequences([1, 2, 3]) == [[1, 2, 3], [2, 1, 3], [2, 3, 1], [1, 3, 2], [3, 1, 2]]

fn compare(shop: Shop, cart: Cart) -> Comparison {
  var comparison = Comparison.begin(shop, cart)
  while not comparison.is_done() { comparison.advance(shop, cart) }
  comparison
}

fn shop_with(offers: [Offer]) -> Shop {
  Shop { ..Shop.empty(), products, offers, pairings: all_paired(:stack) }
}

test "a percentage takes more if it comes first, and an idle offer stays where it is" {
  idle = Offer { ..offer_of(2, :percent_off(50)), conditions: [:member] }
  shop = shop_with([offer_of(1, :percent_off(10)), idle, offer_of(3, :amount_off(5.00))])
  found = compare(shop, cart_of(mugs: 1))
  expect found.is_complete and found.tried == 2
  expect found.endings.map(it => (it.to_pay, it.is_current)) == [(1350, false), (1300, true)]
  expect found.endings[0].sequence.map(id => Int(id)) == [3, 2, 1]
}

test "with many offers, only single moves are tried" {
  found = compare(
    shop_with(List.filled_by(9, at => offer_of(at + 1, :amount_off(1.00)))),
    cart_of(mugs: 1),
  )
  expect not found.is_complete and found.tried == 65
  expect found.endings.map(it => it.to_pay) == [1100]
}

expect compare(shop_with([offer_of(1, :percent_off(10))]), cart_of()).tried == 1

// Puts each offer into every gap. It leaves no offer out, and shares no code with `all_sequences`.
fn every_sequence(offers: [Offer]) -> List<List<Offer>> {
  var sequences: List<List<Offer>> = [[]]
  for offer in offers {
    sequences = sequences.flat_map(
      sequence => List.filled_by(
        sequence.size + 1,
        gap => sequence[..gap] + [offer] + sequence[gap..],
      )
    )
  }

  sequences
}

fn figures(shop: Shop, offers: [Offer]) -> (Int, Int) {
  items = check_out(shop.carts[0], shop.products, offers, shop.pairings).ledger.items
  (items.sum(item => item.paid), items.count(item => item.paid < item.product.cost.units))
}

test "the comparison finds what trying every sequence of every offer finds" (seed: u64) {
  var rng = random.new(seed)
  shop = draw_shop(edit rng, most_offers: 5)
  found = compare(shop, shop.carts[0])
  possible = Set.of(every_sequence(shop.offers).map(offers => figures(shop, offers)))

  listed = found.endings.map(it => (it.to_pay, it.below_cost))
  expect found.is_complete and Set.of(listed) == possible and listed.size == possible.size
  expect listed == listed.sorted_by(it => (-it.0, it.1))
  expect found.endings.filter(it => it.is_current).map(it => (it.to_pay, it.below_cost))
    == [figures(shop, shop.offers)]
}

test "using an ending's sequence leads to that ending" (seed: u64) {
  var rng = random.new(seed)
  shop = draw_shop(edit rng, most_offers: 5)
  for ending in compare(shop, shop.carts[0]).endings {
    var reordered = copy shop
    reordered.reorder_offers(ending.sequence)
    steps = reordered.check_out(shop.carts[0]).steps
    expect figures(shop, reordered.offers) == (ending.to_pay, ending.below_cost)
    expect steps.filter(step => step.saved > 0).map(step => step.offer.id) == ending.applied
  }
}

test "a comparison that takes several advances misses no sequence" {
  offers = [
    offer_of(1, :amount_off(100.00)), offer_of(2, :amount_off(10.00)),
    offer_of(3, :percent_off(50)),
  ]
  (shop, cart) = (shop_with(offers), cart_of(teas: 99, cocoas: 99, mugs: 99))
  var comparison = Comparison.begin(shop, cart)
  comparison.advance(shop, cart)
  expect not comparison.is_done()

  // Half of $3,465.00, less each amount, or half of it if it came before the percentage.
  expect compare(shop, cart).endings.map(it => it.to_pay) == [167_750, 167_250, 162_750, 162_250]
}

test "two sequences with the same total are both listed, if only one sells below cost" {
  off_tea = Offer { ..offer_of(1, :amount_off(5.00)), targets: [:category("Drinks")] }
  off_mug = Offer { ..offer_of(2, :amount_off(5.00)), targets: [:category("Ware")] }
  shop = Shop { ..shop_with([off_mug, off_tea]), pairings: all_paired(:exclusive) }
  expect compare(shop, cart_of(teas: 1, mugs: 1)).endings.map(it => (it.to_pay, it.below_cost))
    == [(2500, 0), (2500, 1)]
}
