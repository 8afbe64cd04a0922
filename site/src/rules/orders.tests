import ./fixtures { all_paired, cart_of, offer_of, products }

expect all_orders([1, 2, 3]) == [[1, 2, 3], [1, 3, 2], [2, 1, 3], [2, 3, 1], [3, 1, 2], [3, 2, 1]]
expect nearby_orders([1, 2, 3]) == [[1, 2, 3], [2, 1, 3], [2, 3, 1], [1, 3, 2], [3, 1, 2]]

fn compare(shop: Shop, cart: Cart) -> Comparison {
  var comparison = Comparison.begin(shop, cart)
  while not comparison.is_done() { comparison.advance(shop, cart) }
  comparison
}

fn shop_with(offers: [Offer]) -> Shop {
  Shop { ..Shop.empty(), products, offers, pairings: all_paired(:stack) }
}

test "a percentage takes more if it comes first, and an idle offer stays where it is" {
  idle = Offer { ..offer_of(2, :percent_off(50)), conditions: [:member] }
  shop = shop_with([offer_of(1, :percent_off(10)), idle, offer_of(3, :amount_off(5.00))])
  found = compare(shop, cart_of(mugs: 1))
  expect found.is_complete and found.tried == 2
  expect found.endings.map(it => (it.to_pay, it.is_current)) == [(1350, false), (1300, true)]
  expect found.endings[0].order.map(id => Int(id)) == [3, 2, 1]
}

test "with many offers, only single moves are tried" {
  found = compare(
    shop_with(List.filled_by(9, at => offer_of(at + 1, :amount_off(1.00)))),
    cart_of(mugs: 1),
  )
  expect not found.is_complete and found.tried == 65
  expect found.endings.map(it => it.to_pay) == [1100]
}

expect compare(shop_with([offer_of(1, :percent_off(10))]), cart_of()).tried == 1
