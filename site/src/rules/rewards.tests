import ./catalog { Product }
import ./fixtures { all_paired, cocoa, mug, offer_of, product, tea }

fn after(offers: [Offer], contents: [Product]) -> Ledger {
  var ledger = Ledger(contents, all_paired(:stack))
  for offer in offers { apply(edit ledger, offer) }
  ledger
}

fn prices(ledger: Ledger) -> List<Int> { ledger.items.map(item => item.paid) }
fn sets(ledger: Ledger) -> List<List<Size>> { ledger.bundles.map(bundle => bundle.members) }

const three_for_two = offer_of(1, :multibuy(2, 1))

test "a percentage is rounded once, on the total" {
  sweet = product(9, "Sweet", "Treats", 0.04, 0)
  expect prices(after([offer_of(1, :percent_off(10))], [sweet, sweet, sweet])) == [3, 4, 4]
}

test "an amount off each item stops at that item's price" {
  expect prices(after([offer_of(1, :amount_off_each(7.00))], [tea, cocoa])) == [300, 0]
}

test "an amount off the total is shared by price" {
  expect prices(after([offer_of(1, :amount_off(7.00))], [tea, cocoa, mug])) == [800, 400, 1600]
  expect prices(after([offer_of(1, :amount_off(70.00))], [tea, cocoa, mug])) == [0, 0, 0]
}

test "three for two takes the dearest three, and spreads the cheapest one's price" {
  ledger = after([three_for_two], [tea, tea, cocoa, mug])
  expect sets(ledger) == [[3, 0, 1]]
  expect prices(ledger) == [750, 750, 500, 1500]
}

test "five for three gives two away, as often as it can" {
  ledger = after([offer_of(1, :multibuy(3, 2))], List.filled(11, tea))
  expect prices(ledger) == List.filled(10, 600) + [1000]
}

test "a second bundle gets only what the first has left" {
  ledger = after([three_for_two, offer_of(2, :bundle_price(2, 12.00))], [tea, tea, tea, tea, cocoa])
  expect sets(ledger) == [[0, 1, 2], [3, 4]]
  expect prices(ledger) == [666, 667, 667, 800, 400]
}

test "a bundle price never charges more than the items would cost" {
  ledger = after([offer_of(1, :bundle_price(2, 12.00))], [tea, tea, cocoa, cocoa])
  expect sets(ledger) == [[0, 1]]
  expect prices(ledger) == [600, 600, 500, 500]
}

test "a bundle goes by the prices that earlier offers have left" {
  cheap_mugs = Offer { ..offer_of(2, :percent_off(90)), targets: [:product(mug.id)] }
  expect sets(after([cheap_mugs, three_for_two], [tea, tea, cocoa, mug])) == [[0, 1, 2]]
}

test "an add-on doesn't spend its only extra as the thing that's bought" {
  half_price_mug = offer_of(1, :add_on(1, [:product(mug.id)], 50))
  ledger = after([half_price_mug], [cocoa, mug])
  expect sets(ledger) == [[0, 1]]
  expect prices(ledger) == [300, 1200]
  expect sets(after([half_price_mug], [mug])).is_empty()
}

test "buy one and get one half price discounts the cheaper of the two" {
  ledger = after([offer_of(1, :add_on(1, [:everything], 50))], [tea, cocoa, mug])
  expect ledger.bundles.map(bundle => bundle.cents) == [500]
  expect sets(ledger) == [[2, 0]]
}

test "an exception is on neither side of an add-on" {
  no_mugs = Offer { ..offer_of(1, :add_on(2, [:everything], 100)), exceptions: [:category("Ware")] }
  expect sets(after([no_mugs], [tea, tea, mug])).is_empty()
  expect sets(after([no_mugs], [tea, tea, cocoa, mug])) == [[0, 1, 2]]
}

test "an extra that's too cheap to save a cent doesn't stand in the way of a dearer one" {
  sweet = product(9, "Sweet", "Treats", 0.04, 0)
  with_tea = Offer { ..offer_of(1, :add_on(1, [:everything], 10)), targets: [:product(tea.id)] }
  expect prices(after([with_tea], [tea, tea, sweet])) == [950, 950, 4]
  expect sets(after([with_tea], [tea, sweet])).is_empty()
}
