import ./fixtures { all_paired, cocoa, mug, tea }

const first = OfferId(1)
const second = OfferId(2)

test "a discount is spread by price, and stops at zero" {
  var ledger = Ledger([tea, cocoa, mug], all_paired(:stack))
  ledger.take_off(first, [0, 2], 300)
  expect ledger.items.map(item => item.paid) == [900, 500, 1800]

  ledger.take_off(second, [0, 1], 9999)
  expect ledger.items.map(item => item.paid) == [0, 0, 1800]
  expect ledger.discounts.map(discount => discount.cents) == [300, 1400]
  expect ledger.items[0].obstacle(OfferId(3), false, ledger.pairings) == :already_free
}

test "a bundled item is closed to other bundles, even those that stack" {
  var ledger = Ledger([tea, tea, tea], all_paired(:stack))
  ledger.bundle(first, [0, 1], 100)
  expect ledger.items[0].obstacle(second, true, ledger.pairings) == :used_up_by(first)
  expect ledger.items[0].obstacle(second, false, ledger.pairings) is none
  expect ledger.items[2].obstacle(second, true, ledger.pairings) is none
}

test "a bundle that saves nothing uses nothing up, and shuts nobody out" {
  var ledger = Ledger([tea, tea], all_paired(:exclusive))
  ledger.bundle(first, [0, 1], -50)
  expect ledger.bundles.is_empty() and ledger.rival(second) is none

  ledger.bundle(first, [0, 1], 50)
  expect ledger.rival(second) == first
}

test "separate offers keep off an item whose share was rounded to nothing" {
  var ledger = Ledger([tea, tea, mug], all_paired(:separate))
  ledger.take_off(first, [0, 1], 1)
  expect ledger.items[1].paid == 1000
  expect ledger.items[1].obstacle(second, false, ledger.pairings) == :discounted_by(first)
  expect ledger.items[2].obstacle(second, false, ledger.pairings) is none
    and ledger.rival(second) is none
}
