import random
import ./drawn_shops { draw_shop }
import ./fixtures { all_paired, cart_of, mug, offer_of, product, products, tea }
import ./offer { Condition }
import ./pairings { Pairing }
import ./shop { Shop }

const three_for_two = Offer { ..offer_of(1, :multibuy(2, 1)), targets: [:category("Drinks")] }
const tenth_off = offer_of(2, :percent_off(10))
const five_off_thirty = five_off_if(:spend(30.00, :after_earlier_offers))

fn five_off_if(condition: Condition) -> Offer {
  Offer { ..offer_of(3, :amount_off(5.00)), conditions: [condition] }
}

fn run(cart: Cart, offers: [Offer], pairing: Pairing = :stack) -> Checkout {
  check_out(cart, products, offers, all_paired(pairing))
}

fn outcomes(checkout: Checkout) -> List<Outcome> { checkout.steps.map(step => step.outcome) }

test "each offer works on what the one before it left" {
  checkout = run(cart_of(teas: 3, mugs: 1), [three_for_two, tenth_off, five_off_thirty])
  expect checkout.steps.map(step => (step.saved, step.to_pay))
    == [(1000, 4000), (400, 3600), (500, 3100)]
}

test "an earlier offer can take a cart back under a threshold" {
  expect outcomes(run(cart_of(teas: 3), [five_off_thirty, tenth_off])) == [:applied, :applied]
  expect outcomes(run(cart_of(teas: 3), [tenth_off, five_off_thirty]))
    == [:applied, :unmet([:spending(300, true)])]
  expect outcomes(run(cart_of(teas: 2), [five_off_thirty])) == [:unmet([:spending(1000, false)])]
}

test "a threshold at shelf prices ignores earlier offers" {
  checkout = run(cart_of(teas: 3), [tenth_off, five_off_if(:spend(30.00, :at_shelf_prices))])
  expect checkout.ledger.to_pay() == 2200
}

test "every condition has to be met" {
  picky = Offer {
    ..tenth_off,
    conditions: [:coupon("HI"), :member, :contains(2, [:product(tea.id)])],
  }

  expect outcomes(run(cart_of(teas: 1, mugs: 5), [picky]))
    == [:unmet([:coupon("HI"), :membership, :items(1, [:product(tea.id)])])]

  nearly = Cart { ..cart_of(teas: 2), coupons: ["BYE", "HI"] }
  expect outcomes(run(nearly, [picky])) == [:unmet([:membership])]
  expect outcomes(run(Cart { ..nearly, is_member: true }, [picky])) == [:applied]
}

test "only an offer that has applied shuts another out" {
  offers = [three_for_two, tenth_off]
  expect outcomes(run(cart_of(teas: 3, mugs: 1), offers, pairing: :exclusive))
    == [:applied, :shut_out_by(three_for_two.id)]
  expect outcomes(run(cart_of(teas: 2), offers, pairing: :exclusive)) == [:too_few_items, :applied]
}

test "separate offers share a cart but not an item" {
  checkout = run(cart_of(teas: 4), [three_for_two, tenth_off], pairing: :separate)
  expect checkout.ledger.items.map(item => item.paid) == [666, 667, 667, 900]
  expect checkout.steps[0].skipped == [Skipped { position: 3, obstacle: none }]
  expect checkout.steps[1].skipped.map(it => it.position) == [0, 1, 2]
  expect checkout.steps[1].skipped.all(it => it.obstacle == :discounted_by(three_for_two.id))
}

test "an offer says why it did nothing" {
  expect outcomes(run(cart_of(), [tenth_off])) == [:nothing_covered]
  expect outcomes(run(cart_of(mugs: 3), [three_for_two])) == [:nothing_covered]
  expect outcomes(run(cart_of(mugs: 3), [Offer { ..tenth_off, is_on: false }])) == [:switched_off]
  expect outcomes(run(cart_of(teas: 2), [offer_of(4, :bundle_price(2, 20.00))])) == [:saves_nothing]

  free_mug = offer_of(4, :add_on(1, [:product(mug.id)], 100))
  expect outcomes(run(cart_of(mugs: 1), [free_mug])) == [:too_few_items]
  expect outcomes(run(cart_of(teas: 2), [free_mug])) == [:too_few_items]
  expect outcomes(run(cart_of(mugs: 2), [free_mug])) == [:applied]
}

fn paid(checkout: Checkout) -> List<Int> { checkout.ledger.items.map(item => item.paid) }

test "a limit shrinks each item's saving in proportion to that saving, and not to its price" {
  seven_off_each = Offer { ..offer_of(4, :amount_off_each(7.00)), limit: 9.50 }
  checkout = run(cart_of(teas: 1, cocoas: 1, mugs: 1), [seven_off_each])
  expect paid(checkout) == [650, 250, 1650]
  expect (checkout.steps[0].saved, checkout.steps[0].held_back_from) == (950, some(1900))
}

test "a limit holds an offer back only from the cent above it" {
  cart = cart_of(teas: 1, mugs: 1)
  at_limit = run(cart, [Offer { ..tenth_off, limit: 3.00 }])
  expect at_limit.ledger == run(cart, [tenth_off]).ledger
  expect at_limit.steps[0].held_back_from is none

  over = run(cart, [Offer { ..tenth_off, limit: 2.99 }])
  expect paid(over) == [900, 1801] and over.steps[0].held_back_from == 300
}

test "a bundle that a limit leaves with no saving still uses its items up" {
  pairs = offer_of(4, :bundle_price(2, 1.00))
  checkout = run(cart_of(teas: 7), [Offer { ..three_for_two, limit: 0.01 }, pairs])
  expect checkout.ledger.bundles.map(it => (copy it.members, it.cents))
    == [([0, 1, 2], 1), ([3, 4, 5], 0)]
  expect outcomes(checkout) == [:applied, :too_few_items]
}

test "a limit leaves the earlier offers' savings alone, and the later ones work on what it leaves" {
  all_free = Offer { ..offer_of(4, :percent_off(100)), limit: 5.00 }
  checkout = run(cart_of(teas: 3, mugs: 1), [three_for_two, all_free, five_off_thirty])
  expect checkout.steps.map(step => (step.saved, step.to_pay))
    == [(1000, 4000), (500, 3500), (500, 3000)]
  expect checkout.ledger.bundles.map(bundle => bundle.cents) == [1000]
}

test "the largest limit is exact on a huge cart of the dearest goods" {
  dearest = List.filled_by(50, id => product(id, "Gem", "Gems", 99_999.99, 0))
  var cart = cart_of()
  for gem in dearest { cart.set_quantity(gem.id, 99) }
  all_free = Offer { ..offer_of(4, :percent_off(100)), limit: 99_999.99 }
  checkout = check_out(cart, dearest, [all_free], Pairings())
  expect checkout.ledger.to_pay() == 4949 * 9_999_999
  expect checkout.ledger.items.all(item => item.savings[0].cents is 2020 | 2021)
}

test "an offer uses the same items and bundles as it would without its limit" (seed: u64) {
  var rng = random.new(seed)
  for _ in 0..30 {
    var shop = draw_shop(edit rng)
    last = shop.offers.pop() else continue
    with_last = [last, Offer { ..last, limit: none }].map(
      offer => Shop { ..shop, offers: shop.offers + [offer] }.check_out(shop.carts[0])
    )
    (limited, free) = (with_last[0], with_last[1])
    (step, in_full) = (limited.steps[shop.offers.size], free.steps[shop.offers.size])
    expect step.outcome == in_full.outcome and step.skipped == in_full.skipped
    expect step.saved == min(in_full.saved, last.limit?.units else in_full.saved)
    expect limited.ledger.bundles.map(it => it.members) == free.ledger.bundles.map(it => it.members)
    if step.saved == in_full.saved { expect limited.ledger == free.ledger }
  }
}
