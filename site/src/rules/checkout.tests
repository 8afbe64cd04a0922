import ./fixtures { all_paired, cart_of, mug, offer_of, products, tea }
import ./offer { Condition }
import ./pairings { Pairing }

const three_for_two = Offer { ..offer_of(1, :multibuy(2, 1)), targets: [:category("Drinks")] }
const tenth_off = offer_of(2, :percent_off(10))
const five_off_thirty = five_off_if(:spend(30.00, :after_earlier_offers))

fn five_off_if(condition: Condition) -> Offer {
  Offer { ..offer_of(3, :amount_off(5.00)), conditions: [condition] }
}

fn run(cart: Cart, offers: [Offer], pairing: Pairing = :stack) -> Checkout {
  check_out(cart, products, offers, all_paired(pairing))
}

fn outcomes(sale: Checkout) -> List<Outcome> { sale.steps.map(step => step.outcome) }

test "each offer works on what the one before it left" {
  sale = run(cart_of(teas: 3, mugs: 1), [three_for_two, tenth_off, five_off_thirty])
  expect sale.steps.map(step => (step.saved, step.to_pay))
    == [(1000, 4000), (400, 3600), (500, 3100)]
}

test "an earlier offer can take a cart back under a threshold" {
  expect outcomes(run(cart_of(teas: 3), [five_off_thirty, tenth_off])) == [:applied, :applied]
  expect outcomes(run(cart_of(teas: 3), [tenth_off, five_off_thirty]))
    == [:applied, :unmet([:spending(300, true)])]
  expect outcomes(run(cart_of(teas: 2), [five_off_thirty])) == [:unmet([:spending(1000, false)])]
}

test "a threshold at shelf prices ignores earlier offers" {
  sale = run(cart_of(teas: 3), [tenth_off, five_off_if(:spend(30.00, :at_shelf_prices))])
  expect sale.ledger.to_pay() == 2200
}

test "every condition has to be met" {
  picky = Offer {
    ..tenth_off,
    conditions: [:coupon("HI"), :member, :contains(2, [:product(tea.id)])],
  }

  expect outcomes(run(cart_of(teas: 1, mugs: 5), [picky]))
    == [:unmet([:coupon("HI"), :membership, :items(1, [:product(tea.id)])])]

  nearly = Cart { ..cart_of(teas: 2), coupons: ["BYE", "HI"] }
  expect outcomes(run(nearly, [picky])) == [:unmet([:membership])]
  expect outcomes(run(Cart { ..nearly, is_member: true }, [picky])) == [:applied]
}

test "only an offer that has applied shuts another out" {
  offers = [three_for_two, tenth_off]
  expect outcomes(run(cart_of(teas: 3, mugs: 1), offers, pairing: :exclusive))
    == [:applied, :shut_out_by(three_for_two.id)]
  expect outcomes(run(cart_of(teas: 2), offers, pairing: :exclusive)) == [:too_few_items, :applied]
}

test "separate offers share a cart but not an item" {
  sale = run(cart_of(teas: 4), [three_for_two, tenth_off], pairing: :separate)
  expect sale.ledger.items.map(item => item.paid) == [667, 667, 666, 900]
  expect sale.steps[0].skipped == [Skipped { position: 3, obstacle: none }]
  expect sale.steps[1].skipped.map(it => it.position) == [0, 1, 2]
  expect sale.steps[1].skipped.all(it => it.obstacle == :discounted_by(three_for_two.id))
}

test "an offer says why it did nothing" {
  expect outcomes(run(cart_of(), [tenth_off])) == [:nothing_covered]
  expect outcomes(run(cart_of(mugs: 3), [three_for_two])) == [:nothing_covered]
  expect outcomes(run(cart_of(mugs: 3), [Offer { ..tenth_off, is_on: false }])) == [:switched_off]
  expect outcomes(run(cart_of(teas: 2), [offer_of(4, :bundle_price(2, 20.00))])) == [:saves_nothing]

  free_mug = offer_of(4, :add_on(1, [:product(mug.id)], 100))
  expect outcomes(run(cart_of(mugs: 1), [free_mug])) == [:too_few_items]
  expect outcomes(run(cart_of(teas: 2), [free_mug])) == [:too_few_items]
  expect outcomes(run(cart_of(mugs: 2), [free_mug])) == [:applied]
}
