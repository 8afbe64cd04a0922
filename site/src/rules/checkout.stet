// Runs a cart past the offers in the owner's order, and notes what became of each one.
import ./cart { Cart }
import ./catalog { Product }
import ./conditions { Shortfall, shortfall }
import ./ledger { Item, Ledger, Obstacle, total }
import ./offer { Offer, OfferId }
import ./pairings { Pairings }
import ./rewards
import ./terms { bundle_size, keeps_bundle_terms }

pub type Outcome =
  | applied
  | switched_off
  | unmet(List<Shortfall>)
  | nothing_covered
  | shut_out_by(OfferId)
  | too_few_items
  | saves_nothing

// An item that an offer covers and didn't use. With no obstacle, it was simply left over.
pub data Skipped { position: Size, obstacle: Obstacle? }

pub data Step { offer: Offer, outcome: Outcome, saved: Int, to_pay: Int, skipped: List<Skipped> }

pub data Checkout { ledger: Ledger, steps: List<Step> }

pub fn check_out(cart: Cart, products: [Product], offers: [Offer], allowed: Pairings) -> Checkout {
  claim identical(result.ledger.pairings, allowed)
  claim result.ledger.items.map(item => item.product) == cart.contents(products)
  claim result.steps.map(step => step.offer) == offers
  claim result.steps.sum(step => step.saved) == total(result.ledger.discounts)

  // An item that a multibuy, bundle price or add-on has discounted is in one of its bundles.
  claim every item in result.ledger.items {
    every saving in item.savings {
      any step in result.steps { explains(step, saving.offer, item) }
    }
  }

  var ledger = Ledger(cart.contents(products), allowed)
  var steps = List<Step>()
  for offer in offers {
    before = ledger.discount()
    outcome = try_offer(edit ledger, offer, cart)
    skipped = if outcome is :applied | :too_few_items { skipped_by(offer, ledger) } else { [] }
    steps.push(Step {
      offer,
      outcome,
      saved: ledger.discount() - before,
      to_pay: ledger.to_pay(),
      skipped,
    })
  }

  Checkout { ledger, steps }
}

pub spec fn explains(step: Step, offer: OfferId, item: Item) -> Bool {
  step.offer.id == offer and (bundle_size(step.offer.reward) is none or item.bundled_by == offer)
}

fn try_offer(edit ledger: Ledger, offer: Offer, cart: Cart) -> Outcome {
  claim identical(ledger.pairings, old ledger.pairings)
  claim ledger.items.map(item => item.product) == (old ledger.items).map(item => item.product)
  claim every at, item in ledger.items { item.follows((old ledger.items)[at], offer.id) }
  claim identical(ledger, old ledger) or keeps_bundle_terms(ledger, old ledger, offer)

  if not offer.is_on { return :switched_off }

  shortfalls = offer.conditions.filter_map(condition => shortfall(condition, cart, ledger))
  if not shortfalls.is_empty() { return :unmet(shortfalls) }
  if not ledger.items.any(item => offer.covers(item.product)) { return :nothing_covered }
  if ledger.rival(offer.id) is some(rival) { return :shut_out_by(rival) }
  if not rewards.has_enough_items(ledger, offer) { return :too_few_items }

  before = ledger.discount()
  rewards.apply(edit ledger, offer)
  if ledger.discount() > before { :applied } else { :saves_nothing }
}

fn skipped_by(offer: Offer, ledger: Ledger) -> List<Skipped> {
  var skipped = List<Skipped>()
  for position, item in ledger.items {
    if not offer.covers(item.product) or item.is_discounted_by(offer.id) { continue }
    obstacle = item.obstacle(offer.id, offer.reward.makes_bundles(), ledger.pairings)
    skipped.push(Skipped { position, obstacle })
  }

  skipped
}
