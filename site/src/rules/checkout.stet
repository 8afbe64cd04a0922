// Runs a cart past the offers, one after another, and notes what became of each one.
import ./cart { Cart }
import ./catalog { Product }
import ./conditions { Shortfall, shortfall }
import ./ledger { Item, Ledger, Obstacle, Saving, total }
import ./offer { Offer, OfferId }
import ./pairings { Pairings }
import ./receipt { saved_by }
import ./rewards
import ./terms {
  bundle_size, has_enough, is_covered, is_due, is_fair_turn, is_limited_turn, qualifies,
  stays_in_bounds,
}

part lemmas/checkout

pub type Outcome =
  | applied
  | switched_off
  | unmet(List<Shortfall>)
  | nothing_covered
  | shut_out_by(OfferId)
  | too_few_items
  | saves_nothing

// An item that an offer covers and didn't use. With no obstacle, it was simply left over.
pub data Skipped { position: Size, obstacle: Obstacle? }

// `held_back_from` is what the offer would have saved, if that was over its limit.
pub data Step {
  offer: Offer,
  outcome: Outcome,
  saved: Int,
  held_back_from: Int?,
  to_pay: Int,
  skipped: List<Skipped>,
}

// `history` has the ledger before each offer's turn, and after the last. Only the claims see it.
pub data Checkout { ledger: Ledger, steps: List<Step>, history: ProofOnly<List<Ledger>> }

pub fn check_out(cart: Cart, products: [Product], offers: [Offer], allowed: Pairings) -> Checkout {
  claim identical(result.ledger.pairings, allowed)
  claim result.ledger.items.map(item => item.product) == cart.contents(products)
  claim result.steps.map(step => step.offer) == offers
  claim result.steps.sum(step => step.saved) == total(result.ledger.discounts)

  spec contents = result.ledger.contents()
  claim follow_on(result.steps, contents.sum(product => product.price.units), result.ledger.owed())
  claim every step in result.steps { is_deserved(step, cart, contents) }
  claim every item in result.ledger.items { is_explained(item, result.steps) }
  claim every step in result.steps { is_within_limit(step.saved, step.offer) }

  // The cart goes from shelf prices to its receipt by one fair turn for each offer.
  claim result.history.size == offers.size + 1 and result.history[0].is_untouched()
  claim identical(result.history[offers.size], result.ledger)
  claim every earlier in result.history { earlier.contents() == contents }
  claim every turn, step in result.steps {
    reports(step, result.history[turn + 1], result.history[turn], cart)
  }

  var ledger = Ledger(cart.contents(products), allowed)
  var steps = List<Step>()
  var history: ProofOnly<List<Ledger>> = proof_only([ledger])
  for offer in offers {
    take_turn(edit ledger, edit steps, offer, cart)
    history = proof_only(history + [ledger])
  }

  Checkout { ledger, steps, history }
}

// Once every offer has had its turn, the items' savings from one of them are within its limit.
pub proof fn no_offer_takes_more_than_its_limit(
  cart: Cart,
  products: [Product],
  offers: [Offer],
  allowed: Pairings,
  turn: Size,
) {
  require turn < offers.size and offers.all_distinct(offer => offer.id)
  claim if offers[turn].limit is some(limit)
      and check_out(cart, products, offers, allowed) returns checkout {
    checkout.ledger.items.sum(item => saved_by(offers[turn].id, item.savings)) <= limit.units
  }

  if check_out(cart, products, offers, allowed) returns checkout {
    takes_only_in_its_turn(checkout, cart, turn, offers.size)
  }
}

fn take_turn(edit ledger: Ledger, edit steps: List<Step>, offer: Offer, cart: Cart) {
  proved require every item in ledger.items { is_explained(item, steps) }
  claim every item in ledger.items { is_explained(item, steps) }
  claim identical(ledger.pairings, old ledger.pairings)
    and ledger.contents() == old ledger.contents()
  claim steps.last() is some(step)
    and steps == old steps + [step]
    and step.offer == offer
    and step.saved == total(ledger.discounts) - total(old ledger.discounts)
    and step.to_pay == ledger.owed()
    and is_deserved(step, cart, ledger.contents())
    and is_within_limit(step.saved, offer)
    and reports(step, ledger, old ledger, cart)

  before = ledger.discount()
  (outcome, held_back_from) = try_within_limit(edit ledger, offer, cart)
  skipped = if outcome is :applied | :too_few_items { skipped_by(offer, ledger) } else { [] }
  steps.push(Step {
    offer,
    outcome,
    saved: ledger.discount() - before,
    held_back_from,
    to_pay: ledger.to_pay(),
    skipped,
  })
}

// The offer had a fair turn within its limit, and its step says what came of that.
pub spec fn reports(step: Step, after: Ledger, before: Ledger, cart: Cart) -> Bool {
  opaque
  is_limited_turn(after, before, step.offer, cart, step.held_back_from)
    and step.saved == total(after.discounts) - total(before.discounts)
    and (step.outcome is :applied | :saves_nothing)
      == (is_due(step.offer, cart, before) and has_enough(before, step.offer))
}

// Each offer starts from what the one before it left.
pub spec fn follow_on(steps: [Step], subtotal: Int, to_pay: Int) -> Bool {
  to_pay == (steps.last()?.to_pay else subtotal) and every turn, step in steps {
    step.to_pay + step.saved == if turn == 0 { subtotal } else { steps[turn - 1].to_pay }
  }
}

// An offer takes nothing unless it's switched on, and its conditions are met when its turn comes.
pub spec fn is_deserved(step: Step, cart: Cart, contents: [Product]) -> Bool {
  if step.outcome != :applied { return step.saved == 0 }
  step.saved > 0 and qualifies(step.offer, cart, contents, step.to_pay + step.saved)
}

pub spec fn is_within_limit(cents: Int, offer: Offer) -> Bool {
  if offer.limit is some(limit) { cents <= limit.units } else { true }
}

// Each saving comes from an offer that applied and that covers the item. If that's a multibuy, a
// bundle price or an add-on, the item is in one of its bundles.
pub spec fn is_explained(item: Item, steps: [Step]) -> Bool {
  every saving in item.savings {
    any step in steps { explains(step, saving.offer, item) }
  }
}

pub spec fn explains(step: Step, offer: OfferId, item: Item) -> Bool {
  step.offer.id == offer
    and step.outcome == :applied
    and is_covered(item.product, step.offer)
    and (bundle_size(step.offer.reward) is none or item.bundled_by == offer)
}

// What an offer's turn did to the ledger agrees with its outcome, with or without a limit.
spec fn bears_out(
  outcome: Outcome,
  after: Ledger,
  before: Ledger,
  offer: Offer,
  cart: Cart,
) -> Bool {
  identical(after.pairings, before.pairings)
    and after.contents() == before.contents()
    and (outcome is :applied | :saves_nothing)
      == (is_due(offer, cart, before) and has_enough(before, offer))
    and if outcome == :applied {
      qualifies(offer, cart, before.contents(), before.owed())
        and total(after.discounts) > total(before.discounts)
        and stays_in_bounds(after, before, offer)
    } else {
      identical(after, before)
    }
}

// Also returns what the offer would have saved, if its limit held it back.
fn try_within_limit(edit ledger: Ledger, offer: Offer, cart: Cart) -> (Outcome, Int?) {
  claim is_limited_turn(ledger, old ledger, offer, cart, result.1)
  claim is_within_limit(total(ledger.discounts) - total(old ledger.discounts), offer)
  claim bears_out(result.0, ledger, old ledger, offer, cart)

  limit = offer.limit else return (try_offer(edit ledger, offer, cart), none)

  before = copy ledger
  outcome = try_offer(edit ledger, offer, cart)
  in_full = ledger.discount() - before.discount()
  if in_full <= limit.units { return (outcome, none) }

  ledger.scale_down(before, offer.id, limit.units)
  (outcome, in_full)
}

// Gives the whole reward, whatever the offer's limit.
fn try_offer(edit ledger: Ledger, offer: Offer, cart: Cart) -> Outcome {
  claim is_fair_turn(ledger, old ledger, offer, cart)
  claim bears_out(result, ledger, old ledger, offer, cart)

  proof terms.enough_are_covered(ledger, offer)
  proof terms.too_few_are_owed_nothing(ledger, offer)
  if not offer.is_on { return :switched_off }

  shortfalls = offer.conditions.filter_map(condition => shortfall(condition, cart, ledger))
  if not shortfalls.is_empty() { return :unmet(shortfalls) }
  if not ledger.items.any(item => offer.covers(item.product)) { return :nothing_covered }
  if ledger.rival(offer.id) is some(rival) { return :shut_out_by(rival) }
  if not rewards.has_enough_items(ledger, offer) { return :too_few_items }

  before = ledger.discount()
  rewards.apply(edit ledger, offer)
  if ledger.discount() > before { :applied } else { :saves_nothing }
}

fn skipped_by(offer: Offer, ledger: Ledger) -> List<Skipped> {
  var skipped = List<Skipped>()
  for position, item in ledger.items {
    if not offer.covers(item.product) or item.is_discounted_by(offer.id) { continue }
    obstacle = item.obstacle(offer.id, offer.reward.makes_bundles(), ledger.pairings)
    skipped.push(Skipped { position, obstacle })
  }

  skipped
}
