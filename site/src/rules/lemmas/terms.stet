part of terms

pub proof fn too_few_are_owed_nothing(ledger: Ledger, offer: Offer) {
  claim has_enough(ledger, offer) or gives_reward(ledger, ledger, offer)
}

pub proof fn enough_are_covered(ledger: Ledger, offer: Offer) {
  claim if has_enough(ledger, offer) {
    any item in ledger.items { is_covered(item.product, offer) }
  }
}

pub proof fn either_side_counts(ledger: Ledger, offer: Offer, extras: [Target]) {
  spec allowed = ledger.pairings
  claim open_prices(ledger, offer, offer.targets + extras).size == ledger.items.count(
    item => is_open(item, offer, offer.targets, allowed) or is_open(item, offer, extras, allowed)
  )
}

// Other offers only lower prices and close items.
pub proof fn going_first_is_no_worse(offer: Offer, cart: Cart, fresh: Ledger, later: Ledger) {
  require fresh.is_untouched() and fresh.contents() == later.contents()
  claim if is_due(offer, cart, later) { is_due(offer, cart, fresh) }
  claim if has_enough(later, offer) { has_enough(fresh, offer) }

  fewer_are_open(offer, offer.targets, fresh, later)
  if offer.reward is :add_on(_, extras, _) {
    fewer_are_open(offer, extras, fresh, later)
    fewer_are_open(offer, offer.targets + extras, fresh, later)
    either_side_counts(fresh, offer, extras)
  }
}

proof fn fewer_are_open(offer: Offer, targets: [Target], fresh: Ledger, later: Ledger) {
  require fresh.is_untouched() and fresh.contents() == later.contents()
  claim open_prices(later, offer, targets).size <= open_prices(fresh, offer, targets).size
}
