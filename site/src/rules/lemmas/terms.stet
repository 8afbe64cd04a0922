part of terms

pub proof fn too_few_are_owed_nothing(ledger: Ledger, offer: Offer) {
  claim has_enough(ledger, offer) or gives_reward(ledger, ledger, offer)
}

pub proof fn enough_are_covered(ledger: Ledger, offer: Offer) {
  claim if has_enough(ledger, offer) {
    any item in ledger.items { is_covered(item.product, offer) }
  }
}

pub proof fn either_side_counts(ledger: Ledger, offer: Offer, extras: [Target]) {
  spec allowed = ledger.pairings
  claim open_prices(ledger, offer, offer.targets + extras).size == ledger.items.count(
    item => is_open(item, offer, offer.targets, allowed) or is_open(item, offer, extras, allowed)
  )

  prove every item in ledger.items {
    is_named(item.product, offer.targets + extras)
      == (is_named(item.product, offer.targets) or is_named(item.product, extras))
  }

  count_same(
    ledger.items,
    item => is_open(item, offer, offer.targets + extras, allowed),
    item => is_open(item, offer, offer.targets, allowed) or is_open(item, offer, extras, allowed),
  )
}

// Other offers only lower prices and close items.
pub proof fn going_first_is_no_worse(offer: Offer, cart: Cart, fresh: Ledger, later: Ledger) {
  require fresh.is_untouched() and fresh.contents() == later.contents()
  claim if is_due(offer, cart, later) { is_due(offer, cart, fresh) }
  claim if has_enough(later, offer) { has_enough(fresh, offer) }

  prove later.owed() <= fresh.owed()

  fewer_are_open(offer, offer.targets, fresh, later)
  if offer.reward is :add_on(_, extras, _) {
    fewer_are_open(offer, extras, fresh, later)
    fewer_are_open(offer, offer.targets + extras, fresh, later)
    either_side_counts(fresh, offer, extras)
    either_side_counts(later, offer, extras)
  }
}

proof fn fewer_are_open(offer: Offer, targets: [Target], fresh: Ledger, later: Ledger) {
  require fresh.is_untouched() and fresh.contents() == later.contents()
  claim open_prices(later, offer, targets).size <= open_prices(fresh, offer, targets).size

  prove every at, item in later.items {
    item.product == fresh.items[at].product and item.paid <= fresh.items[at].paid
  }

  prove every at, item in later.items {
    is_open(fresh.items[at], offer, targets, fresh.pairings)
      or not is_open(item, offer, targets, later.pairings)
  }

  prove every size in 0..=later.items.size {
    later.items[..size].count(item => is_open(item, offer, targets, later.pairings))
      <= fresh.items[..size].count(item => is_open(item, offer, targets, fresh.pairings))
  }
}
