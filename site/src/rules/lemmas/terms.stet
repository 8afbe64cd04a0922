part of terms

pub proof fn too_few_are_owed_nothing(ledger: Ledger, offer: Offer) {
  claim has_enough(ledger, offer) or gives_reward(ledger, ledger, offer)

  prove every bundles: List<Bundle> {
    if could_make(bundles, ledger, offer) and bundles.size > 0 { has_enough(ledger, offer) }
  } by {
    a_bundle_is_enough(bundles[0], ledger, offer)
  }
}

proof fn a_bundle_is_enough(bundle: Bundle, ledger: Ledger, offer: Offer) {
  require is_add_on_bundle(bundle, ledger, offer) and has_no_repeats(bundle.members)
  claim has_enough(ledger, offer)

  :add_on(count, extras, _) = offer.reward else return
  allowed = ledger.pairings
  each_is_counted(
    ledger.items,
    item => is_open(item, offer, offer.targets, allowed),
    bundle.members[..count],
  )
  each_is_counted(
    ledger.items,
    item => is_open(item, offer, offer.targets, allowed) or is_open(item, offer, extras, allowed),
    bundle.members,
  )
}

proof fn each_is_counted(items: [Item], is_counted: fn(Item) -> Bool, positions: [Size]) {
  require has_no_repeats(positions)
    and every at in positions { at < items.size and is_counted(items[at]) }
  claim items.count(is_counted) >= positions.size

  if positions.is_empty() { return }
  last = items.size - 1
  match positions.find(last) {
    some(turn) => each_is_counted(items[..last], is_counted, positions.without(turn))
    none => each_is_counted(items[..last], is_counted, positions)
  }
}

pub proof fn a_bundle_can_be_made(bundle: Bundle, before: Ledger, now: Ledger, offer: Offer) {
  require is_add_on_bundle(bundle, before, offer) and has_no_repeats(bundle.members)
  require now.follows(before, offer.id)
  require every at in bundle.members { now.items.get(at) == before.items.get(at) }
  claim now.permits(offer.id, bundle.members, true)
  claim every at in bundle.members { is_covered(now.items[at].product, offer) }
  claim 0 < bundle.cents <= bundle.members.sum(at => now.items[at].paid)
}

pub proof fn enough_are_covered(ledger: Ledger, offer: Offer) {
  claim if has_enough(ledger, offer) {
    any item in ledger.items { is_covered(item.product, offer) }
  }
}

pub proof fn either_side_counts(ledger: Ledger, offer: Offer, extras: [Target]) {
  spec allowed = ledger.pairings
  claim open_prices(ledger, offer, offer.targets + extras).size == ledger.items.count(
    item => is_open(item, offer, offer.targets, allowed) or is_open(item, offer, extras, allowed)
  )
}

// Other offers only lower prices and close items.
pub proof fn going_first_is_no_worse(offer: Offer, cart: Cart, fresh: Ledger, later: Ledger) {
  require fresh.is_untouched() and fresh.contents() == later.contents()
  claim if is_due(offer, cart, later) { is_due(offer, cart, fresh) }
  claim if has_enough(later, offer) { has_enough(fresh, offer) }

  fewer_are_open(offer, offer.targets, fresh, later)
  if offer.reward is :add_on(_, extras, _) {
    fewer_are_open(offer, extras, fresh, later)
    fewer_are_open(offer, offer.targets + extras, fresh, later)
    either_side_counts(fresh, offer, extras)
  }
}

proof fn fewer_are_open(offer: Offer, targets: [Target], fresh: Ledger, later: Ledger) {
  require fresh.is_untouched() and fresh.contents() == later.contents()
  claim open_prices(later, offer, targets).size <= open_prices(fresh, offer, targets).size
}
