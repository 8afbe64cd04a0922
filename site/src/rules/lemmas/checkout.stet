part of checkout

// What one offer has taken off these items, as their receipt lists it.
spec fn taken_by(offer: OfferId, items: [Item]) -> Int {
  items.sum(item => saved_by(offer, item.savings))
}

// In these first turns, an offer has taken nothing before its own, and what its step says after.
proof fn takes_only_in_its_turn(checkout: Checkout, cart: Cart, own: Size, turns: Size) {
  require own < checkout.steps.size and turns <= checkout.steps.size
  require checkout.history.size == checkout.steps.size + 1 and checkout.history[0].is_untouched()
  require every turn, step in checkout.steps {
    reports(step, checkout.history[turn + 1], checkout.history[turn], cart)
      and (turn == own or step.offer.id != checkout.steps[own].offer.id)
  }

  claim taken_by(checkout.steps[own].offer.id, checkout.history[turns].items)
    == if turns > own { checkout.steps[own].saved } else { 0 }

  if turns == 0 { return }
  takes_only_in_its_turn(checkout, cart, own, turns - 1)
  (after, before, step) =
    (checkout.history[turns], checkout.history[turns - 1], checkout.steps[turns - 1])
  a_turn_is_its_offers(step, after, before, cart, checkout.steps[own].offer.id)
}

proof fn a_turn_is_its_offers(step: Step, after: Ledger, before: Ledger, cart: Cart, id: OfferId) {
  require reports(step, after, before, cart)
  claim taken_by(id, after.items) - taken_by(id, before.items)
    == if id == step.offer.id { step.saved } else { 0 }

  if identical(after, before) { return }
  items_gain(after.items, before.items, step.offer.id, id)
}

proof fn items_gain(after: [Item], before: [Item], offer: OfferId, id: OfferId) {
  require after.size == before.size and every at, item in after { item.follows(before[at], offer) }

  spec gain = after.sum(item => total(item.savings)) - before.sum(item => total(item.savings))
  claim taken_by(id, after) - taken_by(id, before) == if id == offer { gain } else { 0 }

  if after.is_empty() { return }
  last = after.size - 1
  items_gain(after[..last], before[..last], offer, id)
  savings_gain(after[last].savings, before[last].savings, offer, id)
}

proof fn savings_gain(after: [Saving], before: [Saving], offer: OfferId, id: OfferId) {
  require after.size >= before.size and every at, saving in after {
    if at < before.size { saving == before[at] } else { saving.offer == offer }
  }

  claim saved_by(id, after) - saved_by(id, before)
    == if id == offer { total(after) - total(before) } else { 0 }

  if after.size > before.size { savings_gain(after[..after.size - 1], before, offer, id) }
}
