part of rewards

proof fn the_rest_is_usable(
  positions: [Size],
  members: [Size],
  before: Ledger,
  after: Ledger,
  offer: Offer,
) {
  require is_usable(positions, before, offer) and after.follows(before, offer.id)
  require every at, item in after.items { members.has(at) or item == before.items[at] }
  claim is_usable(positions.filter(at => not members.has(at)), after, offer)
}

// If every extra were among the first items to buy, so would every item that's of use, and there
// are too many of those.
proof fn an_extra_is_left(
  ledger: Ledger,
  offer: Offer,
  count: Count,
  extras: [Target],
  percent: Percent,
  to_buy: [Size],
  to_add: [Size],
) {
  require is_add_on_due(ledger, offer, count, extras, percent) and to_buy.size >= count
  require every at in to_buy { at < ledger.items.size }
  require every at, item in ledger.items {
    to_buy.has(at) == terms.is_open(item, offer, offer.targets, ledger.pairings)
      and to_add.has(at) == terms.is_worth_adding(item, offer, extras, percent, ledger.pairings)
  }

  require every later, at in to_buy {
    every earlier in 0..later {
      is_named(ledger.items[at].product, extras)
        or not is_named(ledger.items[to_buy[earlier]].product, extras)
    }
  }

  claim any at in to_add { not to_buy[..count].has(at) }

  if every at in to_add { to_buy[..count].has(at) } {
    prove any turn in 0..count { is_named(ledger.items[to_buy[turn]].product, extras) }

    // The items that fit both sides come last, so none of those that follow is only for buying.
    prove every turn in count..to_buy.size { is_named(ledger.items[to_buy[turn]].product, extras) }
    count_within(
      ledger.items,
      item => terms.is_of_use(item, offer, extras, percent, ledger.pairings),
      to_buy[..count],
    )
  }
}

proof fn count_within(items: [Item], is_counted: fn(Item) -> Bool, positions: [Size]) {
  require every at, item in items { positions.has(at) or not is_counted(item) }
  claim items.count(is_counted) <= positions.size

  if items.is_empty() { return }
  last = items.size - 1
  match positions.find(last) {
    some(turn) => count_within(items[..last], is_counted, positions.without(turn))
    none => count_within(items[..last], is_counted, positions)
  }
}
