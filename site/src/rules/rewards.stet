// How each kind of reward picks its items, and how much it asks the ledger to take off them.
import ./catalog { Target }
import ./ledger { Item, Ledger, bundling_chains }
import ./money { Percent, percent_of }
import ./offer { Count, Offer }
import ./terms { is_covered, is_named, keeps_bundle_terms, spares_uncovered }

pub fn apply(edit ledger: Ledger, offer: Offer) {
  proved require ledger.rival(offer.id) is none
  claim ledger.follows(old ledger, offer.id)
  claim spares_uncovered(ledger.items, old ledger.items, offer)

  // An offer that makes bundles takes nothing off an item that's already in one.
  claim if offer.reward.makes_bundles() { spares_bundled(ledger.items, old ledger.items) }

  // Each item that it discounts is put in one of its bundles, and each of those is full.
  claim keeps_bundle_terms(ledger, old ledger, offer)

  open = available(ledger, offer, offer.targets)
  match offer.reward {
    :percent_off(percent) =>
      ledger.take_off(offer.id, open, percent_of(ledger.price_of(open), percent))
    :amount_off(amount) => ledger.take_off(offer.id, open, amount.units)
    :amount_off_each(amount) => for at in open { ledger.take_off(offer.id, [at], amount.units) }
    :multibuy(paid, free) =>
      bundle_in_sets(edit ledger, offer, paid + free, prices => prices[paid..].sum())
    :bundle_price(size, price) =>
      bundle_in_sets(edit ledger, offer, size, prices => prices.sum() - price.units)
    :add_on(count, extras, percent) =>
      bundle_with_extras(edit ledger, offer, count, extras, percent)
  }
}

pub spec fn spares_bundled(after: [Item], before: [Item]) -> Bool {
  after.size == before.size
    and every at, item in before { item.bundled_by is none or after[at] == item }
}

// Whether there are enough free items for the reward to be given once.
pub fn has_enough_items(ledger: Ledger, offer: Offer) -> Bool {
  proved require ledger.rival(offer.id) is none

  open = available(ledger, offer, offer.targets).size
  match offer.reward {
    :percent_off(_) | :amount_off(_) | :amount_off_each(_) => open > 0
    :multibuy(paid, free) => open >= paid + free
    :bundle_price(size, _) => open >= size
    :add_on(count, extras, _) => {
      has_extra = not available(ledger, offer, extras).is_empty()
      open >= count and has_extra and available(ledger, offer, offer.targets + extras).size > count
    }
  }
}

// The positions of the items among `targets` that the offer is free to use, dearest first.
// Those that cost under `least` cents are left out.
fn available(ledger: Ledger, offer: Offer, targets: [Target], least: Int = 1) -> List<Size> {
  proved require ledger.rival(offer.id) is none
  claim ledger.permits(offer.id, result, offer.reward.makes_bundles())
  claim every at in result {
    is_named(ledger.items[at].product, targets)
      and not is_named(ledger.items[at].product, offer.exceptions)
  }

  var found = List<Size>()
  for at, item in ledger.items {
    is_wanted = item.product.is_in(targets) and not item.product.is_in(offer.exceptions)
    is_open = item.obstacle(offer.id, offer.reward.makes_bundles(), ledger.pairings) is none
    if is_wanted and is_open and item.paid >= least { found.push(at) }
  }

  found.sort_by(at => -ledger.items[at].paid)
  found
}

// Makes sets from the dearest items down, which saves the shopper the most. `saving_on` is given a
// set's prices, dearest first.
fn bundle_in_sets(edit ledger: Ledger, offer: Offer, size: Size, saving_on: fn([Int]) -> Int) {
  proved require size > 0 and offer.reward.makes_bundles() and ledger.rival(offer.id) is none
  claim ledger.has_only_bundled(old ledger, offer.id, size)
  claim spares_uncovered(ledger.items, old ledger.items, offer)

  var open = available(ledger, offer, offer.targets)
  while open.size >= size {
    invariant ledger.permits(offer.id, open, true)
    invariant ledger.has_only_bundled(old ledger, offer.id, size)

    members = copy open[..size]
    open.remove_range(0, size)
    spec before = ledger
    ledger.bundle(offer.id, members, saving_on(members.map(at => ledger.items[at].paid)))
    proof bundling_chains(old ledger, before, ledger, offer.id, size)
  }
}

// Makes bundles of `count` items that are bought, and one extra that's discounted.
fn bundle_with_extras(
  edit ledger: Ledger,
  offer: Offer,
  count: Count,
  extras: [Target],
  percent: Percent,
) {
  proved require offer.reward == :add_on(count, extras, percent) and ledger.rival(offer.id) is none
  claim ledger.has_only_bundled(old ledger, offer.id, count + 1)
  claim spares_uncovered(ledger.items, old ledger.items, offer)

  // An extra that's too cheap to save a cent would waste the items that were bought with it.
  var to_buy = available(ledger, offer, offer.targets)
  var to_add = available(ledger, offer, extras, least: money.least_that_saves(percent))

  // An item that could be on either side is kept until last, in case the other side needs it.
  to_buy.sort_by(at => ledger.items[at].product.is_in(extras))
  to_add.sort_by(at => ledger.items[at].product.is_in(offer.targets))

  while to_buy.size >= count {
    invariant ledger.permits(offer.id, to_buy, true) and ledger.permits(offer.id, to_add, true)
    invariant ledger.has_only_bundled(old ledger, offer.id, count + 1)
    invariant every at in to_buy { is_covered((old ledger.items)[at].product, offer) }
    invariant every at in to_add { is_covered((old ledger.items)[at].product, offer) }
    invariant spares_uncovered(ledger.items, old ledger.items, offer)

    extra = to_add.first_where(at => not to_buy[..count].has(at)) else break
    members = to_buy[..count] + [extra]
    to_buy.retain(at => not members.has(at))
    to_add.retain(at => not members.has(at))
    spec before = ledger
    ledger.bundle(offer.id, members, percent_of(ledger.items[extra].paid, percent))
    proof bundling_chains(old ledger, before, ledger, offer.id, members.size)
  }
}
