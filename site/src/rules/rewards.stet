// How each kind of reward picks its items, and how much it asks the ledger to take off them.
import ./add_on { Sides }
import ./catalog { Target }
import ./ledger { Item, Ledger, bundling_chains, has_no_repeats, total }
import ./money { Percent, percent_of }
import ./offer { Count, Offer, OfferId }
import ./terms {
  gives_reward, has_enough, is_covered, is_named, keeps_bundle_terms, open_prices, makes_best_set,
  saving_in_sets, spares_uncovered,
}

pub fn apply(edit ledger: Ledger, offer: Offer) {
  proved require ledger.rival(offer.id) is none
  claim ledger.follows(old ledger, offer.id)
  claim spares_uncovered(ledger.items, old ledger.items, offer)

  // An offer that makes bundles takes nothing off an item that's already in one. Each item that it
  // discounts is put in one of its bundles, and each of those is full.
  claim keeps_bundle_terms(ledger, old ledger, offer)

  // It gives what's due.
  claim gives_reward(ledger, old ledger, offer)

  open = available(ledger, offer, offer.targets)
  match offer.reward {
    :percent_off(percent) =>
      ledger.take_off(offer.id, open, percent_of(ledger.price_of(open), percent))
    :amount_off(amount) => ledger.take_off(offer.id, open, amount.units)
    :amount_off_each(amount) => take_off_each(edit ledger, offer.id, open, amount.units)
    :multibuy(paid, free) => bundle_in_sets(edit ledger, offer, paid + free, paid, 0)
    :bundle_price(size, price) => bundle_in_sets(edit ledger, offer, size, 0, price.units)
    :add_on(count, extras, percent) =>
      bundle_with_extras(edit ledger, offer, count, extras, percent)
  }
}

// Whether there are enough free items for the reward to be given once.
pub fn has_enough_items(ledger: Ledger, offer: Offer) -> Bool {
  proved require ledger.rival(offer.id) is none
  claim result == has_enough(ledger, offer)

  open = available(ledger, offer, offer.targets).size
  match offer.reward {
    :percent_off(_) | :amount_off(_) | :amount_off_each(_) => open > 0
    :multibuy(paid, free) => open >= paid + free
    :bundle_price(size, _) => open >= size
    :add_on(count, extras, _) => {
      proof terms.either_side_counts(ledger, offer, extras)
      has_extra = not available(ledger, offer, extras).is_empty()
      open >= count and has_extra and available(ledger, offer, offer.targets + extras).size > count
    }
  }
}

// The positions of the items among `targets` that the offer is free to use, dearest first.
fn available(ledger: Ledger, offer: Offer, targets: [Target]) -> List<Size> {
  proved require ledger.rival(offer.id) is none
  claim ledger.permits(offer.id, result, offer.reward.makes_bundles())
  claim every at in result {
    is_named(ledger.items[at].product, targets)
      and not is_named(ledger.items[at].product, offer.exceptions)
  }

  claim every at, item in ledger.items {
    result.has(at) == terms.is_open(item, offer, targets, ledger.pairings)
  }

  claim add_on.is_dearest_first(result, ledger.items)
  spec prices = result.map(at => ledger.items[at].paid)
  claim prices == open_prices(ledger, offer, targets)

  var found = List<Size>()
  for at, item in ledger.items {
    invariant has_no_repeats(found) and every earlier in found { earlier < at }

    // Without this, the proof that these are the open items' prices takes a long search.
    invariant found.map(it => ledger.items[it].paid)
      == ledger.items[..at]
        .filter(it => terms.is_open(it, offer, targets, ledger.pairings))
        .map(it => it.paid)

    is_wanted = item.product.is_in(targets) and not item.product.is_in(offer.exceptions)
    is_open = item.obstacle(offer.id, offer.reward.makes_bundles(), ledger.pairings) is none
    if is_wanted and is_open { found.push(at) }
  }

  spec unsorted = found.map(at => ledger.items[at].paid)
  spec open = ledger.items.filter(item => terms.is_open(item, offer, targets, ledger.pairings))
  prove unsorted == open.map(item => item.paid)
  found.sort_by(at => -ledger.items[at].paid)
  prove has_no_repeats(found)
  spec sorted = found.map(at => ledger.items[at].paid)
  prove sorted == open_prices(ledger, offer, targets) by {
    prove is_permutation(sorted, unsorted)
    prove is_permutation(sorted, open_prices(ledger, offer, targets))
    permutation_sorted(sorted, open_prices(ledger, offer, targets), (a, b) => a > b)
  }

  found
}

fn take_off_each(edit ledger: Ledger, offer: OfferId, open: [Size], cents: Int) {
  proved require ledger.permits(offer, open, false) and cents >= 0
  claim ledger.follows(old ledger, offer) and ledger.bundles == old ledger.bundles
  claim every at, item in ledger.items { open.has(at) or item == (old ledger.items)[at] }
  spec prices = open.map(at => (old ledger.items)[at].paid)
  claim total(ledger.discounts)
    == total(old ledger.discounts) + prices.sum(price => min(cents, price))

  for turn, at in open {
    invariant ledger.follows(old ledger, offer)
    invariant every other, item in ledger.items {
      open[..turn].has(other) or item == (old ledger.items)[other]
    }

    invariant total(ledger.discounts)
      == total(old ledger.discounts) + prices[..turn].sum(price => min(cents, price))

    ledger.take_off(offer, [at], cents)
  }
}

// Makes sets from the dearest items down, which saves the shopper the most. In each, the dearest
// `kept` items keep their price, and the rest cost `charge` between them.
fn bundle_in_sets(edit ledger: Ledger, offer: Offer, size: Size, kept: Size, charge: Int) {
  proved require kept < size
    and charge >= 0
    and offer.reward.makes_bundles()
    and ledger.rival(offer.id) is none
  claim ledger.has_only_bundled(old ledger, offer.id, size)
  claim spares_uncovered(ledger.items, old ledger.items, offer)
  spec prices = open_prices(old ledger, offer, offer.targets)
  claim if charge == 0 {
    ledger.bundles.size == old ledger.bundles.size + prices.size / size
  }

  spec due = saving_in_sets(prices, size, kept, charge)
  claim total(ledger.discounts) == total(old ledger.discounts) + due

  var open = available(ledger, offer, offer.targets)
  while open.size >= size {
    invariant if charge == 0 {
      open.size + (ledger.bundles.size - old ledger.bundles.size) * size == prices.size
    }

    invariant total(old ledger.discounts) + due - total(ledger.discounts)
      == saving_in_sets(open.map(at => ledger.items[at].paid), size, kept, charge)
    invariant ledger.permits(offer.id, open, true)
    invariant ledger.has_only_bundled(old ledger, offer.id, size)

    spec left = open.map(at => ledger.items[at].paid)
    members = copy open[..size]
    open.remove_range(0, size)
    spec before = ledger
    prove every at in members { ledger.items[at].paid > 0 }
    prove 0
      < members[kept..].sum(at => ledger.items[at].paid)
      <= members.sum(at => ledger.items[at].paid)
    prove members[kept..].map(at => ledger.items[at].paid) == left[kept..size]
    ledger.bundle(offer.id, members, ledger.price_of(members[kept..]) - charge)
    prove open.map(at => ledger.items[at].paid) == left[size..]
    proof bundling_chains(old ledger, before, ledger, offer.id, size)
  }
}

// Makes bundles of `count` items that are bought, and one extra that's discounted.
fn bundle_with_extras(
  edit ledger: Ledger,
  offer: Offer,
  count: Count,
  extras: [Target],
  percent: Percent,
) {
  proved require offer.reward == :add_on(count, extras, percent) and ledger.rival(offer.id) is none
  claim ledger.has_only_bundled(old ledger, offer.id, count + 1)
  claim spares_uncovered(ledger.items, old ledger.items, offer)
  claim makes_best_set(ledger, old ledger, offer)

  best = add_on.best_bundles(sides_of(ledger, offer, extras), ledger, offer, count, percent)
  for turn, bundle in best {
    invariant ledger.has_only_bundled(old ledger, offer.id, count + 1)
    invariant ledger.bundles == old ledger.bundles + best[..turn]
    invariant total(ledger.discounts)
      == total(old ledger.discounts) + best[..turn].sum(it => it.cents)

    proof terms.a_bundle_can_be_made(bundle, old ledger, ledger, offer)
    ledger.bundle(offer.id, bundle.members, bundle.cents)
  }
}

fn sides_of(ledger: Ledger, offer: Offer, extras: [Target]) -> Sides {
  proved require ledger.rival(offer.id) is none
  proved require offer.reward is :add_on(_, named, _) and named == extras
  claim result.sorts_out(ledger, offer)

  to_buy = available(ledger, offer, offer.targets)
  to_add = available(ledger, offer, extras)
  Sides {
    only_bought: to_buy.filter(at => not ledger.items[at].product.is_in(extras)),
    both: to_buy.filter(at => ledger.items[at].product.is_in(extras)),
    only_extra: to_add.filter(at => not ledger.items[at].product.is_in(offer.targets)),
  }
}
