// What an offer promises, said plainly for the claims. None of this is built. Keep it apart from
// the code that it judges, however alike they look, so that one slip can't change both.
import ./cart { Cart }
import ./catalog { Product, Target }
import ./ledger { Bundle, Item, Ledger, are_disjoint, has_no_repeats, total }
import ./offer { Condition, Offer, Reward }
import ./pairings { Pairings }

part lemmas/terms

pub spec fn is_named(product: Product, targets: [Target]) -> Bool {
  any target in targets {
    target == :everything or target == :category(product.category) or target == :product(product.id)
  }
}

pub spec fn is_covered(product: Product, offer: Offer) -> Bool {
  if is_named(product, offer.exceptions) { return false }
  match offer.reward {
    :add_on(_, extras, _) => is_named(product, offer.targets) or is_named(product, extras)
    else => is_named(product, offer.targets)
  }
}

pub spec fn spares_uncovered(after: [Item], before: [Item], offer: Offer) -> Bool {
  after.size == before.size
    and every at, item in before { is_covered(item.product, offer) or after[at] == item }
}

// `to_pay` is what the cart comes to when the offer's turn begins.
pub spec fn is_met(condition: Condition, cart: Cart, contents: [Product], to_pay: Int) -> Bool {
  match condition {
    :spend(least, :after_earlier_offers) => to_pay >= least.units
    :spend(least, :at_shelf_prices) => contents.sum(product => product.price.units) >= least.units
    :contains(count, targets) => contents.count(product => is_named(product, targets)) >= count
    :coupon(code) => cart.coupons.has(code)
    :member => cart.is_member
  }
}

pub spec fn qualifies(offer: Offer, cart: Cart, contents: [Product], to_pay: Int) -> Bool {
  offer.is_on and every condition in offer.conditions { is_met(condition, cart, contents, to_pay) }
}

// How many items go into each bundle, or none for a reward that makes no bundles.
pub spec fn bundle_size(reward: Reward) -> Int? {
  match reward {
    :percent_off(_) | :amount_off_each(_) | :amount_off(_) => none
    :multibuy(paid, free) => paid + free
    :bundle_price(size, _) => size
    :add_on(count, _, _) => count + 1
  }
}

pub spec fn keeps_bundle_terms(after: Ledger, before: Ledger, offer: Offer) -> Bool {
  match bundle_size(offer.reward) {
    none => after.bundles == before.bundles
    some(size) => after.has_only_bundled(before, offer.id, size)
  }
}

// Whether an offer that has applied is set to Never with this one.
pub spec fn is_shut_out(offer: Offer, ledger: Ledger) -> Bool {
  any other in ledger.discounts {
    other.offer != offer.id and ledger.pairings.between(offer.id, other.offer) == :exclusive
  }
}

// Whether the offer may use this item as one of `targets`.
pub spec fn is_open(item: Item, offer: Offer, targets: [Target], allowed: Pairings) -> Bool {
  opaque
  is_named(item.product, targets)
    and not is_named(item.product, offer.exceptions)
    and item.paid > 0
    and (bundle_size(offer.reward) is none or item.bundled_by is none)
    and every saving in item.savings {
      saving.offer == offer.id or allowed.between(offer.id, saving.offer) == :stack
    }
}

pub spec fn open_prices(ledger: Ledger, offer: Offer, targets: [Target]) -> [Int] {
  opaque

  claim result.size == ledger.items.count(item => is_open(item, offer, targets, ledger.pairings))

  dearest_first(
    ledger.items
      .filter(item => is_open(item, offer, targets, ledger.pairings))
      .map(item => item.paid)
  )
}

// Whether enough items are open for the reward to be given once.
pub spec fn has_enough(ledger: Ledger, offer: Offer) -> Bool {
  open = open_prices(ledger, offer, offer.targets).size
  match offer.reward {
    :add_on(count, extras, _) => open >= count
      and open_prices(ledger, offer, extras).size > 0
      and ledger.items.count(
        item => is_open(item, offer, offer.targets, ledger.pairings)
          or is_open(item, offer, extras, ledger.pairings)
      ) > count
    else => open >= (bundle_size(offer.reward) else 1)
  }
}

pub spec fn is_due(offer: Offer, cart: Cart, ledger: Ledger) -> Bool {
  qualifies(offer, cart, ledger.contents(), ledger.owed()) and not is_shut_out(offer, ledger)
}

// All that an offer's turn may do, and all that it has to, before its limit is looked at.
pub spec fn is_fair_turn(after: Ledger, before: Ledger, offer: Offer, cart: Cart) -> Bool {
  opaque
  if not is_due(offer, cart, before) { return identical(after, before) }
  stays_in_bounds(after, before, offer) and gives_reward(after, before, offer)
}

pub spec fn stays_in_bounds(after: Ledger, before: Ledger, offer: Offer) -> Bool {
  after.follows(before, offer.id)
    and spares_uncovered(after.items, before.items, offer)
    and keeps_bundle_terms(after, before, offer)
}

// `full` is what the offer's turn leaves with no limit. That stands unless it's over the limit, and
// then the offer gives exactly the limit, and says what it was held back from.
pub spec fn keeps_limit(
  after: Ledger,
  full: Ledger,
  before: Ledger,
  offer: Offer,
  held_back_from: Int?,
) -> Bool {
  opaque
  due = total(full.discounts) - total(before.discounts)
  if offer.limit is some(limit) and due > limit.units {
    held_back_from is some(cents)
      and cents == due
      and total(after.discounts) - total(before.discounts) == limit.units
      and after.is_scaled_from(full, before, offer.id)
      and stays_in_bounds(after, before, offer)
  } else {
    held_back_from is none and identical(after, full)
  }
}

pub spec fn is_limited_turn(
  after: Ledger,
  before: Ledger,
  offer: Offer,
  cart: Cart,
  held_back_from: Int?,
) -> Bool {
  opaque
  any full: Ledger {
    is_fair_turn(full, before, offer, cart)
      and keeps_limit(after, full, before, offer, held_back_from)
  }
}

// What the shopper is owed by an offer that's due.
pub spec fn gives_reward(after: Ledger, before: Ledger, offer: Offer) -> Bool {
  saved = total(after.discounts) - total(before.discounts)
  prices = open_prices(before, offer, offer.targets)
  match offer.reward {
    :percent_off(percent) => -50 < saved * 100 - prices.sum() * percent <= 50
    :amount_off(amount) => saved == min(amount.units, prices.sum())
    :amount_off_each(amount) => saved == prices.sum(price => min(amount.units, price))
    :multibuy(paid, free) => saved == saving_in_sets(prices, paid + free, paid, 0)
      and after.bundles.size - before.bundles.size == prices.size / (paid + free)
    :bundle_price(size, price) => saved == saving_in_sets(prices, size, 0, price.units)
    :add_on(_, _, _) => makes_best_set(after, before, offer)
  }
}

// An add-on has made the best set of bundles, and has saved just what they do.
pub spec fn makes_best_set(after: Ledger, before: Ledger, offer: Offer) -> Bool {
  if after.bundles.size < before.bundles.size { return false }
  made = after.bundles[before.bundles.size..]
  total(after.discounts) - total(before.discounts) == made.sum(it => it.cents)
    and is_best_set(made, before, offer)
}

pub spec fn is_best_set(bundles: [Bundle], ledger: Ledger, offer: Offer) -> Bool {
  opaque
  could_make(bundles, ledger, offer) and every other: List<Bundle> {
    if could_make(other, ledger, offer) { not beats(other, bundles) }
  }
}

// It saves more, or as much in more bundles.
pub spec fn beats(bundles: [Bundle], other: [Bundle]) -> Bool {
  more = bundles.sum(it => it.cents) - other.sum(it => it.cents)
  more > 0 or (more == 0 and bundles.size > other.size)
}

pub spec fn could_make(bundles: [Bundle], ledger: Ledger, offer: Offer) -> Bool {
  are_disjoint(bundles) and every bundle in bundles { is_add_on_bundle(bundle, ledger, offer) }
}

// The extra is the last of its members, and has to save a cent. If it and an item that's bought
// each fit both sides, it isn't the dearer of the two.
pub spec fn is_add_on_bundle(bundle: Bundle, ledger: Ledger, offer: Offer) -> Bool {
  opaque
  :add_on(count, extras, percent) = offer.reward else return false
  if bundle.offer != offer.id or bundle.members.size != count + 1 { return false }
  if any at in bundle.members { at >= ledger.items.size } { return false }

  extra = ledger.items[bundle.members[count]]
  is_open(extra, offer, extras, ledger.pairings)
    and bundle.cents > 0
    and -50 < bundle.cents * 100 - extra.paid * percent <= 50
    and every at in bundle.members[..count] {
      bought = ledger.items[at]
      fit_both = is_named(bought.product, extras) and is_named(extra.product, offer.targets)
      is_open(bought, offer, offer.targets, ledger.pairings)
        and not (fit_both and extra.paid > bought.paid)
    }
}

pub spec fn dearest_first(prices: [Int]) -> [Int] {
  opaque

  claim is_permutation(result, prices)
  claim every at in 1..result.size { result[at - 1] >= result[at] }

  prices.sorted().reversed()
}

// In each full set, the first `kept` prices are paid, and the rest cost at most `charge` together.
pub spec fn saving_in_sets(prices: [Int], size: Int, kept: Int, charge: Int) -> Int {
  if not 0 <= kept < size <= prices.size { return 0 }
  max(prices[kept..size].sum() - charge, 0) + saving_in_sets(prices[size..], size, kept, charge)
}
