// What an offer promises, said plainly for the claims. None of this is built. Keep it apart from
// the code that it judges, however alike they look, so that one slip can't change both.
import ./cart { Cart }
import ./catalog { Product, Target }
import ./ledger { Bundle, Item, Ledger, total }
import ./offer { Condition, Offer, Reward }
import ./pairings { Pairings }

part lemmas/terms

pub spec fn is_named(product: Product, targets: [Target]) -> Bool {
  any target in targets {
    target == :everything or target == :category(product.category) or target == :product(product.id)
  }
}

pub spec fn is_covered(product: Product, offer: Offer) -> Bool {
  if is_named(product, offer.exceptions) { return false }
  match offer.reward {
    :add_on(_, extras, _) => is_named(product, offer.targets) or is_named(product, extras)
    else => is_named(product, offer.targets)
  }
}

pub spec fn spares_uncovered(after: [Item], before: [Item], offer: Offer) -> Bool {
  after.size == before.size
    and every at, item in before { is_covered(item.product, offer) or after[at] == item }
}

// `to_pay` is what the cart comes to when the offer's turn begins.
pub spec fn is_met(condition: Condition, cart: Cart, contents: [Product], to_pay: Int) -> Bool {
  match condition {
    :spend(least, :after_earlier_offers) => to_pay >= least.units
    :spend(least, :at_shelf_prices) => contents.sum(product => product.price.units) >= least.units
    :contains(count, targets) => contents.count(product => is_named(product, targets)) >= count
    :coupon(code) => cart.coupons.has(code)
    :member => cart.is_member
  }
}

pub spec fn qualifies(offer: Offer, cart: Cart, contents: [Product], to_pay: Int) -> Bool {
  offer.is_on and every condition in offer.conditions { is_met(condition, cart, contents, to_pay) }
}

// How many items go into each bundle, or none for a reward that makes no bundles.
pub spec fn bundle_size(reward: Reward) -> Int? {
  match reward {
    :percent_off(_) | :amount_off_each(_) | :amount_off(_) => none
    :multibuy(paid, free) => paid + free
    :bundle_price(size, _) => size
    :add_on(count, _, _) => count + 1
  }
}

pub spec fn keeps_bundle_terms(after: Ledger, before: Ledger, offer: Offer) -> Bool {
  match bundle_size(offer.reward) {
    none => after.bundles == before.bundles
    some(size) => after.has_only_bundled(before, offer.id, size)
  }
}

// Whether an offer that has applied is set to Never with this one.
pub spec fn is_shut_out(offer: Offer, ledger: Ledger) -> Bool {
  any other in ledger.discounts {
    other.offer != offer.id and ledger.pairings.between(offer.id, other.offer) == :exclusive
  }
}

// Whether the offer may use this item as one of `targets`.
pub spec fn is_open(item: Item, offer: Offer, targets: [Target], allowed: Pairings) -> Bool {
  opaque
  is_named(item.product, targets)
    and not is_named(item.product, offer.exceptions)
    and item.paid > 0
    and (bundle_size(offer.reward) is none or item.bundled_by is none)
    and every saving in item.savings {
      saving.offer == offer.id or allowed.between(offer.id, saving.offer) == :stack
    }
}

pub spec fn open_prices(ledger: Ledger, offer: Offer, targets: [Target]) -> [Int] {
  opaque

  claim result.size == ledger.items.count(item => is_open(item, offer, targets, ledger.pairings))

  dearest_first(
    ledger.items
      .filter(item => is_open(item, offer, targets, ledger.pairings))
      .map(item => item.paid)
  )
}

// Whether enough items are open for the reward to be given once.
pub spec fn has_enough(ledger: Ledger, offer: Offer) -> Bool {
  open = open_prices(ledger, offer, offer.targets).size
  match offer.reward {
    :add_on(count, extras, _) => open >= count
      and open_prices(ledger, offer, extras).size > 0
      and ledger.items.count(
        item => is_open(item, offer, offer.targets, ledger.pairings)
          or is_open(item, offer, extras, ledger.pairings)
      ) > count
    else => open >= (bundle_size(offer.reward) else 1)
  }
}

pub spec fn is_due(offer: Offer, cart: Cart, ledger: Ledger) -> Bool {
  qualifies(offer, cart, ledger.contents(), ledger.owed()) and not is_shut_out(offer, ledger)
}

// All that an offer's turn may do, and all that it has to.
pub spec fn is_fair_turn(after: Ledger, before: Ledger, offer: Offer, cart: Cart) -> Bool {
  opaque
  if not is_due(offer, cart, before) { return identical(after, before) }
  after.follows(before, offer.id)
    and spares_uncovered(after.items, before.items, offer)
    and keeps_bundle_terms(after, before, offer)
    and gives_reward(after, before, offer)
}

// What the shopper is owed by an offer that's due.
pub spec fn gives_reward(after: Ledger, before: Ledger, offer: Offer) -> Bool {
  saved = total(after.discounts) - total(before.discounts)
  prices = open_prices(before, offer, offer.targets)
  match offer.reward {
    :percent_off(percent) => -50 < saved * 100 - prices.sum() * percent <= 50
    :amount_off(amount) => saved == min(amount.units, prices.sum())
    :amount_off_each(amount) => saved == prices.sum(price => min(amount.units, price))
    :multibuy(paid, free) => saved == saving_in_sets(prices, paid + free, paid, 0)
      and after.bundles.size - before.bundles.size == prices.size / (paid + free)
    :bundle_price(size, price) => saved == saving_in_sets(prices, size, 0, price.units)
    :add_on(count, extras, percent) => (saved > 0
        or not is_add_on_due(before, offer, count, extras, percent))
      and saves_on_extras(after, before, offer.targets, extras, percent)
  }
}

// All that an add-on has saved is its percentage of one extra in each of its bundles.
pub spec fn saves_on_extras(
  after: Ledger,
  before: Ledger,
  targets: [Target],
  extras: [Target],
  percent: Int,
) -> Bool {
  total(after.discounts) - total(before.discounts)
      == after.bundles.sum(it => it.cents) - before.bundles.sum(it => it.cents)
    and every at in before.bundles.size..after.bundles.size {
      is_add_on_bundle(after.bundles[at], before.items, targets, extras, percent)
    }
}

// The extra is the last of its members.
pub spec fn is_add_on_bundle(
  bundle: Bundle,
  items: [Item],
  targets: [Target],
  extras: [Target],
  percent: Int,
) -> Bool {
  opaque
  every turn, at in bundle.members {
    at < items.size
      and if turn < bundle.members.size - 1 {
        is_named(items[at].product, targets)
      } else {
        is_named(items[at].product, extras)
          and -50 < bundle.cents * 100 - items[at].paid * percent <= 50
      }
  }
}

// There's an extra that would save a cent, and `count` other items to buy. Those leave out an item
// that could be an extra but is too cheap, since of two items that fit both sides, the dearer is
// bought.
pub spec fn is_add_on_due(
  ledger: Ledger,
  offer: Offer,
  count: Int,
  extras: [Target],
  percent: Int,
) -> Bool {
  open_prices(ledger, offer, offer.targets).size >= count
    and ledger.items.any(item => is_worth_adding(item, offer, extras, percent, ledger.pairings))
    and ledger.items.count(item => is_of_use(item, offer, extras, percent, ledger.pairings)) > count
}

pub spec fn is_worth_adding(
  item: Item,
  offer: Offer,
  extras: [Target],
  percent: Int,
  allowed: Pairings,
) -> Bool {
  is_open(item, offer, extras, allowed) and item.paid * percent >= 50
}

pub spec fn is_of_use(
  item: Item,
  offer: Offer,
  extras: [Target],
  percent: Int,
  allowed: Pairings,
) -> Bool {
  is_worth_adding(item, offer, extras, percent, allowed)
    or (is_open(item, offer, offer.targets, allowed) and not is_named(item.product, extras))
}

pub spec fn dearest_first(prices: [Int]) -> [Int] {
  opaque

  claim is_permutation(result, prices)
  claim every at in 1..result.size { result[at - 1] >= result[at] }

  prices.sorted().reversed()
}

// In each full set, the first `kept` prices are paid, and the rest cost at most `charge` together.
pub spec fn saving_in_sets(prices: [Int], size: Int, kept: Int, charge: Int) -> Int {
  if not 0 <= kept < size <= prices.size { return 0 }
  max(prices[kept..size].sum() - charge, 0) + saving_in_sets(prices[size..], size, kept, charge)
}
