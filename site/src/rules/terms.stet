// What an offer promises, said plainly for the claims. None of this is built, and it calls none of
// the code that it judges, so that one slip can't change both.
import ./cart { Cart }
import ./catalog { Product, Target }
import ./ledger { Item, Ledger }
import ./offer { Condition, Offer, Reward }

pub spec fn is_named(product: Product, targets: [Target]) -> Bool {
  any target in targets {
    target == :everything or target == :category(product.category) or target == :product(product.id)
  }
}

pub spec fn is_covered(product: Product, offer: Offer) -> Bool {
  if is_named(product, offer.exceptions) { return false }
  match offer.reward {
    :add_on(_, extras, _) => is_named(product, offer.targets) or is_named(product, extras)
    else => is_named(product, offer.targets)
  }
}

pub spec fn spares_uncovered(after: [Item], before: [Item], offer: Offer) -> Bool {
  after.size == before.size
    and every at, item in before { is_covered(item.product, offer) or after[at] == item }
}

// `to_pay` is what the cart comes to when the offer's turn begins.
pub spec fn is_met(condition: Condition, cart: Cart, contents: [Product], to_pay: Int) -> Bool {
  match condition {
    :spend(least, :after_earlier_offers) => to_pay >= least.units
    :spend(least, :at_shelf_prices) => contents.sum(product => product.price.units) >= least.units
    :contains(count, targets) => contents.count(product => is_named(product, targets)) >= count
    :coupon(code) => cart.coupons.has(code)
    :member => cart.is_member
  }
}

pub spec fn qualifies(offer: Offer, cart: Cart, contents: [Product], to_pay: Int) -> Bool {
  offer.is_on and every condition in offer.conditions { is_met(condition, cart, contents, to_pay) }
}

// How many items go into each bundle, or none for a reward that makes no bundles.
pub spec fn bundle_size(reward: Reward) -> Int? {
  match reward {
    :percent_off(_) | :amount_off_each(_) | :amount_off(_) => none
    :multibuy(paid, free) => paid + free
    :bundle_price(size, _) => size
    :add_on(count, _, _) => count + 1
  }
}

pub spec fn keeps_bundle_terms(after: Ledger, before: Ledger, offer: Offer) -> Bool {
  match bundle_size(offer.reward) {
    none => after.bundles == before.bundles
    some(size) => after.has_only_bundled(before, offer.id, size)
  }
}
