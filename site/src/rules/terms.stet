// What an offer promises, said plainly for the claims. None of this is built, and it calls none of
// the code that it judges, so that one slip can't change both.
import ./ledger { Ledger }
import ./offer { Offer, Reward }

// How many items go into each bundle, or none for a reward that makes no bundles.
pub spec fn bundle_size(reward: Reward) -> Int? {
  match reward {
    :percent_off(_) | :amount_off_each(_) | :amount_off(_) => none
    :multibuy(paid, free) => paid + free
    :bundle_price(size, _) => size
    :add_on(count, _, _) => count + 1
  }
}

pub spec fn keeps_bundle_terms(after: Ledger, before: Ledger, offer: Offer) -> Bool {
  match bundle_size(offer.reward) {
    none => after.bundles == before.bundles
    some(size) => after.has_only_bundled(before, offer.id, size)
  }
}
