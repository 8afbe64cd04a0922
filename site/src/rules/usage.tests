import random
import ./drawn_shops { draw_shop }

fn items_in(group: Group) -> Int {
  times = if group.fate is :bundled(bundles, _) { bundles } else { 1 }
  times * group.products.sum(it => it.count)
}

test "each item that an offer covers is in one group, as used or as passed over" (seed: u64) {
  var rng = random.new(seed)
  shop = draw_shop(edit rng)
  checkout = shop.check_out(shop.carts[0])
  for step in checkout.steps.filter(it => it.outcome is :applied | :too_few_items) {
    shown = groups(step, checkout.ledger)
    expect shown.sum(items_in)
      == checkout.ledger.items.count(item => step.offer.covers(item.product))
    expect shown.filter(group => group.fate is not :skipped(_)).sum(items_in)
      == checkout.ledger.items.count(item => item.savings.any(it => it.offer == step.offer.id))

    bundled =
      shown.sum(group => if group.fate is :bundled(times, cents) { times * cents } else { 0 })
    expect bundled == if step.offer.reward.makes_bundles() { step.saved } else { 0 }
  }
}
