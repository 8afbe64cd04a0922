// Compares the checkout with a slow, plain till that shares none of its pricing, on generated
// shops.
import random
import ./cart { Cart }
import ./catalog { Product, Target }
import ./drawn_shops { draw_shop }
import ./ledger { Bundle, Item, Saving }
import ./offer { Condition, Offer }
import ./pairings { Pairings }
import ./receipt { Receipt }
import ./shop { Shop }

data Till { cart: Cart, allowed: Pairings, items: List<Item> = [], bundles: List<Bundle> = [] }

fn Till.new(shop: Shop, cart: Cart) -> Till {
  var till = Till { cart, allowed: shop.pairings }
  for product in shop.products {
    for _ in 0..(cart.quantities.get(product.id) else 0) {
      till.items.push(Item { product, paid: product.price.units })
    }
  }

  till
}

fn is_listed(product: Product, targets: [Target]) -> Bool {
  targets.has(:everything)
    or targets.has(:category(product.category))
    or targets.has(:product(product.id))
}

fn rounded(cents: Int, percent: Int) -> Int { (cents * percent + 50) / 100 }

fn Till.to_pay(self) -> Int { @items.sum(item => item.paid) }
fn Till.price(self, chosen: [Size]) -> Int { chosen.sum(at => @items[at].paid) }

fn Till.meets(self, condition: Condition) -> Bool {
  match condition {
    :spend(least, :after_earlier_offers) => @to_pay() >= least.units
    :spend(least, :at_shelf_prices) => @items.sum(item => item.product.price.units) >= least.units
    :contains(count, targets) => @items.count(item => is_listed(item.product, targets)) >= count
    :coupon(code) => @cart.coupons.has(code)
    :member => @cart.is_member
  }
}

fn Till.open(self, offer: Offer, targets: [Target], is_bundle: Bool) -> List<Size> {
  var open = List<Size>()
  for at, item in @items {
    if not is_listed(item.product, targets) or is_listed(item.product, offer.exceptions) {
      continue
    }

    if is_bundle and @bundles.any(bundle => bundle.members.has(at)) { continue }
    if item.savings.any(it => @allowed.between(it.offer, offer.id) != :stack) { continue }
    if item.paid > 0 { open.push(at) }
  }

  open.sorted_by(at => -@items[at].paid)
}

// Each item's share of a saving, by these weights. The products get their exact shares rounded
// down, and so do their items. Then a cent at a time goes to the product that's furthest short of
// its exact share, and within that to the item that is. A tie goes to the earlier.
fn Till.share_out(self, cents: Int, weights: [Int]) -> List<Int> {
  (whole, places) = (weights.sum(), List.filled_by(@items.size, at => at))
  lines = places.group_by(at => @items[at].product.id).values()
  exact = lines.map(line => cents * line.sum(at => weights[at]))
  var due = exact.map(it => it / whole), shares = weights.map(it => cents * it / whole)
  while due.sum() < cents {
    due[neediest(places[..lines.size], at => exact[at] - due[at] * whole)] += 1
  }

  for turn, line in lines {
    while line.sum(at => shares[at]) < due[turn] {
      shares[neediest(line, at => cents * weights[at] - shares[at] * whole)] += 1
    }
  }

  shares
}

fn neediest(places: [Int], short_by: fn(Int) -> Int) -> Int {
  var best = places[0]
  for at in places {
    if short_by(at) > short_by(best) { best = at }
  }

  best
}

fn Till.mark_down(edit self, offer: Offer, chosen: [Size], wanted: Int) {
  cents = min(wanted, @price(chosen))
  if cents <= 0 { return }

  prices = List.filled_by(@items.size, at => if chosen.has(at) { @items[at].paid } else { 0 })
  shares = @share_out(cents, prices)
  for at in chosen {
    @items[at].paid -= shares[at]
    @items[at].savings.push(Saving { offer: offer.id, cents: shares[at] })
  }
}

fn Till.next_bundle(self, offer: Offer) -> (List<Size>, Int)? {
  open = @open(offer, offer.targets, true)
  match offer.reward {
    :multibuy(paid, free) if open.size >= paid + free =>
      (copy open[..paid + free], @price(open[paid..paid + free]))
    :bundle_price(size, price) if open.size >= size =>
      (copy open[..size], @price(open[..size]) - price.units)
    else => none
  }
}

// The bundles that the README's order gives, if the first `two_sided` extras fit both sides.
fn Till.add_on_bundles(self, offer: Offer, two_sided: Int) -> List<Bundle> {
  :add_on(count, extras, percent) = offer.reward else panic("it should be an add-on")
  open = @open(offer, offer.targets, true)
  var to_add = @open(offer, extras, true)
  both = open.filter(at => to_add.has(at))
  var to_buy = open.sorted_by(at => both.has(at)), made = List<Bundle>()
  while to_buy.size >= count {
    bought = copy to_buy[..count]
    others = to_add.filter(at => not bought.has(at) and rounded(@items[at].paid, percent) > 0)
    extra = others.first_where(at => both.has(at) == (made.size < two_sided)) else break
    members = bought + [extra]
    to_buy.retain(at => not members.has(at))
    to_add.retain(at => not members.has(at))
    made.push(Bundle { offer: offer.id, members, cents: rounded(@items[extra].paid, percent) })
  }

  made
}

fn merit(bundles: [Bundle]) -> (Int, Int) { (bundles.sum(it => it.cents), bundles.size) }

fn Till.bundle(edit self, offer: Offer, members: [Size], cents: Int) {
  @mark_down(offer, members, cents)
  @bundles.push(Bundle { offer: offer.id, members, cents })
  for at in members { @items[at].bundled_by = offer.id }
}

fn Till.run(edit self, offer: Offer) {
  if not offer.is_on or not offer.conditions.all(condition => @meets(condition)) { return }

  earlier = @items.flat_map(item => item.savings)
  if earlier.any(it => @allowed.between(it.offer, offer.id) == :exclusive) { return }

  open = @open(offer, offer.targets, false)
  match offer.reward {
    :percent_off(percent) => @mark_down(offer, open, rounded(@price(open), percent))
    :amount_off(amount) => @mark_down(offer, open, amount.units)
    :amount_off_each(amount) => for at in open { @mark_down(offer, [at], amount.units) }
    :multibuy(_, _) | :bundle_price(_, _) => loop {
      (members, cents) = @next_bundle(offer) else break
      if cents <= 0 { break }
      @bundle(offer, members, cents)
    }
    :add_on(_, _, _) => {
      var best = List<Bundle>()
      for two_sided in 0..=@items.size / 2 {
        tried = @add_on_bundles(offer, two_sided)
        if merit(best) < merit(tried) { best = tried }
      }

      for bundle in best { @bundle(offer, bundle.members, bundle.cents) }
    }
  }
}

// Brings the offer down to its limit, once it has run. Returns what it had given, if that was more.
fn Till.hold_back(edit self, offer: Offer) -> Int? {
  limit = (try offer.limit).units
  given = @items.sum(item => taken_by(offer, item))
  if given <= limit { return none }

  shares = @share_out(limit, @items.map(item => taken_by(offer, item)))
  for at, edit item in @items {
    for edit saving in item.savings {
      if saving.offer != offer.id { continue }
      item.paid += saving.cents - shares[at]
      saving.cents = shares[at]
    }
  }

  for edit bundle in @bundles {
    if bundle.offer != offer.id { continue }
    bundle.cents = bundle.members.sum(at => taken_by(offer, @items[at]))
  }

  given
}

fn taken_by(offer: Offer, item: Item) -> Int {
  item.savings.filter(it => it.offer == offer.id).sum(it => it.cents)
}

test "the checkout agrees with a plain till" (seed: u64) {
  var rng = random.new(seed)
  for _ in 0..30 {
    shop = draw_shop(edit rng)
    checkout = shop.check_out(shop.carts[0])
    printed = Receipt.of(checkout.ledger).lines.flat_map(line => line.savings)
    var till = Till(shop, shop.carts[0])
    for turn, offer in shop.offers {
      (step, before) = (checkout.steps[turn], till.to_pay())
      till.run(offer)
      expect step.held_back_from == till.hold_back(offer)
      expect step.to_pay == till.to_pay()
      expect step.saved == before - step.to_pay
      expect (step.outcome == :applied) == (step.saved > 0)
      expect printed.filter(it => it.offer == offer.id).sum(it => it.cents) == step.saved
    }

    expect checkout.ledger.items == till.items
    expect checkout.ledger.bundles == till.bundles
  }
}
