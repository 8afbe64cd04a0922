// What the past orders would have come to at today's prices and offers.
import unicode
import ./cart { Cart }
import ./checkout { check_out }
import ./offer { Offer, OfferId }
import ./past_order { Snags, can_be_counted, is_whole }
import ./receipt { Receipt }
import ./shop { Shop }
import ./tally { Tally }

// An order that's counted, with the figures from its receipt. `position` is its place in the file.
pub data CountedOrder {
  position: Size,
  cart: Cart,
  subtotal: Int,
  discount: Int,
  takings: Int,
  cost: Int,
  has_item_below_cost: Bool,
}

pub fn CountedOrder.profit(self) -> Int { @takings - @cost }

pub data LeftOut { position: Size, name: Text, snags: Snags }

// What one offer did. `change_if_off` is how takings would change with it alone switched off.
pub data Effect { offer: OfferId, orders: Int = 0, gave_away: Int = 0, change_if_off: Int = 0 }

// The counted orders run from the least profit to the most. There's an effect for each offer,
// in turn.
pub data Report { counted: List<CountedOrder>, left_out: List<LeftOut>, effects: List<Effect> }

pub fn Report.of(shop: Shop) -> Report {
  // Each order is either counted once, whole, or left out because it can't be.
  spec orders = shop.past_orders.all
  spec matched = shop.past_orders.matches(shop.products)
  claim every at: Int {
    result.counted.count(it => it.position == at) + result.left_out.count(it => it.position == at)
      == Int(0 <= at < orders.size)
  }

  claim every order in result.counted {
    order.position < orders.size
      and can_be_counted(orders[order.position], matched)
      and is_whole(order.cart, orders[order.position], matched)
  }

  claim every left in result.left_out {
    left.position < orders.size
      and left.name == orders[left.position].name
      and not can_be_counted(orders[left.position], matched)
  }

  // Each has its own receipt's figures, and what the offers gave away adds up to the discount.
  claim every order in result.counted { has_own_receipt(order, shop) }
  claim every order in result.counted { 0 <= order.takings == order.subtotal - order.discount }
  claim result.effects.sum(it => it.gave_away) == result.counted.sum(it => it.discount)
  claim result.effects.size == shop.offers.size
  claim every turn, effect in result.effects { fits(effect, shop.offers[turn]) }

  claim every at in 1..result.counted.size {
    comes_before(result.counted[at - 1], result.counted[at])
  }

  (matches, codes) = (shop.past_orders.matches(shop.products), shop.coupons())
  var counted = List<CountedOrder>(), left_out = List<LeftOut>()
  var effects = shop.offers.map(offer => Effect { offer: offer.id })
  for position, order in shop.past_orders.all {
    cart = order.to_cart(matches, codes) catch snags {
      left_out.push(LeftOut { position, name: order.name, snags })
      continue
    }

    counted.push(ring_up(position, cart, shop, edit effects))
  }

  counted.sort_by(order => (order.profit(), order.position))
  Report { counted, left_out, effects }
}

pub spec fn has_own_receipt(order: CountedOrder, shop: Shop) -> Bool {
  opaque
  receipt = Receipt.of(shop.check_out(order.cart).ledger)
  (order.subtotal, order.discount, order.takings, order.cost)
      == (receipt.subtotal, receipt.discount, receipt.to_pay, receipt.cost)
    and order.has_item_below_cost == (receipt.lines.sum(line => line.below_cost) > 0)
}

// An offer that's off has zeros.
pub spec fn fits(effect: Effect, offer: Offer) -> Bool {
  effect.offer == offer.id and (offer.is_on or effect == Effect { offer: offer.id })
}

pub spec fn comes_before(first: CountedOrder, second: CountedOrder) -> Bool {
  gain = (second.takings - second.cost) - (first.takings - first.cost)
  gain > 0 or (gain == 0 and first.position <= second.position)
}

fn ring_up(position: Size, cart: Cart, shop: Shop, edit effects: List<Effect>) -> CountedOrder {
  proved require effects.size == shop.offers.size
  proved require every turn, effect in effects { fits(effect, shop.offers[turn]) }
  claim effects.size == shop.offers.size
  claim every turn, effect in effects { fits(effect, shop.offers[turn]) }
  claim result.position == position and identical(result.cart, cart)
  claim has_own_receipt(result, shop) and 0 <= result.takings == result.subtotal - result.discount
  claim effects.sum(it => it.gave_away) == (old effects).sum(it => it.gave_away) + result.discount

  checkout = shop.check_out(cart)
  receipt = Receipt.of(checkout.ledger)
  for turn, step in checkout.steps {
    // An offer that didn't apply left the cart as it was, so switching it off would change nothing.
    if step.outcome != :applied { continue }

    effects[turn].orders += 1
    effects[turn].gave_away += step.saved
    effects[turn].change_if_off += takings_without(turn, cart, shop) - receipt.to_pay
  }

  CountedOrder {
    position,
    cart,
    subtotal: receipt.subtotal,
    discount: receipt.discount,
    takings: receipt.to_pay,
    cost: receipt.cost,
    has_item_below_cost: receipt.below_cost() > 0,
  }
}

fn takings_without(turn: Size, cart: Cart, shop: Shop) -> Int {
  var offers: List<Offer> = copy shop.offers
  offers[turn].is_on = false
  check_out(cart, shop.products, offers, shop.pairings).ledger.to_pay()
}

// `below_cost` and `losing` count orders.
pub data Totals {
  subtotal: Int,
  discount: Int,
  takings: Int,
  cost: Int,
  profit: Int,
  profit_with_no_offers: Int,
  below_cost: Int,
  losing: Int,
}

pub fn Report.totals(self) -> Totals {
  claim result.subtotal == @counted.sum(it => it.subtotal)
    and result.discount == @counted.sum(it => it.discount)
    and result.takings == @counted.sum(it => it.takings)
    and result.cost == @counted.sum(it => it.cost)
  claim result.profit == result.takings - result.cost
  claim result.profit_with_no_offers == result.subtotal - result.cost
  claim result.below_cost == @counted.count(it => it.has_item_below_cost)
  claim result.losing == @counted.count(it => it.takings < it.cost)

  Totals {
    subtotal: @counted.sum(order => order.subtotal),
    discount: @counted.sum(order => order.discount),
    takings: @counted.sum(order => order.takings),
    cost: @counted.sum(order => order.cost),
    profit: @counted.sum(order => order.profit()),
    profit_with_no_offers: @counted.sum(order => order.subtotal - order.cost),
    below_cost: @counted.count(order => order.has_item_below_cost),
    losing: @counted.count(order => order.profit() < 0),
  }
}

// Each product that's missing, as it's first spelled, and how many orders name it.
pub fn Report.missing(self) -> List<Tally<Text>> {
  var tallies = Map<Text, Tally<Text>>()
  for order in @left_out {
    for name in order.snags.missing {
      tallies.get_or_insert(unicode.name_key(name), Tally { thing: name, count: 0 }).count += 1
    }
  }

  tallies.values()
}
