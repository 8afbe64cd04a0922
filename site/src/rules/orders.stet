// Tries a cart with the offers in other orders, to see how much the order matters.
import ./cart { Cart }
import ./checkout { check_out }
import ./offer { Offer, OfferId }
import ./shop { Shop }

// Orders times items. More than this would keep the page waiting.
const max_work = 20_000

// What a cart comes to, with one of the `count` orders that lead there. `applied` lists the offers
// that apply in that order.
pub data Ending {
  to_pay: Int,
  below_cost: Int,
  order: List<OfferId>,
  applied: List<OfferId>,
  count: Int = 1,
  is_current: Bool,
}

// The endings run from the highest total to the lowest. If there were too many orders to try them
// all, only those that are one move away were tried.
pub data Comparison { contenders: Int, is_complete: Bool, endings: List<Ending> }

pub fn Comparison.tried(self) -> Int { @endings.sum(ending => ending.count) }

pub fn compare(shop: Shop, cart: Cart) -> Comparison {
  contenders = shop.offers.filter(offer => could_apply(offer, shop, cart))
  is_complete = can_try_all(contenders.size, cart.contents(shop.products).size)
  orders = if is_complete { all_orders(contenders) } else { nearby_orders(contenders) }

  var endings = List<Ending>()
  for order in orders {
    ending = ending_of(put_in_place(order, shop.offers), shop, cart)
    same =
      endings.find_where(it => it.to_pay == ending.to_pay and it.below_cost == ending.below_cost)
    if same is some(at) { endings[at].count += 1 } else { endings.push(ending) }
  }

  endings.sort_by(ending => (-ending.to_pay, ending.below_cost))
  Comparison { contenders: contenders.size, is_complete, endings }
}

// Other offers only lower prices and take items away. So one whose conditions or items fall short
// when it's alone falls short in every order.
fn could_apply(offer: Offer, shop: Shop, cart: Cart) -> Bool {
  check_out(cart, shop.products, [offer], shop.pairings).steps[0].outcome is :applied
    | :saves_nothing
}

fn can_try_all(offers: Int, items: Int) -> Bool {
  var work = items
  for factor in 2..=offers {
    work *= factor
    if work > max_work { return false }
  }

  true
}

// The given order comes first.
fn all_orders<T: Copy>(things: [T]) -> List<List<T>> {
  if things.is_empty() { return [[]] }

  var orders = List<List<T>>()
  for at, first in things {
    for rest in all_orders(things[..at] + things[at + 1..]) { orders.push([first] + rest) }
  }

  orders
}

// The given order, and then each that differs from it by moving one thing.
fn nearby_orders<T: Copy>(things: [T]) -> List<List<T>> {
  var orders: List<List<T>> = [copy things]
  for from, moved in things {
    rest = things[..from] + things[from + 1..]
    for to in 0..things.size {
      // Moving a thing up by one is the same as moving its neighbor down.
      if to != from and to != from - 1 { orders.push(rest[..to] + [moved] + rest[to..]) }
    }
  }

  orders
}

// Puts these offers, in this order, into the places that they hold among all the offers.
fn put_in_place(order: [Offer], offers: [Offer]) -> List<Offer> {
  var placed: List<Offer> = offers, next = 0
  for edit offer in placed {
    if not order.any(it => it.id == offer.id) { continue }
    offer = order[next]
    next += 1
  }

  placed
}

fn ending_of(offers: [Offer], shop: Shop, cart: Cart) -> Ending {
  sale = check_out(cart, shop.products, offers, shop.pairings)
  Ending {
    to_pay: sale.ledger.to_pay(),
    below_cost: sale.ledger.items.count(item => item.is_below_cost()),
    order: offers.map(offer => offer.id),
    applied: sale.steps.filter(step => step.outcome == :applied).map(step => step.offer.id),
    is_current: offers == shop.offers,
  }
}
