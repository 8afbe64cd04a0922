// Searches made-up carts for the lowest price that each product can be had for. It goes a batch at
// a time, so that the page can draw between batches.
import ./cart { Cart, CartId, Quantity }
import ./catalog { ProductId }
import ./ledger { Item }
import ./offer { OfferId }
import ./shop { Shop }

pub const most_alone = 24
pub const most_in_a_pair = 4

// An item at the lowest price found for it, and the smallest cart that gets that price.
pub data Bargain { item: Item, cart: Cart, cart_size: Int }

pub data Findings {
  bargains: Map<ProductId, Bargain> = Map(),
  applied: Set<OfferId> = Set(),
  carts_tried: Int = 0,
}

// Begins with the owner's own carts, so the search never misses a loss that a receipt shows.
pub fn Findings.begin(shop: Shop) -> Findings {
  var findings = Findings {}
  for cart in shop.carts { findings.try_cart(cart, shop) }
  findings
}

// A batch is the carts that are made of two products, or of one if the two are the same.
pub data Batch { first: ProductId, second: ProductId }

pub fn batches(shop: Shop) -> List<Batch> {
  var all = shop.products.map(it => Batch { first: it.id, second: it.id })
  for at, second in shop.products {
    for first in shop.products[..at] { all.push(Batch { first: first.id, second: second.id }) }
  }

  all
}

pub fn Findings.search(edit self, batch: Batch, shop: Shop) {
  for shopper in shoppers(shop) {
    for quantities in fillings(batch) { @try_cart(Cart { ..shopper, quantities }, shop) }
  }
}

fn Findings.try_cart(edit self, cart: Cart, shop: Shop) {
  ledger = shop.check_out(cart).ledger
  @carts_tried += 1
  for discount in ledger.discounts { @applied.add(discount.offer) }

  cart_size: Int = ledger.items.size
  for item in ledger.items {
    is_no_better = @bargains.get(item.product.id) is some(best)
      and (best.item.paid, best.cart_size) <= (item.paid, cart_size)
    if not is_no_better {
      @bargains[item.product.id] = Bargain { item, cart, cart_size }
    }
  }
}

fn fillings(batch: Batch) -> List<Map<ProductId, Quantity>> {
  var all = List<Map<ProductId, Quantity>>()
  if batch.first == batch.second {
    for count in 1..=most_alone { all.push(holding([(batch.first, count)])) }
  } else {
    for firsts in 1..=most_in_a_pair {
      for seconds in 1..=most_in_a_pair {
        all.push(holding([(batch.first, firsts), (batch.second, seconds)]))
      }
    }
  }

  all
}

fn holding(lines: [(ProductId, Quantity)]) -> Map<ProductId, Quantity> {
  Map.of(lines, line => line)
}

// Empty carts with no coupon, with each one and with all of them, for guests and for members. More
// isn't always better for the shopper, since a small offer can shut a large one out.
fn shoppers(shop: Shop) -> List<Cart> {
  codes = shop.coupons()
  var hands: List<List<Text>> = [[]]
  for code in codes { hands.push([code]) }
  if codes.size > 1 { hands.push(codes) }

  guests = hands.map(coupons => Cart { id: CartId(0), name: "", coupons })
  if not shop.offers.any(offer => offer.is_on and offer.conditions.has(:member)) { return guests }
  guests + guests.map(guest => Cart { ..guest, is_member: true })
}
