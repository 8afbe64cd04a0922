// Searches made-up carts for the lowest price that each product can be had for. It goes one batch
// and one shopper at a time, so that the page can draw in between.
import ./cart { Cart, CartId, Quantity }
import ./catalog { ProductId }
import ./ledger { Item }
import ./offer { OfferId }
import ./shop { Shop }

pub const most_alone = 24
pub const most_in_a_pair = 4
const most_codes_for_every_set = 6

// An item at the lowest price found for it, and the smallest cart that gets that price.
pub data Bargain { item: Item, cart: Cart, cart_size: Int }

// `tries_every_set` is whether the carts of one product get every set of coupons.
pub data Findings {
  tries_every_set: Bool,
  bargains: Map<ProductId, Bargain> = Map(),
  applied: Set<OfferId> = Set(),
  carts_tried: Int = 0,
}

// Begins with the owner's own carts, so the search never misses a loss that a receipt shows.
pub fn Findings.begin(shop: Shop) -> Findings {
  var findings = Findings { tries_every_set: has_few_codes(shop) }
  for cart in shop.carts { findings.try_cart(cart, shop) }
  findings
}

// A batch is the carts that are made of two products, or of one if the two are the same.
pub data Batch { first: ProductId, second: ProductId }

pub fn batches(shop: Shop) -> List<Batch> {
  var all = shop.products.map(it => Batch { first: it.id, second: it.id })
  for at, second in shop.products {
    for first in shop.products[..at] { all.push(Batch { first: first.id, second: second.id }) }
  }

  all
}

pub fn Findings.search(edit self, batch: Batch, shopper: Cart, shop: Shop) {
  var cart = copy shopper
  for quantities in fillings(batch) {
    cart.quantities = quantities
    @try_cart(cart, shop)
  }
}

fn Findings.try_cart(edit self, cart: Cart, shop: Shop) {
  ledger = shop.check_out(cart).ledger
  @carts_tried += 1
  for discount in ledger.discounts { @applied.add(discount.offer) }

  cart_size: Int = ledger.items.size
  for item in ledger.items {
    is_no_better = @bargains.get(item.product.id) is some(best)
      and (best.item.paid, best.cart_size) <= (item.paid, cart_size)
    if not is_no_better {
      @bargains[item.product.id] = Bargain { item, cart, cart_size }
    }
  }
}

fn fillings(batch: Batch) -> List<Map<ProductId, Quantity>> {
  var all = List<Map<ProductId, Quantity>>()
  if batch.first == batch.second {
    for count in 1..=most_alone { all.push(holding([(batch.first, count)])) }
  } else {
    for firsts in 1..=most_in_a_pair {
      for seconds in 1..=most_in_a_pair {
        all.push(holding([(batch.first, firsts), (batch.second, seconds)]))
      }
    }
  }

  all
}

fn holding(lines: [(ProductId, Quantity)]) -> Map<ProductId, Quantity> {
  Map.of(lines, line => line)
}

fn has_few_codes(shop: Shop) -> Bool { shop.coupons().size <= most_codes_for_every_set }

// Empty carts with each set of coupons that the batch gets, for guests and for members. More isn't
// always better for the shopper, since a small offer can shut a large one out.
pub fn shoppers(batch: Batch, shop: Shop) -> List<Cart> {
  codes = shop.coupons()
  most = if batch.first != batch.second { 1 } else if has_few_codes(shop) { codes.size } else { 2 }
  var hands = sets_of(codes, most)
  if codes.size > most { hands.push(codes) }

  guests = hands.map(coupons => Cart { id: CartId(0), name: "", coupons })
  if not shop.offers.any(offer => offer.is_on and offer.conditions.has(:member)) { return guests }
  guests + guests.map(guest => Cart { ..guest, is_member: true })
}

// Every set of up to `most` codes. The smallest come first, so a bargain shows no needless coupon.
fn sets_of(codes: [Text], most: Int) -> List<List<Text>> {
  var sets: List<List<Text>> = [[]]
  for code in codes {
    sets.append(sets.filter(it => it.size < most).map(it => it + [code]))
  }

  sets.sorted_by(it => it.size)
}
