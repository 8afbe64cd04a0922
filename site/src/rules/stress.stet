// Searches made-up carts for the lowest price that each product can be had for.
import ./cart { Cart, CartId, Quantity }
import ./catalog { ProductId }
import ./ledger { Item }
import ./offer { OfferId }
import ./shop { Shop }

pub const most_alone = 24
pub const most_in_a_pair = 4
const most_codes_for_every_set = 6

// An advance stops after about this many carts, so that the page can draw.
const carts_per_advance = 400

// Which sets of coupons are tried. Each choice includes no coupon and all of them, and those in
// between matter since a small offer can shut a large one out.
pub type CouponSets = every_set | singles_and_pairs | singles

pub const sets_for_two_products = CouponSets.singles

// An item at the lowest price found for it, and the smallest cart that gets that price.
pub data Bargain { item: Item, cart: Cart, cart_size: Int }

pub data Findings {
  sets_for_one_product: CouponSets,
  bargains: Map<ProductId, Bargain> = Map(),
  applied: Set<OfferId> = Set(),
  carts_tried: Int = 0,
}

// The carts that are made of one product, or of two.
type Batch = alone(ProductId) | pair(ProductId, ProductId)

// What someone shows at the till.
data Shopper { coupons: List<Text>, is_member: Bool = false }

// Each batch is tried with each of the shoppers for its kind.
pub type Search {
  pub readonly findings: Findings,
  batches: List<Batch>,
  shoppers_alone: List<Shopper>,
  shoppers_for_pairs: List<Shopper>,
  next_batch: Size = 0,
  next_shopper: Size = 0,
}

// Begins with the owner's own carts, so the search never misses a loss that a receipt shows.
pub fn Search.begin(shop: Shop) -> Search {
  has_few_codes = shop.coupons().size <= most_codes_for_every_set
  sets: CouponSets = if has_few_codes { :every_set } else { :singles_and_pairs }
  var findings = Findings { sets_for_one_product: sets }
  for cart in shop.carts { findings.try_cart(cart, shop) }
  Search {
    findings,
    batches: batches_in(shop),
    shoppers_alone: shoppers_with(sets, shop),
    shoppers_for_pairs: shoppers_with(sets_for_two_products, shop),
  }
}

pub fn Search.is_done(self) -> Bool { @next_batch == @batches.size }

// The share of the batches that are done.
pub fn Search.progress(self) -> F64 { F64(@next_batch) / F64(@batches.size) }

// Tries the next few shoppers.
pub fn Search.advance(edit self, shop: Shop) {
  end = @findings.carts_tried + carts_per_advance
  while not @is_done() and @findings.carts_tried < end {
    batch = @batches[@next_batch]
    shoppers = if batch is :alone(_) { @shoppers_alone[..] } else { @shoppers_for_pairs[..] }
    @findings.try_batch(batch, shoppers[@next_shopper], shop)
    @next_shopper += 1
    if @next_shopper == shoppers.size {
      @next_batch += 1
      @next_shopper = 0
    }
  }
}

fn Findings.try_batch(edit self, batch: Batch, shopper: Shopper, shop: Shop) {
  // A made-up cart gets an id and a name if the owner opens it.
  var cart = Cart {
    id: CartId(0),
    name: "",
    coupons: shopper.coupons,
    is_member: shopper.is_member,
  }

  for quantities in fillings(batch) {
    cart.quantities = quantities
    @try_cart(cart, shop)
  }
}

fn Findings.try_cart(edit self, cart: Cart, shop: Shop) {
  ledger = shop.check_out(cart).ledger
  @carts_tried += 1
  for discount in ledger.discounts { @applied.add(discount.offer) }

  cart_size: Int = ledger.items.size
  for item in ledger.items {
    is_no_better = @bargains.get(item.product.id) is some(best)
      and (best.item.paid, best.cart_size) <= (item.paid, cart_size)
    if not is_no_better {
      @bargains[item.product.id] = Bargain { item, cart, cart_size }
    }
  }
}

fn batches_in(shop: Shop) -> List<Batch> {
  var all = shop.products.map(it => Batch.alone(it.id))
  for at, second in shop.products {
    for first in shop.products[..at] { all.push(:pair(first.id, second.id)) }
  }

  all
}

fn fillings(batch: Batch) -> List<Map<ProductId, Quantity>> {
  var all = List<Map<ProductId, Quantity>>()
  match batch {
    :alone(product) => for count in 1..=most_alone { all.push(holding([(product, count)])) }
    :pair(first, second) => for firsts in 1..=most_in_a_pair {
      for seconds in 1..=most_in_a_pair { all.push(holding([(first, firsts), (second, seconds)])) }
    }
  }

  all
}

fn holding(lines: [(ProductId, Quantity)]) -> Map<ProductId, Quantity> {
  Map.of(lines, line => line)
}

// A guest with each of these sets, and then a member with each, if an offer asks for one.
fn shoppers_with(sets: CouponSets, shop: Shop) -> List<Shopper> {
  guests = sets.of_codes(shop.coupons()).map(coupons => Shopper { coupons })
  if not shop.offers.any(offer => offer.is_on and offer.conditions.has(:member)) { return guests }
  guests + guests.map(guest => Shopper { ..guest, is_member: true })
}

fn CouponSets.of_codes(self, codes: [Text]) -> List<List<Text>> {
  most = match self {
    :every_set => codes.size
    :singles_and_pairs => 2
    :singles => 1
  }

  var sets = sets_up_to(most, codes)
  if codes.size > most { sets.push(codes) }
  sets
}

// Every set of up to `most` codes. The smallest come first, so a bargain shows no needless coupon.
fn sets_up_to(most: Int, codes: [Text]) -> List<List<Text>> {
  var sets: List<List<Text>> = [[]]
  for code in codes {
    sets.append(sets.filter(it => it.size < most).map(it => it + [code]))
  }

  sets.sorted_by(it => it.size)
}
