// Everything that the owner has entered.
import json { Json }
import ./cart { Cart, CartId }
import ./catalog { Product, ProductId }
import ./checkout { Checkout }
import ./offer { Offer, OfferId }
import ./pairings { Pairing, Pairings }
import ./past_order { PastOrders }
import ./spelling { is_same_name }
import ./tally { tally }

// The offers are applied from the first to the last. Products, offers and carts all take their ids
// from `next_id`. The past orders are frozen so that each step of Undo doesn't hold a copy of them.
pub data Shop {
  products: List<Product>,
  offers: List<Offer>,
  pairings: Pairings,
  carts: List<Cart>,
  next_id: Int,
  past_orders: Frozen<PastOrders> = Frozen.of(PastOrders {}),
}

pub Shop is Json { is_saved = true }

pub fn Shop.empty() -> Shop {
  Shop { products: [], offers: [], pairings: Pairings(), carts: [], next_id: 1 }
}

pub fn Shop.to_file(self) -> Text {
  claim if @has_sound_ids() { Shop.from_json(result) == self }

  json.pretty(json.encode(self))
}

// Refuses an unknown field too, since an offer with its "conditions" misspelled would go to
// everyone.
pub fn Shop.from_file(text: Str) -> Shop? {
  claim result is none or result == Shop.from_json(text)

  _ = json.decode_strict<Shop>(text) catch _ { return none }
  Shop.from_json(text)
}

// The text may have been edited by hand, so it's refused if its ids clash.
pub fn Shop.from_json(text: Str) -> Shop? {
  shop = try json.try_decode<Shop>(text)
  if shop.has_sound_ids() { shop } else { none }
}

// The copy that the browser keeps comes back as it was.
pub proof fn reads_back(shop: Shop) {
  require shop.has_sound_ids()
  claim Shop.from_json(json.encode(shop)) == shop
}

pub fn Shop.has_sound_ids(self) -> Bool {
  claim result == every id: Int { @holders(id) <= 1 }

  var seen = Set<Int>()
  for at, id in @ids() {
    invariant every other: Int {
      @ids()[..at].count(it => it == other) == Int(seen.has(other))
    }

    if seen.has(id) {
      prove @holders(id) > 1
      return false
    }

    seen.add(id)
  }

  true
}

// How many products, offers and carts have this id.
pub spec fn Shop.holders(self, id: Int) -> Int {
  @products.count(it => Int(it.id) == id)
    + @offers.count(it => Int(it.id) == id)
    + @carts.count(it => Int(it.id) == id)
}

fn Shop.ids(self) -> List<Int> {
  @products.map(it => Int(it.id)) + @offers.map(it => Int(it.id)) + @carts.map(it => Int(it.id))
}

pub fn Shop.check_out(self, cart: Cart) -> Checkout {
  checkout.check_out(cart, @products, @offers, @pairings)
}

pub fn Shop.product(self, id: ProductId) -> Product? { @products.first_where(it => it.id == id) }
pub fn Shop.offer(self, id: OfferId) -> Offer? { @offers.first_where(it => it.id == id) }

pub fn Shop.switch_offer(edit self, id: OfferId, is_on: Bool) {
  if edit @offers.first_where(it => it.id == id) is some(offer) { offer.is_on = is_on }
}

// The other offers that this one is paired with in this way.
pub fn Shop.partners(self, id: OfferId, pairing: Pairing) -> List<Offer> {
  @offers.filter(other => other.id != id and @pairings.between(id, other.id) == pairing)
}

// The codes that the offers ask for, each once.
pub fn Shop.coupons(self) -> List<Text> {
  var codes = List<Text>()
  for condition in @offers.flat_map(offer => offer.conditions) {
    if condition is :coupon(code) and not codes.has(code) { codes.push(code) }
  }

  codes
}

// An offer, a cart or a pair may name something that's gone, and a newcomer mustn't be taken for
// it.
pub fn Shop.new_id(edit self) -> Int {
  claim @holders(result) == 0 and identical(self, Shop { ..old self, next_id: @next_id })

  taken = Set.of(@ids() + @named_ids())

  // A file's counter can be anything, so it's held far from where it would overflow.
  var id = min(@next_id, Int.max_value() / 2)
  while taken.has(id) { id += 1 }
  @next_id = id + 1
  id
}

fn Shop.named_ids(self) -> List<Int> {
  var products = @carts.flat_map(cart => cart.quantities.keys())
  for target in @offers.flat_map(offer => offer.all_targets()) {
    if target is :product(id) { products.push(id) }
  }

  products.map(id => Int(id)) + @pairings.offers().map(id => Int(id))
}

// Adds the cart under a new id, with a number after its name if that's taken.
pub fn Shop.add_cart(edit self, cart: Cart) {
  claim if (old self).has_sound_ids() { @has_sound_ids() }

  var name = cart.name, number = 1
  while @carts.any(it => it.name == name) {
    number += 1
    name = "{cart.name} {number}"
  }

  id = CartId(@new_id())
  @carts.push(Cart { ..cart, id, name })
}

// Replaces the offer that has this id, or else adds it after the others.
pub fn Shop.put_offer(edit self, offer: Offer) {
  if @offers.find_where(it => it.id == offer.id) is some(at) {
    @offers[at] = offer
  } else {
    @offers.push(offer)
  }
}

// The products' categories, and then any others that an offer still names, each once.
pub fn Shop.categories(self) -> List<Text> {
  var names = @products.map(product => product.category)
  for target in @offers.flat_map(offer => offer.all_targets()) {
    if target is :category(name) { names.push(name) }
  }

  tally(names).map(it => it.thing)
}

pub fn Shop.remove_offer(edit self, id: OfferId) {
  @offers.retain(it => it.id != id)
  @pairings.forget(id)
}

pub fn Shop.put_product(edit self, product: Product) {
  if @products.find_where(it => it.id == product.id) is some(at) {
    @rename_in_orders(at, product.name)
    @products[at] = product
  } else {
    @products.push(product)
  }
}

// If a file has given two products one name, the orders are the first's.
fn Shop.rename_in_orders(edit self, at: Size, name: Str) {
  former = @products[at].name
  if name == former or @products[..at].any(it => is_same_name(it.name, former)) { return }
  @past_orders = Frozen.of(@past_orders.with_renamed(former, name))
}

// An offer that names the product goes on saying so, for the owner to see and mend.
pub fn Shop.remove_product(edit self, id: ProductId) {
  @products.retain(it => it.id != id)
  for edit cart in @carts { cart.set_quantity(id, 0) }
}

pub fn Shop.reorder_offers(edit self, sequence: [OfferId]) {
  claim is_permutation(@offers, old @offers)

  @offers.sort_by(offer => sequence.find(offer.id) else sequence.size)
}
