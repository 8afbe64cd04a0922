// The orders from the till. They know their products only by name, so one can wait for a product
// that the shop doesn't have.
//
// Every change to the shop saves them all again, in a time that goes by the size of their text. So
// each product's name is kept once, and an order is saved without its fields' names.
import unicode
import ./cart { Cart, CartId, Quantity }
import ./catalog { Product, ProductId, places_by_name }
import ./form { is_same_name }

pub const most_orders = 5000

pub type Units = Int where it >= 1

// The place of a product's name among the orders' `names`, and how many were bought.
pub type Purchase = (Size, Units)

pub data PastOrder {
  name: Text,
  purchases: List<Purchase> = [],
  coupons: List<Text> = [],
  is_member: Bool = false,
}

type SavedOrder = (Text, List<Purchase>, List<Text>, Bool)

pub PastOrder is StandIn {
  fn stand_in(self) -> SavedOrder { (@name, @purchases, @coupons, @is_member) }

  fn from_stand_in(take saved: SavedOrder) -> PastOrder? {
    (name, purchases, coupons, is_member) = take saved
    PastOrder { name, purchases, coupons, is_member }
  }
}

pub data PastOrders { names: List<Text> = [], all: List<PastOrder> = [] }
  where all.size <= most_orders
    and all.all(order => order.purchases.all(purchase => purchase.0 < names.size))

pub fn PastOrders.with_renamed(self, from: Str, to: Str) -> PastOrders {
  PastOrders {
    names: @names.map(name => if is_same_name(name, from) { copy to } else { name }),
    all: copy @all,
  }
}

// What one of the orders' names stands for today.
pub type Match = found(Product) | missing(Text)

pub fn PastOrders.matches(self, products: [Product]) -> List<Match> {
  places = places_by_name(products)
  @names.map(name => match places.get(unicode.name_key(name)) {
    some(at) => Match.found(products[at])
    none => Match.missing(name)
  })
}

// Why an order can't be priced.
pub data Snags { missing: List<Text>, too_many: List<(Text, i128)> }

// `codes` are the coupons that the offers ask for.
pub fn PastOrder.to_cart(self, matches: [Match], codes: [Text]) -> Cart {
  var counts = Map<ProductId, (Text, i128)>(), missing = Map<Text, Text>()
  for (at, units) in @purchases {
    match matches[at] {
      :found(product) => counts.get_or_insert(product.id, (product.name, 0)).1 += units
      :missing(name) => _ = missing.get_or_insert(unicode.name_key(name), name)
    }
  }

  var cart = Cart {
    id: CartId(0),
    name: @name,
    coupons: @coupons_for(codes),
    is_member: @is_member,
  }

  var too_many = List<(Text, i128)>()
  for id, count in counts {
    if Quantity.of(count.1) is some(quantity) {
      cart.quantities[id] = quantity
    } else {
      too_many.push(count)
    }
  }

  if missing.size > 0 or too_many.size > 0 { fail Snags { missing: missing.values(), too_many } }
  cart
}

// The pricing compares codes exactly, so each is spelled as the offers have it. One that they don't
// ask for is in capitals, as the offer's form would make it.
fn PastOrder.coupons_for(self, codes: [Text]) -> List<Text> {
  asked = codes.filter(code => @coupons.any(it => is_same_name(it, code)))
  others = @coupons.filter(it => not asked.any(code => is_same_name(it, code)))
  asked + others.map(it => unicode.upper(it))
}
