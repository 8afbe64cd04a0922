// An order from the till. It knows its products only by name, so it can wait for one that the shop
// doesn't have.
import unicode
import ./cart { Cart, CartId, Quantity }
import ./catalog { Product }
import ./form { is_same_name }

pub const most_orders = 5000

pub type Units = Int where it >= 1

// A product's name, and how many were bought. It's a pair, which takes half the room to save.
pub type Purchase = (Text, Units)

pub data PastOrder {
  name: Text,
  purchases: List<Purchase> = [],
  coupons: List<Text> = [],
  is_member: Bool = false,
}

pub type PastOrders = List<PastOrder> where it.size <= most_orders

// Why an order can't be priced.
pub data Snags { missing: List<Text>, too_many: List<(Text, i128)> }

// `places` finds the products by name, and `codes` are the coupons that the offers ask for.
pub fn PastOrder.to_cart(
  self,
  products: [Product],
  places: Map<Text, Size>,
  codes: [Text],
) -> Cart {
  var counts = Map<Size, i128>(), missing = Map<Text, Text>()
  for (name, units) in @purchases {
    key = unicode.name_key(name)
    if places.get(key) is some(at) {
      counts.get_or_insert(at, 0) += units
    } else if not missing.has(key) {
      missing[key] = name
    }
  }

  var cart = Cart {
    id: CartId(0),
    name: @name,
    coupons: @coupons_for(codes),
    is_member: @is_member,
  }

  var too_many = List<(Text, i128)>()
  for at, count in counts {
    if Quantity.of(count) is some(quantity) {
      cart.quantities[products[at].id] = quantity
    } else {
      too_many.push((products[at].name, count))
    }
  }

  if missing.size > 0 or too_many.size > 0 { fail Snags { missing: missing.values(), too_many } }
  cart
}

// The pricing compares codes exactly, so each is spelled as the offers have it. One that they don't
// ask for is in capitals, as the offer's form would make it.
fn PastOrder.coupons_for(self, codes: [Text]) -> List<Text> {
  asked = codes.filter(code => @coupons.any(it => is_same_name(it, code)))
  others = @coupons.filter(it => not asked.any(code => is_same_name(it, code)))
  asked + others.map(it => unicode.upper(it))
}

pub fn with_renamed(take orders: PastOrders, from: Str, to: Str) -> PastOrders {
  key = unicode.name_key(from)
  for edit order in orders {
    for edit purchase in order.purchases {
      if unicode.name_key(purchase.0) == key { purchase.0 = to }
    }
  }

  orders
}
