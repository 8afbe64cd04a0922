// The orders from the till. They know their products only by name, so one can wait for a product
// that the shop doesn't have.
//
// Every change to the shop saves them all again, in a time that goes by the size of their text. So
// each product's name is kept once, and an order is saved without its fields' names.
import unicode
import ./cart { Cart, CartId, Quantity }
import ./catalog { Product, ProductId, places_by_name }
import ./spelling { is_same_name }

pub const most_orders = 5000

pub type Units = Int where it >= 1

// The place of a product's name among the orders' `names`, and how many were bought.
pub type Purchase = (Size, Units)

pub data PastOrder {
  name: Text,
  purchases: List<Purchase> = [],
  coupons: List<Text> = [],
  is_member: Bool = false,
}

type SavedOrder = (Text, List<Purchase>, List<Text>, Bool)

pub PastOrder is StandIn {
  fn stand_in(self) -> SavedOrder { (@name, @purchases, @coupons, @is_member) }

  fn from_stand_in(take saved: SavedOrder) -> PastOrder? {
    (name, purchases, coupons, is_member) = take saved
    PastOrder { name, purchases, coupons, is_member }
  }
}

pub data PastOrders { names: List<Text> = [], all: List<PastOrder> = [] }
  where all.size <= most_orders
    and all.all(order => order.purchases.all(purchase => purchase.0 < names.size))

pub fn PastOrders.with_renamed(self, from: Str, to: Str) -> PastOrders {
  PastOrders {
    names: @names.map(name => if is_same_name(name, from) { copy to } else { name }),
    all: copy @all,
  }
}

// What one of the orders' names stands for today.
pub type Match = found(Product) | missing(Text)

pub fn PastOrders.matches(self, products: [Product]) -> List<Match> {
  claim result.size == @names.size
  claim every at, name in @names {
    match products.first_where(it => is_same_name(it.name, name)) {
      some(product) => result[at] == :found(product)
      none => result[at] == :missing(name)
    }
  }

  places = places_by_name(products)
  @names.map(name => match places.get(unicode.name_key(name)) {
    some(at) => Match.found(products[at])
    none => Match.missing(name)
  })
}

// Why an order can't be priced.
pub data Snags { missing: List<Text>, too_many: List<(Text, i128)> }

// `codes` are the coupons that the offers ask for.
pub fn PastOrder.to_cart(self, matches: [Match], codes: [Text]) -> Cart {
  claim succeeds == can_be_counted(self, matches)
  claim if succeeds { is_whole(result, self, matches) }

  var counts = Map<ProductId, (Text, i128)>(), missing = Map<Text, Text>()
  for done, purchase in @purchases {
    invariant (missing.size == 0)
      == every earlier in @purchases[..done] { matches.get(earlier.0) is some(:found(_)) }
    invariant every id: ProductId {
      units_of(id, @purchases[..done], matches) == match counts.get(id) {
        some(count) => count.1
        none => 0
      }
    }

    invariant every _, count in counts { count.1 >= 0 }

    (at, units) = purchase
    match matches[at] {
      :found(product) => counts.get_or_insert(product.id, (product.name, 0)).1 += units
      :missing(name) => _ = missing.get_or_insert(unicode.name_key(name), name)
    }
  }

  var cart = Cart {
    id: CartId(0),
    name: @name,
    coupons: @coupons_for(codes),
    is_member: @is_member,
  }

  var too_many = List<(Text, i128)>()
  for id, count in counts {
    invariant if too_many.size > 0 {
      any _, other in counts { other.1 > 99 }
    }

    invariant every other: ProductId { counts.has(other) or not cart.quantities.has(other) }
    invariant if too_many.size == 0 {
      every other, bought in counts {
        _rest.has(other) or cart.quantities.get(other) is some(held) and held == bought.1
      }
    }

    if Quantity.of(count.1) is some(quantity) {
      cart.quantities[id] = quantity
    } else {
      too_many.push(count)
    }
  }

  if missing.size > 0 or too_many.size > 0 { fail Snags { missing: missing.values(), too_many } }
  cart
}

pub spec fn can_be_counted(order: PastOrder, matches: [Match]) -> Bool {
  every purchase in order.purchases { matches.get(purchase.0) is some(:found(_)) }
    and every id: ProductId { units_of(id, order.purchases, matches) <= 99 }
}

// The cart has all that was bought, and nothing else.
pub spec fn is_whole(cart: Cart, order: PastOrder, matches: [Match]) -> Bool {
  cart.name == order.name
    and cart.is_member == order.is_member
    and every id: ProductId { cart.quantity(id) == units_of(id, order.purchases, matches) }
}

pub spec fn units_of(id: ProductId, purchases: [Purchase], matches: [Match]) -> Int {
  purchases.sum(
    purchase => if matches.get(purchase.0) is some(:found(product)) and product.id == id {
      purchase.1
    } else {
      0
    }
  )
}

// The pricing compares codes exactly, so each is spelled as the offers have it. One that they don't
// ask for is in capitals, as the offer's form would make it.
fn PastOrder.coupons_for(self, codes: [Text]) -> List<Text> {
  asked = codes.filter(code => @coupons.any(it => is_same_name(it, code)))
  others = @coupons.filter(it => not asked.any(code => is_same_name(it, code)))
  asked + others.map(it => unicode.upper(it))
}
