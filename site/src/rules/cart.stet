// A test cart: what's in it, and who brings it to the till.
import ./catalog { Product, ProductId }

part lemmas/cart

pub const max_quantity = 99

pub type CartId = distinct Int
pub type Quantity = Int where 0 <= it <= max_quantity, "Enter a whole number from 0 to 99."

pub data Cart {
  key id: CartId,
  name: Text,
  quantities: Map<ProductId, Quantity> = Map(),
  coupons: List<Text> = [],
  is_member: Bool = false,
}

pub fn Cart.quantity(self, product: ProductId) -> Quantity { @quantities.get(product) else 0 }

pub fn Cart.size(self) -> Int { @quantities.values().sum() }

// One entry for each single item. They're in the catalog's order, so the order in which a cart was
// filled never changes its receipt.
pub fn Cart.contents(self, catalog: [Product]) -> List<Product> {
  claim every product in result { catalog.has(product) }
  claim every id: ProductId {
    result.count(it => it.id == id)
      == catalog.count(it => it.id == id) * (@quantities.get(id) else 0)
  } by {
    counts_each(self, catalog, id)
  }

  catalog.flat_map(product => List.filled(@quantity(product.id), product))
}

pub fn Cart.set_quantity(edit self, product: ProductId, quantity: Quantity) {
  if quantity == 0 { _ = @quantities.swap_remove(product) } else { @quantities[product] = quantity }
}

// Does nothing if the quantity would go out of range.
pub fn Cart.add(edit self, product: ProductId, more: Int) {
  @set_quantity(product, Quantity.of(@quantity(product) + more) else return)
}

pub fn Cart.toggle_coupon(edit self, code: Str) {
  if @coupons.has(code) { @coupons.retain(it => it != code) } else { @coupons.push(code) }
}
