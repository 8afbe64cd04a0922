// The cart that's being tried.
import ../rules/cart { Cart, CartId }
import ./document

var chosen: CartId? = none

pub live cart: Cart? =
  document.shop.carts.first_where(it => it.id == @chosen) else document.shop.carts.first()

pub fn choose(id: CartId) { @chosen = id }
