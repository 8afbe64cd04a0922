// The cart that's being tried.
import ../rules/cart { Cart, CartId }
import ./document

var chosen: CartId? = none

pub live cart: Cart? =
  document.shop.carts.first_where(it => it.id == @chosen) else document.shop.carts.first()

pub fn choose(id: CartId) { @chosen = id }

pub fn change_cart(make_change: fn(edit Cart)) {
  id = @cart?.id else return
  document.change(shop => {
    if edit shop.carts.first_where(it => it.id == id) is some(found) { make_change(edit found) }
  })
}

pub fn add_cart(like: Cart) {
  document.change(shop => shop.add_cart(like))
  @chosen = document.shop.carts.last()?.id
}

pub fn add_empty_cart() { add_cart(Cart { id: CartId(0), name: "New cart" }) }

pub fn remove_cart(id: CartId) {
  document.change(shop => shop.carts.retain(it => it.id != id))
}
