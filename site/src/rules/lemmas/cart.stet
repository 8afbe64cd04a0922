part of cart

proof fn counts_each(cart: Cart, catalog: [Product], id: ProductId) {
  require every product in catalog { List.filled(cart.quantity(product.id), product) returns _ }
  claim catalog
      .flat_map(product => List.filled(cart.quantity(product.id), product))
      .count(it => it.id == id)
    == catalog.count(it => it.id == id) * cart.quantity(id)

  if catalog.last() is some(last) {
    counts_each(cart, catalog[..catalog.size - 1], id)
    prove List.filled(cart.quantity(last.id), last).count(it => it.id == id)
      == if last.id == id { cart.quantity(id) } else { 0 }
  }
}
