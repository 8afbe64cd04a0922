import ./fixtures { cart_of, mug, products, tea }

expect cart_of(teas: 2, mugs: 1).contents(products) == [tea, tea, mug]
expect cart_of().contents(products).is_empty()
