import ./fixtures { cocoa, mug, offer_of, products, tea }

test "an exception wins over a target" {
  drinks = Offer { ..offer_of(1, :percent_off(10)), targets: [:category("Drinks")] }
  expect products.filter(product => drinks.covers(product)) == [tea, cocoa]

  no_tea = Offer { ..drinks, exceptions: [:product(tea.id)] }
  expect products.filter(product => no_tea.covers(product)) == [cocoa]
}

test "an add-on covers what's bought and what's added" {
  free_mug = Offer {
    ..offer_of(1, :add_on(1, [:product(mug.id)], 100)),
    targets: [:product(tea.id)],
  }

  expect products.filter(product => free_mug.covers(product)) == [tea, mug]
}
