import ./example { example_shop }

expect Shop.from_json(json.encode(example_shop())) == example_shop()
expect Shop.from_json(`{"name": "some other file"}`) is none

test "a shop whose ids clash is refused" {
  var shop = example_shop()
  shop.products[1].id = shop.products[0].id
  expect Shop.from_json(json.encode(shop)) is none
  expect Shop.from_json(json.encode(Shop { ..example_shop(), next_id: 33 })) is none
}

test "a shop with a negative price is refused" {
  expect Shop.from_json(json.encode(example_shop()).replace("14.00", "-14.00")) is none
}

fn example_with_pair(listing: Str) -> Shop {
  text = json.encode(example_shop())
  expect text.contains(`[[21,23],"stack"]`)
  Shop.from_json(text.replace(`[[21,23],"stack"]`, listing)) else panic("it should open")
}

test "a pair that's listed with its larger id first is read as it's written, and can be changed" {
  var shop = example_with_pair(`[[23,21],"stack"]`)
  expect shop.pairings.between(OfferId(21), OfferId(23)) == :stack
  expect shop.check_out(shop.carts[0]).ledger.to_pay() == 4750

  shop.pairings.set(OfferId(21), OfferId(23), :exclusive)
  expect shop.pairings.between(OfferId(23), OfferId(21)) == :exclusive
  expect not json.encode(shop).contains("[23,21]")
}

// The page used to save such a shop, when the owner changed a pair that her file had backwards.
test "a pair that's listed both ways goes by the page's own listing" {
  shop = example_with_pair(`[[23,21],"stack"],[[21,23],"separate"]`)
  expect shop.pairings.between(OfferId(21), OfferId(23)) == :separate
  expect shop.pairings.between(OfferId(23), OfferId(21)) == :separate
}
