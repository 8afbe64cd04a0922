import ./example { example_shop }

expect Shop.from_json(json.encode(example_shop())) == example_shop()
expect Shop.from_json(`{"name": "some other file"}`) is none

test "a shop whose ids clash is refused" {
  var shop = example_shop()
  shop.products[1].id = shop.products[0].id
  expect Shop.from_json(json.encode(shop)) is none
  expect Shop.from_json(json.encode(Shop { ..example_shop(), next_id: 33 })) is none
}

test "a shop with a negative price is refused" {
  expect Shop.from_json(json.encode(example_shop()).replace("14.00", "-14.00")) is none
}
