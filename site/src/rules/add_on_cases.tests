// Add-ons on the example's products, where an item can fit both sides.
import ./cart { Cart, CartId }
import ./catalog { Target }
import ./example { example_shop }
import ./fixtures { offer_of }
import ./ledger { Ledger }
import ./money { Percent }
import ./offer { Count, Offer }
import ./shop { Shop }

const anything_free = with_drinks(1, :everything, 100)

fn with_drinks(count: Count, extra: Target, percent: Percent) -> Offer {
  Offer { ..offer_of(21, :add_on(count, [extra], percent)), targets: [:category("Drinks")] }
}

fn ring_up(offer: Offer, names: [Str]) -> Ledger {
  ring_up_in(Shop { ..example_shop(), offers: [offer] }, names)
}

fn ring_up_in(shop: Shop, names: [Str]) -> Ledger {
  var cart = Cart { id: CartId(31), name: "Cart" }
  for product in shop.products { cart.add(product.id, names.count(it => it == product.name)) }
  shop.check_out(cart).ledger
}

fn sets(ledger: Ledger) -> List<Text> {
  ledger.bundles.map(it => it.members.map(at => ledger.items[at].product.name).join(" + "))
}

test "a cookie doesn't take the place of a free Kona" {
  expect ring_up(anything_free, ["Kona roast", "Kona roast"]).to_pay() == 1800
  ledger = ring_up(anything_free, ["Kona roast", "Kona roast", "Cookie"])
  expect ledger.to_pay() == 2075
  expect ledger.items.map(item => item.paid) == [900, 900, 275]
}

test "an extra that fits only one side can be dearer than what's bought" {
  ledger = ring_up(anything_free, ["Kona roast", "Kona roast", "Skillet"])
  expect ledger.to_pay() == 3600 and sets(ledger) == ["Kona roast + Skillet"]
}

test "a dear drink earns a drink, and a cheap one earns the cookie" {
  ledger = ring_up(anything_free, ["Kona roast", "House blend", "Green tea", "Cookie"])
  expect ledger.to_pay() == 2700
  expect sets(ledger) == ["Kona roast + House blend", "Green tea + Cookie"]
}

test "two lesser extras can beat the dearest one" {
  ledger = ring_up(anything_free, ["Kona roast", "Kona roast", "Honey", "Bowl"])
  expect ledger.to_pay() == 3600 and sets(ledger) == ["Kona roast + Bowl", "Kona roast + Honey"]
}

test "a tie goes to the set with more bundles" {
  ledger = ring_up(anything_free, ["House blend", "House blend", "Sourdough", "Sourdough"])
  expect ledger.to_pay() == 2800
  expect sets(ledger) == ["House blend + Sourdough", "House blend + Sourdough"]
}

test "an extra that fits both sides is no dearer than any such item that's bought" {
  names = ["Kona roast", "Kona roast", "House blend", "Cookie"]
  ledger = ring_up(with_drinks(2, :everything, 50), names)
  expect ledger.to_pay() == 4575 and sets(ledger) == ["Kona roast + Kona roast + House blend"]
}

test "a tea can't earn half off a Kona" {
  names = ["Kona roast", "House blend", "Green tea"]
  ledger = ring_up(with_drinks(1, :category("Drinks"), 50), names)
  expect ledger.to_pay() == 3400 and sets(ledger) == ["Kona roast + House blend"]
}

test "a tie that's left goes to the extra that fits only one side" {
  var shop = Shop { ..example_shop(), offers: [anything_free] }
  shop.products[9].price = 18.00
  ledger = ring_up_in(shop, ["Kona roast", "Kona roast", "Skillet"])
  expect sets(ledger) == ["Kona roast + Skillet"]
}

// The 297 drinks earn the Skillets, Bowls and Honey. Even two Honeys are worth more than a Kona.
test "a cart with 99 of everything gets the best of its extras" {
  shop = example_shop()
  names = shop.products.flat_map(product => List.filled(99, product.name[..]))
  expect ring_up(anything_free, names).discount() == 99 * (3200 + 1200 + 1100)
}
