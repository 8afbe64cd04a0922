import random { Rng }
import ./drawn_shops { draw_shop }
import ./example { example_shop }
import ./offer_draft { OfferDraft }
import ./product_draft { ProductDraft }

expect Shop.from_json(json.encode(example_shop())) == example_shop()
expect Shop.from_json(`{"name": "some other file"}`) is none

test "a shop whose ids clash is refused" {
  var shop = example_shop()
  shop.products[1].id = shop.products[0].id
  expect Shop.from_json(json.encode(shop)) is none
}

test "a shop with a negative price is refused" {
  expect Shop.from_json(json.encode(example_shop()).replace("14.00", "-14.00")) is none
}

test "a file's limit is read, and the file is refused if it's out of range or misspelled" {
  var shop = example_shop()
  shop.offers[2].limit = 5.55
  text = json.encode(shop)
  expect Shop.from_file(text) == shop

  bad = each(`"limit":0`, `"limit":-1`, `"limit":1.005`, `"limit":100000`, `"limt":5.55`)
  expect Shop.from_file(text.replace(`"limit":5.55`, bad)) is none
}

fn example_with_pair(listing: Str) -> Shop {
  text = json.encode(example_shop())
  expect text.contains(`[[21,23],"stack"]`)
  Shop.from_json(text.replace(`[[21,23],"stack"]`, listing)) else panic("it should open")
}

test "a pair that's listed with its larger id first is read as it's written, and can be changed" {
  var shop = example_with_pair(`[[23,21],"stack"]`)
  expect shop.pairings.between(OfferId(21), OfferId(23)) == :stack
  expect shop.check_out(shop.carts[0]).ledger.to_pay() == 4750

  shop.pairings.set(OfferId(21), OfferId(23), :exclusive)
  expect shop.pairings.between(OfferId(23), OfferId(21)) == :exclusive
  expect not json.encode(shop).contains("[23,21]")
}

// The page used to save such a shop, when the owner changed a pair that her file had backwards.
test "a pair that's listed both ways goes by the page's own listing" {
  shop = example_with_pair(`[[23,21],"stack"],[[21,23],"separate"]`)
  expect shop.pairings.between(OfferId(21), OfferId(23)) == :separate
  expect shop.pairings.between(OfferId(23), OfferId(21)) == :separate
}

test "a shop with a misspelled field is refused" {
  field = each("conditions", "exceptions", "targets", "is_on", "allowed", "quantities")
  expect Shop.from_file(example_shop().to_file().replace("\"{field}\"", "\"{field}x\"")) is none
}

// This is written out, so that a change to the format can't go unnoticed by changing both its ends.
test "a file with each reward and condition that the example lacks still opens" {
  shop = Shop.from_file(
    `{"products":[],"offers":[`
      + `{"id":1,"name":"A","reward":{"amount_off_each":0.05},"is_on":false},`
      + `{"id":2,"name":"B","reward":{"bundle_price":[2,13.99]},"exceptions":[{"product":3}],`
      + `"conditions":[{"contains":[4,["everything"]]},{"spend":[30.00,"at_shelf_prices"]}]}`
      + `],"pairings":{"allowed":[[[1,2],"exclusive"]]},"carts":[],"next_id":4}`
  )

  expect shop?.offers == [
    Offer { id: OfferId(1), name: "A", reward: :amount_off_each(0.05), is_on: false },
    Offer {
      id: OfferId(2),
      name: "B",
      reward: :bundle_price(2, 13.99),
      exceptions: [:product(ProductId(3))],
      conditions: [:contains(4, [:everything]), :spend(30.00, :at_shelf_prices)],
    },
  ]
}

type Change = add_product | add_offer | copy_cart | remove_product(u8) | remove_offer(u8)

fn make(change: Change, edit shop: Shop) {
  ids = shop.ids()
  match change {
    :add_product => ProductDraft {
      name: "N".repeat(shop.products.sum(it => it.name.size) + 1),  // No other is as long.
      category: "Ware",
      price: 0.10,
      cost: 0,
    }.save(edit shop)
    :add_offer => OfferDraft { ..OfferDraft.blank(shop), name: "New" }.save(edit shop)
    :copy_cart => shop.add_cart(copy shop.carts[0])
    :remove_product(die) => shop.remove_product(ProductId(ids[die % ids.size]))
    :remove_offer(die) => shop.remove_offer(OfferId(ids[die % ids.size]))
  }
}

test "any shop comes back from its file, whatever is added or removed" (
  seed: u64,
  changes: [Change; 6],
) {
  var rng = random.new(seed)
  var shop = draw_shop(edit rng)
  expect Shop.from_file(shop.to_file()) == shop
  for change in changes {
    make(change, edit shop)
    expect Shop.from_file(shop.to_file()) == shop
  }
}

test "a shop opens before and after any changes, whatever its counter" (changes: [Change; 6]) {
  next_id = each(Int.min_value(), 0, 33, 34, 4_294_967_295, Int.max_value())
  var shop =
    Shop.from_file(Shop { ..example_shop(), next_id }.to_file()) else panic("it should open")
  for change in changes {
    make(change, edit shop)
    expect Shop.from_file(shop.to_file()) == shop
  }
}

// What a hand edit or another tab can leave: offers, carts and pairs that name things which are
// gone, and a counter that knows nothing of those.
fn draw_pruned_shop(edit rng: Rng) -> Shop {
  var shop = draw_shop(edit rng)
  next_id = rng.between(1, 3)
  shop.next_id = next_id
  shop.products.retain(it => Int(it.id) < next_id)

  // The cart and the offers move to ids below the counter, and leave their pairs behind.
  shop.carts[0].id = CartId(0)
  for edit offer in shop.offers { offer.id = OfferId(-Int(offer.id)) }
  Shop.from_file(shop.to_file()) else panic("it should open")
}

test "a new product is in no cart, and has only the offers that any like it would" (seed: u64) {
  var rng = random.new(seed)
  for _ in 0..10 {
    var shop = draw_pruned_shop(edit rng)
    for _ in 0..4 {
      make(:add_product, edit shop)
      added = shop.products[shop.products.size - 1]
      stranger = Product { ..added, id: ProductId(1000) }
      expect shop.carts[0].quantity(added.id) == 0
      expect totals_with(added, shop) == totals_with(stranger, shop)
    }
  }
}

// What each offer alone leaves to pay, once six of the newest product are added to the cart.
fn totals_with(newest: Product, shop: Shop) -> List<Int> {
  var cart = copy shop.carts[0]
  cart.set_quantity(newest.id, 6)
  products = shop.products[..shop.products.size - 1] + [newest]
  shop.offers.map(it => Shop { ..shop, products, offers: [it] }.check_out(cart).ledger.to_pay())
}

test "a new offer combines with none that its form didn't list" (seed: u64) {
  var rng = random.new(seed)
  var shop = draw_pruned_shop(edit rng)
  for _ in 0..6 {
    OfferDraft { name: "New", pairs: [] }.save(edit shop)
    others = shop.offers.size - 1
    expect shop.partners(shop.offers[others].id, :exclusive).size == others
  }
}

// Another tab's work: some of the shop as it was, and the rest replaced under the same ids.
fn draw_changed(edit rng: Rng, take shop: Shop) -> Shop {
  other = draw_shop(edit rng)
  if rng.chance(0.2) { return other }
  if rng.chance(0.5) { shop.pairings = other.pairings }
  for at, product in other.products {
    if at < shop.products.size and rng.chance(0.5) {
      shop.products[at] = Product { ..product, id: shop.products[at].id }
    }
  }

  for at, offer in other.offers {
    if at < shop.offers.size and rng.chance(0.5) {
      shop.offers[at] = Offer { ..offer, id: shop.offers[at].id }
    }
  }

  shop
}

test "a product's form replaces only what it opened with" (seed: u64) {
  var rng = random.new(seed)
  opened = draw_shop(edit rng)
  theirs = draw_changed(edit rng, opened)
  var shop = copy theirs
  ProductDraft { ..ProductDraft.of(opened.products[0]), name: "Mine" }.save(edit shop)
  expect shop.products.count(it => it.name == "Mine") == 1
  expect shop.products.filter(it => it.name != "Mine")
    == theirs.products.filter(it => it != opened.products[0])
}

test "an offer's form replaces only what it opened with, and no pair that it left alone" (
  seed: u64,
) {
  var rng = random.new(seed)
  opened = draw_shop(edit rng)
  original = opened.offers.first() else return
  theirs = draw_changed(edit rng, opened)
  var shop = copy theirs

  // The owner chooses again wherever the form asks her to.
  pairs = OfferDraft.of(original, opened).pairs
  var draft = OfferDraft { ..OfferDraft.of(original, theirs), name: "Mine", pairs }
  in_doubt = draft.pairs_in_doubt(theirs)
  for edit pair in draft.pairs {
    if in_doubt.has(pair) { pair.choose(pair.pairing, theirs) }
  }

  draft.save(edit shop)
  expect shop.offers.count(it => it.name == "Mine") == 1

  // The form has no switch, so it can still replace an offer that was only turned on or off.
  expect shop.offers.filter(it => it.name != "Mine")
    == theirs.offers.filter(it => it != Offer { ..original, is_on: it.is_on })
  for a in theirs.offers {
    for b in theirs.offers {
      expect shop.pairings.between(a.id, b.id) == theirs.pairings.between(a.id, b.id)
    }
  }
}

test "a product that's removed leaves every cart" {
  var shop = example_shop()
  shop.remove_product(ProductId(1))
  expect shop.carts.map(cart => cart.size()) == [5, 2, 4]
}
