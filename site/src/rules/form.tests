// The pricing compares categories and codes exactly, so the forms have to keep to one spelling.
import random
import ./drawn_shops { draw_shop }
import ./offer_draft { OfferDraft }
import ./product_draft { ProductDraft }
import ./shop { Shop }

fn totals(shop: Shop) -> List<Int> { shop.check_out(shop.carts[0]).steps.map(step => step.to_pay) }

fn with_pans(take shop: Shop, category: Str) -> Shop {
  ProductDraft { name: "Pan", category, price: 20.00, cost: 0 }.save(edit shop)
  shop.carts[0].add(shop.products[shop.products.size - 1].id, 6)
  shop
}

test "a new product sells the same, however its category is typed" (seed: u64) {
  var rng = random.new(seed)
  shop = draw_shop(edit rng)
  expect totals(with_pans(shop, " wARE")) == totals(with_pans(shop, "Ware"))
}

test "saving each form untouched changes nothing, however a file spells things" (seed: u64) {
  var rng = random.new(seed)
  text = draw_shop(edit rng).to_file().replace("HIGH", "hi").replace("Ware", "drinks")
  opened = Shop.from_file(text) else panic("it should open")
  var shop = copy opened
  for product in opened.products { ProductDraft.of(product).save(edit shop) }
  for offer in opened.offers { OfferDraft.of(offer, opened).save(edit shop) }
  expect shop == opened
}
