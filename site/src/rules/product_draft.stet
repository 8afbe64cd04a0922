// A product while it's in the form.
import unicode
import ./catalog { Product, ProductId }
import ./form { Draft, Incomplete, filled }
import ./money { Price }
import ./shop { Shop }
import ./spelling { is_same_name, known_spelling }

pub const usual_emoji = "📦"

pub data ProductDraft {
  original: Product? = none,
  emoji: Text = usual_emoji,
  name: Text = "",
  category: Text = "",
  price: Price? = none,
  cost: Price? = none,
}

pub fn ProductDraft.of(product: Product) -> ProductDraft {
  Product { emoji, name, category, price, cost, .. } = product
  ProductDraft { original: product, emoji, name, category, price, cost }
}

pub ProductDraft is Draft {
  fn is_new(self) -> Bool { @original is none }
  fn has_original_in(self, shop: Shop) -> Bool { @replaces(shop) is not none }

  fn delete_original(self, edit shop: Shop) {
    if @original is some(product) { shop.remove_product(product.id) }
  }

  fn save(self, edit shop: Shop) {
    claim if fails { identical(shop, old shop) }
    claim if (old shop).has_sound_ids() { shop.has_sound_ids() }

    name = unicode.trim(@name)
    others = shop.products.filter(it => it != @original)
    if name.is_empty() { fail Incomplete { advice: "Give the product a name." } }
    if others.any(it => is_same_name(it.name, name)) {
      fail Incomplete { advice: "Another product has that name." }
    }

    typed = unicode.trim(@category)
    if typed.is_empty() { fail Incomplete { advice: "Give the product a category." } }

    category: Text = known_spelling(typed, shop.categories()) else typed
    price = filled(@price, "the price")
    cost = filled(@cost, "what it costs you")

    id = @replaces(shop)?.id else ProductId(shop.new_id())
    shop.put_product(Product { id, emoji: unicode.trim(@emoji), name, category, price, cost })
  }
}

// The product that a save would replace. There's none once another tab has edited or removed it.
fn ProductDraft.replaces(self, shop: Shop) -> Product? {
  shop.products.first_where(it => it == @original)
}
