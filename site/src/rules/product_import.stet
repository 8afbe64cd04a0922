// Brings a file of products into the shop, under the product form's rules.
import unicode
import ./catalog { Product, ProductId, places_by_name }
import ./money { Price }
import ./numbers
import ./product_draft { usual_emoji }
import ./sheet { quoted }
import ./shop { Shop }
import ./spelling { known_spelling }

// How many of a file's rows did each thing.
pub data Changes { added: Int = 0, updated: Int = 0, unchanged: Int = 0 }

data Listing { name: Text, category: Text, price: Price, cost: Price }

pub fn import_products(edit shop: Shop, text: Str) -> Changes {
  claim if fails { identical(shop, old shop) }
  claim identical(shop, Shop { ..old shop, products: shop.products, next_id: shop.next_id })
  claim if (old shop).has_sound_ids() { shop.has_sound_ids() }
  claim keeps_products(shop.products, old shop.products)

  listings = read_listings(text)
  places = places_by_name(shop.products)
  var categories = shop.categories(), changes = Changes {}
  for listing in listings {
    invariant every id: Int { shop.holders(id) <= max((old shop).holders(id), 1) }

    Listing { name, price, cost, .. } = listing
    category: Text = known_spelling(listing.category, categories) else listing.category
    if not categories.has(category) { categories.push(category) }

    if places.get(unicode.name_key(name)) is some(at) {
      updated = Product { ..shop.products[at], category, price, cost }
      if updated == shop.products[at] { changes.unchanged += 1 } else { changes.updated += 1 }
      shop.products[at] = updated
    } else {
      id = ProductId(shop.new_id())
      shop.products.push(Product { id, emoji: usual_emoji, name, category, price, cost })
      changes.added += 1
    }
  }

  changes
}

// Each is where it was, and at most its category, price and cost have changed.
pub spec fn keeps_products(after: [Product], before: [Product]) -> Bool {
  after.size >= before.size and every at, was in before {
    after[at].id == was.id and after[at].name == was.name and after[at].emoji == was.emoji
  }
}

fn read_listings(text: Str) -> List<Listing> {
  var listings = List<Listing>(), rows_by_name = Map<Text, Int>()
  sheet.read_rows(text, ["name", "category", "price", "cost"], [], (row, cells) => {
    (name, category) = (cells[0], cells[1])
    first_row = copy rows_by_name.get_or_insert(unicode.name_key(name), row)

    var problems = List<Text>()
    if name.is_empty() {
      problems.push("The name is blank.")
    } else if first_row != row {
      problems.push("The name {quoted(name)} is repeated from row {first_row}.")
    }

    if category.is_empty() { problems.push("The category is blank.") }
    amounts = (read_price(cells[2]), read_price(cells[3]))
    if amounts.0 is none { problems.push(amount_problem("price", cells[2])) }
    if amounts.1 is none { problems.push(amount_problem("cost", cells[3])) }
    if amounts is (some(price), some(cost)) {
      listings.push(Listing { name, category, price, cost })
    }

    problems
  })

  listings
}

fn read_price(cell: Str) -> Price? { Price.of(try numbers.read_amount(cell)) }

fn amount_problem(column: Str, cell: Str) -> Text {
  if cell.is_empty() { return "The {column} is blank." }
  "The {column} {quoted(cell)} isn't an amount from 0 to 99,999.99, in whole cents."
}
