import random
import ./drawn_shops { draw_shop, pick }
import ./example { example_shop }
import ./product_draft { ProductDraft }
import ./sheet { mistakes_in }
import ./spelling { is_same_name }

const header = "name,category,price,cost\n"

fn mistakes_from(rows: Str) -> List<Text> {
  var shop = example_shop()
  _ = import_products(edit shop, header + rows) catch refusal {
    expect shop == example_shop()
    return mistakes_in(refusal)
  }

  []
}

test "a name that's known is updated in place, and the others are added in the file's order" {
  var shop = example_shop()
  rows = "Rake,Garden,20,9\n JAM ,bakery,7.5,3\nHoney,Pantry,11,6\nHoe,GARDEN,0,\"$99,999.99\""
  expect import_products(edit shop, header + rows) == Changes { added: 2, updated: 1, unchanged: 1 }

  var expected = example_shop()
  expected.products[7] = Product { ..expected.products[7], category: "Bakery", price: 7.5, cost: 3 }
  rake = Product {
    id: ProductId(100),
    emoji: "📦",
    name: "Rake",
    category: "Garden",
    price: 20,
    cost: 9,
  }

  hoe = Product { ..rake, id: ProductId(101), name: "Hoe", price: 0, cost: 99_999.99 }
  expect shop == Shop { ..expected, products: expected.products + [rake, hoe], next_id: 102 }
}

test "a category keeps its spelling while the file moves its products out and others in" {
  var shop = example_shop()
  shop.products[0].category = "Beans"
  _ = import_products(edit shop, header + "House blend,Drinks,1,1\nKona roast,beans,1,1")
  expect shop.products[1].category == "Beans"
}

test "each thing that's wrong with a row is a mistake" {
  expect mistakes_from(",,100000,\n,Garden,-1,free\nJam,Pantry,1,1\njam,Pantry,1,0.001") == [
    "2: The name is blank.",
    "2: The category is blank.",
    "2: The price “100000” isn't an amount from 0 to 99,999.99, in whole cents.",
    "2: The cost is blank.",
    "3: The name is blank.",
    "3: The price “-1” isn't an amount from 0 to 99,999.99, in whole cents.",
    "3: The cost “free” isn't an amount from 0 to 99,999.99, in whole cents.",
    "5: The name “jam” is repeated from row 4.",
    "5: The cost “0.001” isn't an amount from 0 to 99,999.99, in whole cents.",
  ]
}

test "an import does what typing each row into the product form would" (seed: u64) {
  var rng = random.new(seed)
  var shop = draw_shop(edit rng)
  var typed = copy shop, text: Text = header
  names = shop.products.map(it => unicode.upper(it.name)) + ["Rake", "Hoe"]
  for name in rng.sample(names, rng.between(1, names.size)) {
    category = pick(edit rng, ["garden", "Garden", " GARDEN"])
    price: Price = pick(edit rng, [Price(0), 0.05, 12.00])
    text.add("\"{name.replace("\"", "\"\"")}\",{category},{price},1\n")

    known = typed.products.first_where(it => is_same_name(it.name, name))
    opened = known.map(it => ProductDraft.of(it)) else ProductDraft { name }
    ProductDraft { ..opened, category, price, cost: 1 }.save(edit typed)
  }

  _ = import_products(edit shop, text)
  expect shop == typed
}
