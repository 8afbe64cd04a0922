// What the shop sells, and the ways that an offer can name some of it.
import unicode
import ./money { Price }
import ./terms { is_named }

pub type ProductId = distinct Int

pub data Product {
  key id: ProductId,
  emoji: Text,
  name: Text,
  category: Text,
  price: Price,
  cost: Price,
}

pub type Target = everything | category(Text) | product(ProductId)

pub fn Product.is_in(self, targets: [Target]) -> Bool {
  claim result == is_named(self, targets)

  targets.any(target => match target {
    :everything => true
    :category(name) => name == @category
    :product(id) => id == @id
  })
}

// Where each product is, under its `unicode.name_key`. Two can share a name in a file that was
// edited by hand, and then it's the first's.
pub fn places_by_name(products: [Product]) -> Map<Text, Size> {
  claim every key: Text {
    result.get(key) == products.find_where(it => unicode.name_key(it.name) == key)
  }

  var places = Map<Text, Size>()
  for at, product in products {
    key = unicode.name_key(product.name)
    if not places.has(key) { places[key] = at }
  }

  places
}
