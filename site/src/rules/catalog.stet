// What the shop sells, and the ways that an offer can name some of it.
import ./money { Price }

pub type ProductId = distinct Int

pub data Product {
  key id: ProductId,
  emoji: Text,
  name: Text,
  category: Text,
  price: Price,
  cost: Price,
}

pub type Target = everything | category(Text) | product(ProductId)

pub fn Product.is_in(self, targets: [Target]) -> Bool {
  targets.any(target => match target {
    :everything => true
    :category(name) => name == @category
    :product(id) => id == @id
  })
}
