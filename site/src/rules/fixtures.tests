// A small shop for the tests of the rules.
import ./cart { Cart, CartId, Quantity }
import ./catalog { Product, ProductId }
import ./money { Price }
import ./offer { Offer, OfferId, Reward }
import ./pairings { Pairing, Pairings }

pub const tea = product(1, "Tea", "Drinks", 10.00, 6.00)
pub const cocoa = product(2, "Cocoa", "Drinks", 5.00, 2.00)
pub const mug = product(3, "Mug", "Ware", 20.00, 15.00)
pub const products: List<Product> = [tea, cocoa, mug]

pub fn product(id: Int, name: Str, category: Str, price: Price, cost: Price) -> Product {
  Product { id: ProductId(id), emoji: "", name, category, price, cost }
}

pub fn offer_of(id: Int, reward: Reward) -> Offer {
  Offer { id: OfferId(id), name: "Offer {id}", reward }
}

pub fn cart_of(teas: Quantity = 0, cocoas: Quantity = 0, mugs: Quantity = 0) -> Cart {
  var filled = Cart { id: CartId(1), name: "Cart" }
  filled.quantities[mug.id] = mugs
  filled.quantities[tea.id] = teas
  filled.quantities[cocoa.id] = cocoas
  filled
}

// Pairs each of the offers 1 to 9 with the others in the same way.
pub fn all_paired(pairing: Pairing) -> Pairings {
  var paired = Pairings()
  for a in 1..=9 {
    for b in 1..a { paired.set(OfferId(a), OfferId(b), pairing) }
  }

  paired
}
