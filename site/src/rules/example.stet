// The shop that a first visit opens with. Its sale has a flaw on purpose: with three offers
// stacked, the dearest coffee sells below cost.
import ./cart { Cart, CartId, Quantity }
import ./catalog { Product, ProductId }
import ./money { Price }
import ./offer { Offer, OfferId }
import ./pairings { Pairings }
import ./shop { Shop }

pub fn example_shop() -> Shop {
  var allowed = Pairings()
  for (a, b) in [(21, 23), (21, 24), (22, 24), (23, 24), (24, 25)] {
    allowed.set(OfferId(a), OfferId(b), :stack)
  }

  for (a, b) in [(21, 22), (21, 25), (22, 23), (22, 25)] {
    allowed.set(OfferId(a), OfferId(b), :separate)
  }

  Shop { products, offers, pairings: allowed, carts: carts(), next_id: 100 }
}

// A file of orders for this shop, to show the columns.
pub const sample_orders = """
  order,product,quantity,coupon,member
  1001,Kona roast,3,WELCOME15,no
  1001,Croissant,2,,no
  1002,Skillet,1,,yes
  1002,Bowl,2,,yes
  1003,Honey,1,,

  """

const products: List<Product> = [
  product(1, "☕", "House blend", "Drinks", 14.00, 6.50),
  product(2, "🌋", "Kona roast", "Drinks", 18.00, 10.50),
  product(3, "🍵", "Green tea", "Drinks", 9.00, 3.50),
  product(4, "🥐", "Croissant", "Bakery", 3.50, 1.10),
  product(5, "🍞", "Sourdough", "Bakery", 7.00, 2.60),
  product(6, "🍪", "Cookie", "Bakery", 2.75, 0.80),
  product(7, "🍯", "Honey", "Pantry", 11.00, 6.00),
  product(8, "🍓", "Jam", "Pantry", 6.50, 2.90),
  product(9, "🍫", "Chocolate", "Pantry", 5.25, 2.40),
  product(10, "🍳", "Skillet", "Kitchen", 32.00, 21.00),
  product(11, "🥣", "Bowl", "Kitchen", 12.00, 5.50),
  product(12, "🥄", "Scoop", "Kitchen", 6.00, 2.00),
]

const offers: List<Offer> = [
  Offer {
    id: OfferId(21),
    name: "Three for two",
    reward: :multibuy(2, 1),
    targets: [:category("Drinks")],
    color: :teal,
  },
  Offer {
    id: OfferId(22),
    name: "Half-price treat",
    reward: :add_on(1, [:category("Bakery")], 50),
    targets: [:category("Drinks")],
    color: :amber,
  },
  Offer {
    id: OfferId(23),
    name: "Welcome coupon",
    reward: :percent_off(15),
    conditions: [:coupon("WELCOME15")],
    color: :violet,
  },
  Offer {
    id: OfferId(24),
    name: "Big basket",
    reward: :amount_off(10.00),
    conditions: [:spend(50.00, :after_earlier_offers)],
    color: :blue,
  },
  Offer {
    id: OfferId(25),
    name: "Kitchen club",
    reward: :percent_off(25),
    targets: [:category("Kitchen")],
    conditions: [:member],
    color: :pink,
  },
]

fn carts() -> List<Cart> {
  [
    Cart {
      id: CartId(31),
      name: "Coupon stacker",
      quantities: holding([(1, 2), (2, 1), (3, 1), (4, 1), (7, 1), (11, 1)]),
      coupons: ["WELCOME15"],
    },
    Cart { id: CartId(32), name: "Just over $50", quantities: holding([(1, 3), (4, 1), (8, 1)]) },
    Cart {
      id: CartId(33),
      name: "Club member",
      quantities: holding([(3, 1), (10, 1), (11, 2)]),
      coupons: ["WELCOME15"],
      is_member: true,
    },
  ]
}

fn product(id: Int, emoji: Str, name: Str, category: Str, price: Price, cost: Price) -> Product {
  Product { id: ProductId(id), emoji, name, category, price, cost }
}

fn holding(lines: [(Int, Quantity)]) -> Map<ProductId, Quantity> {
  Map.of(lines, ((id, quantity)) => (ProductId(id), quantity))
}
