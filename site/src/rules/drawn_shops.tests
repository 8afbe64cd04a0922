// Makes up shops for the generated tests. Amounts come mostly from short lists, so that prices tie,
// shares round to nothing, and carts land exactly on a threshold.
import random { Rng }
import unicode
import ./cart { Cart, CartId }
import ./catalog { Product, ProductId, Target }
import ./checkout { Outcome, Step }
import ./money { Dollars, Percent, Price }
import ./offer { Basis, Color, Condition, Limit, Offer, OfferId, Reward }
import ./pairings { Pairing }
import ./past_order { PastOrder, PastOrders, Units }
import ./shop { Shop }

const usual_prices: List<Price> = [0, 0.01, 0.02, 0.04, 0.05, 5.00, 5.00, 10.00, 10.00, 99_999.99]
const usual_percents: List<Percent> = [1, 10, 10, 33, 50, 99, 100]
const categories: List<Text> = ["Drinks", "Ware"]
const codes: List<Text> = ["HI", "HIGH"]
const names: List<Text> = ["Plain", "Thé \"vert\" 🍵", `<b>\ {1}`]

// The shop has one cart. Its products and offers aren't in the order of their ids.
pub fn draw_shop(edit rng: Rng, most_offers: Int = 6) -> Shop {
  var shop = Shop.empty()
  for _ in 0..rng.between(1, 5) {
    product = draw_product(edit rng, ProductId(shop.new_id()))
    shop.products.push(product)
  }

  cart = draw_cart(edit rng, CartId(shop.new_id()), shop.products)
  for _ in 0..rng.between(0, most_offers) {
    offer = draw_offer(edit rng, OfferId(shop.new_id()), shop.products, cart)
    for other in shop.offers {
      pairing = pick(edit rng, [Pairing.stack, :stack, :stack, :separate, :exclusive])
      shop.pairings.set(offer.id, other.id, pairing)
    }

    shop.offers.push(offer)
  }

  shop.carts.push(cart)
  rng.shuffle(edit shop.products)
  rng.shuffle(edit shop.offers)
  shop.past_orders = Frozen.of(draw_orders(edit rng, shop.products))
  shop
}

pub fn pick<T: Copy>(edit rng: Rng, choices: [T]) -> T { choices[rng.below(choices.size)] }

fn draw_price(edit rng: Rng) -> Price {
  if rng.chance(0.25) { Dollars.units(rng.below(3000)) } else { pick(edit rng, usual_prices) }
}

fn draw_product(edit rng: Rng, id: ProductId) -> Product {
  Product {
    id,
    emoji: "📦",
    name: "{pick(edit rng, names)} {Int(id)}",
    category: pick(edit rng, categories),
    price: draw_price(edit rng),
    cost: draw_price(edit rng),
  }
}

fn draw_cart(edit rng: Rng, id: CartId, products: [Product]) -> Cart {
  var cart = Cart { id, name: pick(edit rng, names), is_member: rng.chance(0.6) }
  cart.coupons = rng.sample(codes, rng.between(0, codes.size))
  for product in products { cart.set_quantity(product.id, rng.between(0, 5)) }
  cart
}

// Each product has two spellings, and the first name is no product's.
fn draw_orders(edit rng: Rng, products: [Product]) -> PastOrders {
  known = products.map(it => it.name)
  spellings = names[..1] + known + known.map(it => unicode.upper(it))
  all = List.filled_by(rng.between(0, 6), at => draw_order(edit rng, "A{at}", spellings.size))
  PastOrders { names: spellings, all }
}

// Now and then it names the product that's missing, or has about 99 of one.
fn draw_order(edit rng: Rng, name: Str, spellings: Size) -> PastOrder {
  var order = PastOrder { name, is_member: rng.chance(0.6) }
  order.coupons = rng.sample(codes + ["Other"], rng.between(0, 2)).map(it => unicode.lower(it))
  for _ in 0..rng.between(1, 4) {
    place: Size = if rng.chance(0.08) { 0 } else { rng.between(1, spellings - 1) }
    units: Units = if rng.chance(0.08) { rng.between(97, 100) } else { rng.between(1, 3) }
    order.purchases.push((place, units))
  }

  order
}

fn draw_offer(edit rng: Rng, id: OfferId, products: [Product], cart: Cart) -> Offer {
  var conditions = List<Condition>()
  while rng.chance(0.4) { conditions.push(draw_condition(edit rng, products, cart)) }

  Offer {
    id,
    name: pick(edit rng, names),
    reward: draw_reward(edit rng, products),
    limit: if rng.chance(0.4) { Limit.of(draw_price(edit rng)) } else { none },
    targets: draw_targets(edit rng, products),
    exceptions: if rng.chance(0.25) { draw_targets(edit rng, products) } else { [] },
    conditions,
    color: pick(edit rng, Color.all),
    is_on: rng.chance(0.9),
  }
}

fn draw_targets(edit rng: Rng, products: [Product]) -> List<Target> {
  var targets = List<Target>()
  for _ in 0..rng.between(1, 2) {
    targets.push(match rng.below(3) {
      0 => :everything
      1 => :category(pick(edit rng, categories))
      else => :product(pick(edit rng, products).id)
    })
  }

  targets
}

fn draw_reward(edit rng: Rng, products: [Product]) -> Reward {
  (percent, count) = (pick(edit rng, usual_percents), rng.between(1, 3))
  match rng.below(6) {
    0 => :percent_off(percent)
    1 => :amount_off_each(draw_price(edit rng))
    2 => :amount_off(draw_price(edit rng))
    3 => :multibuy(count, rng.between(1, 2))
    4 => :bundle_price(count, draw_price(edit rng))
    else => :add_on(count, draw_targets(edit rng, products), percent)
  }
}

fn draw_condition(edit rng: Rng, products: [Product], cart: Cart) -> Condition {
  match rng.below(5) {
    0 => :member
    1 => :coupon(pick(edit rng, codes))
    2 => :contains(rng.between(1, 6), draw_targets(edit rng, products))
    else => {
      subtotal = cart.contents(products).sum(product => product.price.units)
      cents = pick(edit rng, [0, subtotal / 2, subtotal - 1, subtotal, subtotal + 1])
      :spend(Dollars.units(cents.clamp(0, 9_999_999)), pick(edit rng, Basis.all))
    }
  }
}

test "in the drawn shops, every reward is held back by a limit, and some only just aren't" {
  var rng = random.new(1), steps = List<Step>()
  for _ in 0..1000 {
    shop = draw_shop(edit rng)
    steps.append(shop.check_out(shop.carts[0]).steps)
  }

  held = steps.filter(it => it.held_back_from is not none).map(it => it.offer.reward)
  expect held.any(it => it is :percent_off(_))
  expect held.any(it => it is :amount_off_each(_))
  expect held.any(it => it is :amount_off(_))
  expect held.any(it => it is :multibuy(_, _))
  expect held.any(it => it is :bundle_price(_, _))
  expect held.any(it => it is :add_on(_, _, _))
  expect steps.any(it => it.held_back_from is none and it.offer.limit?.units == it.saved)
}

test "the drawn shops reach every outcome and every shortfall" {
  var rng = random.new(1), outcomes = List<Outcome>()
  for _ in 0..300 {
    shop = draw_shop(edit rng)
    outcomes.append(shop.check_out(shop.carts[0]).steps.map(step => step.outcome))
  }

  for plain in [Outcome.applied, :switched_off, :nothing_covered, :too_few_items, :saves_nothing] {
    expect outcomes.has(plain)
  }

  expect outcomes.any(it => it is :shut_out_by(_))
  expect outcomes.has(:unmet([:spending(1, false)]))
  expect outcomes.any(it => it is :unmet([:spending(_, true)]))
  expect outcomes.any(it => it is :unmet([:items(1, _)]))
  expect outcomes.any(it => it is :unmet([:coupon(_)]))
  expect outcomes.has(:unmet([:membership]))
}
