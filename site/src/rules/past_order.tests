import ./example { example_shop }
import ./product_draft { ProductDraft }
import ./shop { Shop }

const jam = ProductId(8)
const honey = ProductId(7)

fn with_order(bought: [(Text, Units)], coupons: [Text] = []) -> Shop {
  purchases: List<Purchase> = List.filled_by(bought.size, at => (at, bought[at].1))
  order = PastOrder { name: "A1", purchases, coupons }
  orders = PastOrders { names: bought.map(it => it.0), all: [order] }
  Shop { ..example_shop(), past_orders: Frozen.of(orders) }
}

fn cart_in(shop: Shop) -> Cart {
  shop.past_orders.all[0].to_cart(shop.past_orders.matches(shop.products), shop.coupons())
}

fn rename(edit shop: Shop, id: ProductId, name: Str) {
  ProductDraft { ..ProductDraft.of(shop.product(id) else panic("it's there")), name }.save(
    edit shop
  )
}

test "a product's purchases add up, whatever their capitals" {
  cart = cart_in(with_order([("Jam", 60), ("honey", 1), ("JAM", 39)]))
  expect cart.name == "A1"
    and (cart.quantity(jam), cart.quantity(honey), cart.size()) == (99, 1, 100)
}

test "an order that can't be priced gives every reason, once" {
  shop = with_order([("Mug", 1), ("jam", 60), ("Honey", 1), ("MUG", 1), ("Jam", 40), ("Hoe", 1)])
  expect cart_in(shop) fails Snags { missing: ["Mug", "Hoe"], too_many: [("Jam", 100)] }
}

test "the largest quantities add up without overflowing" {
  shop = with_order([("Jam", Int.max_value()), ("Jam", Int.max_value())])
  expect cart_in(shop) fails Snags { missing: [], too_many: [("Jam", 18_446_744_073_709_551_614)] }
}

test "a coupon takes every spelling that the offers have for it" {
  var shop = with_order([("Jam", 1)], coupons: ["spring", "Welcome15"])
  expect cart_in(shop).coupons == ["WELCOME15", "SPRING"]
  shop.offers[0].conditions = [:coupon("welcome15"), :coupon("OTHER")]
  expect cart_in(shop).coupons == ["welcome15", "WELCOME15", "SPRING"]
}

test "orders stay with their products when two swap names" {
  var shop = with_order([("jam", 1), ("Honey", 2)])
  before = cart_in(shop)
  for (id, name) in [(jam, "Spare"), (honey, "Jam"), (jam, "Honey")] {
    rename(edit shop, id, name)
    expect cart_in(shop) == before
  }
}

test "a deleted product is missed under its last name, until another takes that" {
  var shop = with_order([("Jam", 1), ("Honey", 2)])
  rename(edit shop, jam, "Jelly")
  shop.remove_product(jam)
  ProductDraft { name: "Jam", category: "Pantry", price: 1, cost: 1 }.save(edit shop)
  expect cart_in(shop) fails Snags { missing: ["Jelly"], .. }
  rename(edit shop, honey, "JELLY")
  expect cart_in(shop).quantity(honey) == 3
}

test "of two products that a file names alike, only the first has the orders" {
  var shop = with_order([("Jam", 1)])
  shop.products[6].name = "jam"
  expect cart_in(shop).quantity(honey) == 1
  rename(edit shop, each(jam, honey), "Jelly")
  expect cart_in(shop).quantity(honey) == 1
}

// This is written out, so that a change to the format can't go unnoticed by changing both its ends.
const before_orders = `{"products":[],"offers":[],"pairings":{},"carts":[],"next_id":1`
const saved_order = `["A1",[[1,2]],["x"],true]`

fn from_file(orders: [Text]) -> Shop? {
  Shop.from_file(
    before_orders + `,"past_orders":{"names":["Tea","Jam"],"all":[` + orders.join(",") + "]}}"
  )
}

test "a shop's file has its orders, and one from before there were any still opens" {
  order = PastOrder { name: "A1", purchases: [(1, 2)], coupons: ["x"], is_member: true }
  orders = PastOrders { names: ["Tea", "Jam"], all: [order] }
  expect from_file([saved_order]) == Shop { ..Shop.empty(), past_orders: Frozen.of(orders) }
  expect Shop.from_file(before_orders + "}") == Shop.empty()
}

test "a shop's file is refused if it has a purchase that makes no sense" {
  expect from_file([saved_order.replace("[1,2]", each("[1,0]", "[2,2]", "[-1,2]"))]) is none
}

test "a shop's file can have 5,000 orders, and no more" {
  expect from_file(List.filled(5000, saved_order)) is not none
  expect from_file(List.filled(5001, saved_order)) is none
}
