import random
import ./drawn_shops { pick }
import ./example { example_shop }
import ./sheet { mistakes_in }

pub const four_orders = """
  Order,Date,Product,Quantity,Coupon,Member
  A1,Dec 1,House blend,2,welcome15,
  A1,Dec 1,Kona roast,1,,
  A2,Dec 1,House blend,3,,no
  A2,Dec 1,Croissant,1,,no
  A2,Dec 1,Jam,1,,no
  A3,Dec 2,Skillet,1,,
  A4,Dec 2,Cookie,2,SPRING,
  A3,Dec 2,skillet,1,,yes

  """

const header = "order,product,quantity,coupon,member\n"

// A file of orders named 1, 2 and so on, which are each the same as A2.
pub fn copies_of_a2(count: Size) -> Text {
  rows =
    List.filled_by(count, at => "{at + 1},House blend,3\n{at + 1},Croissant,1\n{at + 1},Jam,1\n")
  header + rows.join("")
}

fn mistakes_from(text: Str) -> List<Text> {
  var shop = example_shop()
  import_orders(edit shop, four_orders)
  before = copy shop
  import_orders(edit shop, text) catch refusal {
    expect shop == before
    return mistakes_in(refusal)
  }

  []
}

test "an order's rows come together, with all their coupons and any yes" {
  rows = "b1,Tea,1,hi,YES\nA1,Mug,2.00,,\n B1 ,tea,\"1,000\",HI,no\nB1,Jam,3,Spring,"
  orders = read_orders(header + rows)
  expect orders.names == ["Tea", "Mug", "Jam"]
  expect orders.all == [
    PastOrder {
      name: "b1",
      purchases: [(0, 1), (0, 1000), (2, 3)],
      coupons: ["hi", "Spring"],
      is_member: true,
    },
    PastOrder { name: "A1", purchases: [(1, 2)] },
  ]
}

test "an import replaces the orders and nothing else, and needs no coupon or member column" {
  var shop = example_shop()
  import_orders(edit shop, four_orders)
  import_orders(edit shop, "quantity,product,order\n1,Jam,B1")
  orders = PastOrders { names: ["Jam"], all: [PastOrder { name: "B1", purchases: [(0, 1)] }] }
  expect shop == Shop { ..example_shop(), past_orders: Frozen.of(orders) }
}

test "each thing that's wrong with a row is a mistake" {
  expect mistakes_from(
    header + ",,,,maybe\nA,Jam,0\nA,Jam,-1\nA,Jam,1.5\nA,Jam,9999999999999999999"
  )
    == [
      "2: The order is blank.",
      "2: The product is blank.",
      "2: The quantity is blank.",
      "2: The member “maybe” isn't yes, no or blank.",
      "3: The quantity “0” isn't a whole number from 1.",
      "4: The quantity “-1” isn't a whole number from 1.",
      "5: The quantity “1.5” isn't a whole number from 1.",
      "6: The quantity “9999999999999999999” is too large.",
    ]
}

test "the limit is on orders and not on rows, and is reported once" {
  expect read_orders(copies_of_a2(5000) + "1,Honey,1").all.size == 5000
  expect mistakes_from(copies_of_a2(each(5001, 5003)))
    == ["15002: A file can have 5,000 orders, and this is one more."]
}

test "every row ends up in its own order, once" (seed: u64) {
  var rng = random.new(seed)
  rows = List.filled_by(rng.between(1, 12), at => (pick(edit rng, ["a", "A", "b", "c"]), at + 1))
  orders = read_orders(header + rows.map(((name, units)) => "{name},Tea,{units}\n").join("")).all
  expect orders.sum(it => it.purchases.size) == rows.size
  for order in orders {
    own = rows.filter(row => row.0.equals_no_case_ascii(order.name))
    expect order.name == own[0].0 and order.purchases.map(it => Int(it.1)) == own.map(it => it.1)
  }
}
