// Brings a file of orders into the shop. Reading one doesn't depend on the shop, since an order can
// name a product or a coupon that comes later.
import unicode
import ./numbers
import ./past_order { PastOrder, PastOrders, Units, most_orders }
import ./sheet { quoted }
import ./shop { Shop }
import ./spelling { is_same_name }

pub fn import_orders(edit shop: Shop, text: Str) {
  claim if fails { identical(shop, old shop) }
  claim identical(shop, Shop { ..old shop, past_orders: shop.past_orders })

  shop.past_orders = Frozen.of(read_orders(text))
}

// The orders are in the order of their first rows.
fn read_orders(text: Str) -> PastOrders {
  var orders = Map<Text, PastOrder>(), names = List<Text>(), places = Map<Text, Size>()
  sheet.read_rows(text, ["order", "product", "quantity"], ["coupon", "member"], (_, cells) => {
    (name, product, quantity, coupon, member) = (cells[0], cells[1], cells[2], cells[3], cells[4])
    (key, units, answer) = (unicode.name_key(name), read_units(quantity), read_answer(member))

    var problems = List<Text>()
    if name.is_empty() { problems.push("The order is blank.") }
    if product.is_empty() { problems.push("The product is blank.") }
    if units is none { problems.push(quantity_problem(quantity)) }
    if answer is none {
      problems.push("The member {quoted(member)} isn't yes, no or blank.")
    }

    if name.is_empty() { return problems }

    if orders.size == most_orders and not orders.has(key) {
      problems.push("A file can have {most_orders.with_commas()} orders, and this is one more.")
    }

    place = copy places.get_or_insert(unicode.name_key(product), names.size)
    if place == names.size { names.push(product) }

    edit order = orders.get_or_insert(key, PastOrder { name })
    if units is some(bought) { order.purchases.push((place, bought)) }
    if answer == true { order.is_member = true }
    if not coupon.is_empty() and not order.coupons.any(it => is_same_name(it, coupon)) {
      order.coupons.push(coupon)
    }

    problems
  })

  PastOrders { names, all: orders.values() }
}

fn read_units(cell: Str) -> Units? { Units.of(try numbers.read_whole_number(cell)) }

fn quantity_problem(cell: Str) -> Text {
  if cell.is_empty() { return "The quantity is blank." }
  is_huge = cell.size > 18 and cell.bytes.all(it => it.is_digit())
  "The quantity {quoted(cell)} {if is_huge { "is too large" } else { "isn't a whole number from 1" }}."
}

fn read_answer(cell: Str) -> Bool? {
  match cell.lower_ascii() {
    "yes" => true
    "no" | "" => false
    else => none
  }
}
