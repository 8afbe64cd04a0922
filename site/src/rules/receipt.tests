import random
import ./drawn_shops { draw_shop }
import ./fixtures { all_paired, cocoa, mug, tea }
import ./offer { OfferId }

const first = OfferId(7)
const second = OfferId(2)

test "a line gathers its items' savings, in the order that the offers ran" {
  var ledger = Ledger([tea, tea, cocoa], all_paired(:stack))
  ledger.take_off(first, [1], 500)
  ledger.take_off(second, [0, 1, 2], 200)
  receipt = Receipt.of(ledger)

  expect receipt.lines.map(line => (line.quantity, line.shelf_price, line.paid))
    == [(2, 2000, 1350), (1, 500, 450)]
  expect receipt.lines[0].savings.map(it => (it.offer, it.cents)) == [(first, 500), (second, 150)]
  expect (receipt.subtotal, receipt.discount, receipt.to_pay) == (2500, 700, 1800)
  expect receipt.profit() == 400
}

test "an item below cost is flagged even if its line makes a profit" {
  var ledger = Ledger([tea, tea], all_paired(:stack))
  ledger.take_off(first, [1], 401)
  expect Receipt.of(ledger).lines.map(line => (line.below_cost, line.loss)) == [(1, 1)]
}

test "an item sold at exactly its cost isn't flagged" {
  var ledger = Ledger([mug], all_paired(:stack))
  ledger.take_off(first, [0], 500)
  expect Receipt.of(ledger).below_cost() == 0
}

test "a share that was rounded to nothing isn't printed" {
  var ledger = Ledger([tea, mug], all_paired(:stack))
  ledger.take_off(first, [0, 1], 1)
  expect Receipt.of(ledger).lines.map(line => line.savings.size) == [0, 1]
}

test "each line has its own flags, and its loss isn't offset by an item that made a profit" {
  var ledger = Ledger([tea, cocoa, tea, mug, tea], all_paired(:stack))
  ledger.take_off(first, [0], 450)
  ledger.take_off(first, [2], 1000)
  ledger.take_off(second, [3], 507)
  expect Receipt.of(ledger).lines
      .map(line => (line.product, line.quantity, line.below_cost, line.loss))
    == [(tea, 3, 2, 650), (cocoa, 1, 0, 0), (mug, 1, 1, 7)]
}

test "a line lists each offer that saved something once, in the owner's order" (seed: u64) {
  var rng = random.new(seed)
  shop = draw_shop(edit rng)
  ledger = shop.check_out(shop.carts[0]).ledger
  lines = Receipt.of(ledger).lines
  expect lines.map(line => line.product)
    == shop.products.filter(it => shop.carts[0].quantity(it.id) > 0)
  for line in lines {
    savings =
      ledger.items.filter(item => item.product == line.product).flat_map(item => item.savings)
    expect line.savings.map(it => it.offer) == shop.offers
      .map(it => it.id)
      .filter(id => savings.any(it => it.offer == id and it.cents > 0))
  }
}
