// A ledger as the shopper would see it, with one line for each product.
import ./catalog { Product }
import ./ledger { Item, Ledger, Saving, total }
import ./offer { OfferId }

// `savings` has one entry for each offer. `below_cost` counts the line's items that sold for less
// than they cost the shop, and `loss` is how much less, in all.
pub data Line {
  product: Product,
  quantity: Int = 0,
  shelf_price: Int = 0,
  savings: List<Saving> = [],
  paid: Int = 0,
  below_cost: Int = 0,
  loss: Int = 0,
}

pub data Receipt { lines: List<Line>, subtotal: Int, discount: Int, to_pay: Int, cost: Int }

pub fn Receipt.of(ledger: Ledger) -> Receipt {
  // The savings on the lines add up to what the offers took off, to the cent.
  claim result.lines.sum(line => total(line.savings)) == result.discount
  claim result.discount == total(ledger.discounts)

  // Whichever way a shopper checks the sums, they come out right, and the shop never owes money.
  claim every line in result.lines { adds_up(line) }
  claim result.lines.sum(line => line.shelf_price) == result.subtotal
  claim result.lines.sum(line => line.paid) == result.to_pay
  claim result.subtotal - result.discount == result.to_pay and result.to_pay >= 0

  // As many items are flagged as were sold below cost.
  claim result.lines.sum(line => line.below_cost)
    == ledger.items.count(item => item.paid < item.product.cost.units)

  var lines = List<Line>()
  for at, item in ledger.items {
    invariant accounts_for(lines, ledger.items[..at])

    if lines.last()?.product.id != item.product.id { lines.push(Line { product: item.product }) }
    lines[lines.size - 1].add(item, ledger)
  }

  Receipt {
    lines,
    subtotal: ledger.subtotal(),
    discount: ledger.discount(),
    to_pay: ledger.to_pay(),
    cost: ledger.items.sum(item => item.product.cost.units),
  }
}

pub fn Receipt.profit(self) -> Int { @to_pay - @cost }
pub fn Receipt.below_cost(self) -> Int { @lines.sum(line => line.below_cost) }

pub spec fn adds_up(line: Line) -> Bool {
  line.shelf_price - total(line.savings) == line.paid and line.paid >= 0
}

spec fn accounts_for(lines: [Line], items: [Item]) -> Bool {
  lines.sum(line => total(line.savings)) == items.sum(item => total(item.savings))
    and lines.sum(line => line.shelf_price) == items.sum(item => item.product.price.units)
    and lines.sum(line => line.paid) == items.sum(item => item.paid)
    and lines.sum(line => line.below_cost)
      == items.count(item => item.paid < item.product.cost.units)
}

fn turn_of(offer: OfferId, ledger: Ledger) -> Size {
  ledger.discounts.find_where(it => it.offer == offer) else panic("a saving has no discount")
}

fn Line.add(edit self, item: Item, ledger: Ledger) {
  @quantity += 1
  @shelf_price += item.product.price.units
  @paid += item.paid
  if item.is_below_cost() {
    @below_cost += 1
    @loss += item.product.cost.units - item.paid
  }

  merge(edit @savings, item.savings, ledger)
}

// Keeps one entry for each offer, in the order that the offers ran.
fn merge(edit savings: List<Saving>, more: [Saving], ledger: Ledger) {
  claim total(savings) == total(old savings) + total(more)

  for saving in more {
    if savings.find_where(it => it.offer == saving.offer) is some(at) {
      savings[at].cents += saving.cents
    } else if saving.cents != 0 {
      savings.push(saving)
      savings.sort_by(it => turn_of(it.offer, ledger))
    }
  }
}
