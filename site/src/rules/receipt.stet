// A ledger as the shopper would see it, with one line for each product.
import ./catalog { Product }
import ./ledger { Item, Ledger, Saving, total }
import ./offer { OfferId }

part lemmas/receipt

// `savings` has one entry for each offer. `below_cost` counts the line's items that sold for less
// than they cost the shop, and `loss` is how much less, in all.
pub data Line {
  product: Product,
  quantity: Int = 0,
  shelf_price: Int = 0,
  savings: List<Saving> = [],
  paid: Int = 0,
  below_cost: Int = 0,
  loss: Int = 0,
}

pub data Receipt { lines: List<Line>, subtotal: Int, discount: Int, to_pay: Int, cost: Int }

pub fn Receipt.of(ledger: Ledger) -> Receipt {
  // The savings on the lines add up to what the offers took off, to the cent.
  claim result.lines.sum(line => total(line.savings)) == result.discount
  claim result.discount == total(ledger.discounts)

  // Whichever way a shopper checks the sums, they come out right, and the shop never owes money.
  claim every line in result.lines { adds_up(line) }
  claim result.lines.sum(line => line.shelf_price) == result.subtotal
  claim result.lines.sum(line => line.paid) == result.to_pay
  claim result.subtotal - result.discount == result.to_pay and result.to_pay >= 0

  // As many items are flagged as were sold below cost.
  claim result.lines.sum(line => line.below_cost)
    == ledger.items.count(item => item.paid < item.product.cost.units)

  // Each product has one line, and that has its own items' flags, loss and savings.
  claim result.lines.all_distinct(line => line.product.id)
  claim every item in ledger.items { has_line(item, result.lines) }
  claim every line in result.lines { describes(line, ledger.items) }
  claim result.profit() == ledger.items.sum(item => item.paid - item.product.cost.units)

  var lines = List<Line>()
  for at, item in ledger.items {
    invariant accounts_for(lines, ledger.items[..at])
    invariant lines.all_distinct(line => line.product.id)
    invariant every done in ledger.items[..at] { has_line(done, lines) }
    invariant every line in lines { describes(line, ledger.items[..at]) }

    place = lines.find_last_where(line => line.product.id == item.product.id) else lines.size
    if place == lines.size { lines.push(Line { product: item.product }) }
    prove every line in lines { describes(line, ledger.items[..at]) }
    spec before = lines[place]
    lines[place].add(item, ledger)
    proof one_more_item(lines[place], before, ledger.items, at)
    prove every other, line in lines { other == place or describes(line, ledger.items[..at + 1]) }
  }

  Receipt {
    lines,
    subtotal: ledger.subtotal(),
    discount: ledger.discount(),
    to_pay: ledger.to_pay(),
    cost: ledger.items.sum(item => item.product.cost.units),
  }
}

pub fn Receipt.profit(self) -> Int { @to_pay - @cost }
pub fn Receipt.below_cost(self) -> Int { @lines.sum(line => line.below_cost) }

pub spec fn adds_up(line: Line) -> Bool {
  line.shelf_price - total(line.savings) == line.paid and line.paid >= 0
}

pub spec fn has_line(item: Item, lines: [Line]) -> Bool {
  any line in lines { line.product.id == item.product.id }
}

pub spec fn describes(line: Line, items: [Item]) -> Bool {
  sums_up(line, items.filter(item => item.product.id == line.product.id))
}

pub spec fn sums_up(line: Line, own: [Item]) -> Bool {
  opaque
  line.quantity == own.size
    and line.shelf_price == own.sum(item => item.product.price.units)
    and line.paid == own.sum(item => item.paid)
    and line.below_cost == own.count(item => item.paid < item.product.cost.units)
    and line.loss == own.sum(item => max(item.product.cost.units - item.paid, 0))
    and every offer: OfferId {
      saved_by(offer, line.savings) == own.sum(item => saved_by(offer, item.savings))
    }
}

pub spec fn saved_by(offer: OfferId, savings: [Saving]) -> Int {
  savings.sum(saving => if saving.offer == offer { saving.cents } else { 0 })
}

spec fn accounts_for(lines: [Line], items: [Item]) -> Bool {
  lines.sum(line => total(line.savings)) == items.sum(item => total(item.savings))
    and lines.sum(line => line.shelf_price) == items.sum(item => item.product.price.units)
    and lines.sum(line => line.paid) == items.sum(item => item.paid)
    and lines.sum(line => line.below_cost)
      == items.count(item => item.paid < item.product.cost.units)
}

fn turn_of(offer: OfferId, ledger: Ledger) -> Size {
  ledger.discounts.find_where(it => it.offer == offer) else panic("a saving has no discount")
}

spec fn has_added(after: Line, before: Line, item: Item) -> Bool {
  after.product == before.product
    and after.quantity == before.quantity + 1
    and after.shelf_price == before.shelf_price + item.product.price.units
    and after.paid == before.paid + item.paid
    and after.below_cost == before.below_cost + Int(item.paid < item.product.cost.units)
    and after.loss == before.loss + max(item.product.cost.units - item.paid, 0)
    and total(after.savings) == total(before.savings) + total(item.savings)
    and every offer: OfferId {
      saved_by(offer, after.savings)
        == saved_by(offer, before.savings) + saved_by(offer, item.savings)
    }
}

fn Line.add(edit self, item: Item, ledger: Ledger) {
  claim has_added(self, old self, item)

  @quantity += 1
  @shelf_price += item.product.price.units
  @paid += item.paid
  if item.is_below_cost() {
    @below_cost += 1
    @loss += item.product.cost.units - item.paid
  }

  merge(edit @savings, item.savings, ledger)
}

// Keeps one entry for each offer, in the order that the offers ran.
fn merge(edit savings: List<Saving>, more: [Saving], ledger: Ledger) {
  claim total(savings) == total(old savings) + total(more)
  claim every offer: OfferId {
    saved_by(offer, savings) == saved_by(offer, old savings) + saved_by(offer, more)
  }

  for saving in more {
    if savings.find_where(it => it.offer == saving.offer) is some(at) {
      savings[at].cents += saving.cents
    } else if saving.cents != 0 {
      savings.push(saving)
      savings.sort_by(it => turn_of(it.offer, ledger))
    }
  }
}
