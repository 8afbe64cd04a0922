part of receipt

proof fn one_more_item(after: Line, before: Line, items: [Item], at: Size) {
  require at < items.size and items[at].product.id == before.product.id
  require describes(before, items[..at]) and has_added(after, before, items[at])
  claim describes(after, items[..at + 1])

  spec own = items[..at].filter(item => item.product.id == before.product.id)
  prove sums_up(after, own + [items[at]])
}
