part of ledger

pub proof fn bundling_chains(
  first: Ledger,
  second: Ledger,
  third: Ledger,
  offer: OfferId,
  size: Size,
) {
  require second.has_only_bundled(first, offer, size)
    and third.has_only_bundled(second, offer, size)
  claim third.has_only_bundled(first, offer, size)
}

proof fn falls_add_up(falls: [Int], after: [Item], before: [Item]) {
  require falls.size == after.size == before.size
  require every at, fall in falls { fall == total(after[at].savings) - total(before[at].savings) }
  claim falls.sum()
    == after.sum(item => total(item.savings)) - before.sum(item => total(item.savings))

  if falls.is_empty() { return }
  last = falls.size - 1
  falls_add_up(falls[..last], after[..last], before[..last])
}

proof fn one_more_stacks(after: Item, before: Item, saving: Saving, allowed: Pairings) {
  require has_saved(after, before, saving) and all_stack(before.savings, allowed)
  require before.obstacle(saving.offer, false, allowed) is none
  claim all_stack(after.savings, allowed)
}
