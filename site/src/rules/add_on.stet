// Finds the set of bundles in which an add-on saves the most.
//
// Once it's known how many of the extras fit both sides, the rest follows from taking the dearest
// items first. So the search only has to try each such number.
import ./ledger { Item }
import ./money { Percent, percent_of }
import ./offer { Count }

// The positions that an add-on can draw on, by the sides that they fit, and each dearest first.
pub data Sides { only_bought: List<Size>, both: List<Size>, only_extra: List<Size> }

// How many bundles to make, by whether their extra fits both sides.
pub data Plan { two_sided: Size, one_sided: Size }

// What each of these items would save as an extra. One that's too cheap to save a cent would waste
// the items that were bought with it, so the list stops there.
fn savings(dearest_first: [Size], items: [Item], percent: Percent) -> List<Int> {
  var found = List<Int>()
  for at in dearest_first {
    cents = percent_of(items[at].paid, percent)
    if cents == 0 { break }
    found.push(cents)
  }

  found
}

// `count` items are bought for each extra. A tie goes to the plan with more bundles, and then to
// the one with fewer two-sided extras.
pub fn Sides.best_plan(self, items: [Item], count: Count, percent: Percent) -> Plan {
  on_both = savings(@both, items, percent)
  on_extras = savings(@only_extra, items, percent)

  var best = Plan { two_sided: 0, one_sided: 0 }, best_cents = 0, two_sided_cents = 0
  for two_sided in 0..on_both.size + 1 {
    // How far down `both` these bundles go. The last one's extra is the last item that it takes.
    reach = max(two_sided, two_sided * (count + 1) - @only_bought.size)
    if reach > on_both.size { break }
    if two_sided > 0 { two_sided_cents += on_both[reach - 1] }

    bundles = (@only_bought.size + @both.size - two_sided) / count
    one_sided = min(bundles - two_sided, on_extras.size)
    cents = two_sided_cents + on_extras[..one_sided].sum()
    has_more = two_sided + one_sided > best.two_sided + best.one_sided
    if cents > best_cents or (cents == best_cents and has_more) {
      best = Plan { two_sided, one_sided }
      best_cents = cents
    }
  }

  best
}

// Takes out the next bundle's items, with its extra last. Those that can only be bought go first,
// since they're good for nothing else. A two-sided extra comes after the two-sided items that earn
// it, so it's no dearer than they are.
pub fn Sides.take_bundle(edit self, count: Count, is_two_sided: Bool) -> List<Size> {
  from_bought = min(count, @only_bought.size)
  from_extras = if is_two_sided { 0 } else { 1 }
  from_both = count + 1 - from_bought - from_extras

  members = @only_bought[..from_bought] + @both[..from_both] + @only_extra[..from_extras]
  @only_bought.remove_range(0, from_bought)
  @both.remove_range(0, from_both)
  @only_extra.remove_range(0, from_extras)
  members
}
