// Finds the set of bundles in which an add-on saves the most.
//
// Once it's known how many of the extras fit both sides, the rest follows from taking the dearest
// items first. So the search only has to try each such number.
import ./ledger { Bundle, Item, Ledger, are_disjoint, has_no_repeats }
import ./money { Percent, percent_of }
import ./offer { Count, Offer }
import ./terms { beats, could_make, is_add_on_bundle, is_best_set, is_open }

part lemmas/add_on

// The positions that an add-on can draw on, by the sides that they fit, and each dearest first.
pub data Sides { only_bought: List<Size>, both: List<Size>, only_extra: List<Size> }

// All that the search needs to know of them: how many can be bought, and what each extra would
// save. `count` items are bought for each extra.
data Stock { count: Count, only_bought: Size, both: Size, on_both: List<Int>, on_extras: List<Int> }

// How many bundles to make, by whether their extra fits both sides.
data Plan { two_sided: Size, one_sided: Size }

pub fn best_bundles(
  sides: Sides,
  ledger: Ledger,
  offer: Offer,
  count: Count,
  percent: Percent,
) -> List<Bundle> {
  proved require offer.reward is :add_on(bought, _, off) and bought == count and off == percent
  proved require sides.sorts_out(ledger, offer)
  claim is_best_set(result, ledger, offer)

  stock = Stock {
    count,
    only_bought: sides.only_bought.size,
    both: sides.both.size,
    on_both: savings(sides.both, ledger.items, percent),
    on_extras: savings(sides.only_extra, ledger.items, percent),
  }

  plan = stock.best_plan()
  var left = copy sides, bundles = List<Bundle>()
  for turn in 0..plan.two_sided + plan.one_sided {
    invariant bundles.size == turn and could_make(bundles, ledger, offer)
    invariant plan.has_reached(turn, left, bundles.sum(it => it.cents), stock, sides)

    // No item that's left is in a bundle already.
    invariant left.is_apart_from(bundles)

    spec before = left
    members = left.take_bundle(count, turn < plan.two_sided)
    cents = percent_of(ledger.items[members[count]].paid, percent)
    bundle = Bundle { offer: offer.id, members, cents }
    proof the_next_is_apart(before, left, bundles, bundle, count, turn < plan.two_sided)
    proof the_next_is_as_planned(before, left, bundles, bundle, plan, stock, sides, ledger, offer)
    bundles.push(bundle)
  }

  prove every other: List<Bundle> {
    if could_make(other, ledger, offer) { not beats(other, bundles) }
  } by {
    some_plan_is_as_good(other, stock, sides, ledger, offer)
  }

  bundles
}

// What each of these items would save as an extra. One that's too cheap to save a cent would waste
// the items that were bought with it, so the list stops there.
fn savings(positions: [Size], items: [Item], percent: Percent) -> List<Int> {
  proved require is_dearest_first(positions, items)
  claim are_savings(result, positions, items, percent)

  var found = List<Int>()
  for at in positions {
    cents = percent_of(items[at].paid, percent)
    if cents == 0 { break }
    found.push(cents)
  }

  found
}

// A tie goes to the plan with more bundles, and then to the one with fewer two-sided extras.
fn Stock.best_plan(self) -> Plan {
  proved require @on_both.size <= @both and every cents in @on_extras { cents > 0 }
  claim @allows(result.two_sided, result.one_sided)
  claim every two_sided in 0..=@on_both.size {
    every one_sided in 0..=@on_extras.size { not @does_better(two_sided, one_sided, result) }
  }

  var best = Plan { two_sided: 0, one_sided: 0 }, best_cents = 0, two_sided_cents = 0
  for two_sided in 0..@on_both.size + 1 {
    invariant @allows(best.two_sided, best.one_sided)
    invariant best_cents == @worth(best.two_sided, best.one_sided)
    invariant two_sided_cents == @two_sided_worth(two_sided - 1)
    invariant every tried in 0..two_sided {
      every others in 0..=@on_extras.size { not @does_better(tried, others, best) }
    }

    // How far down `both` these bundles go. The last one's extra is the last item that it takes.
    reach = max(two_sided, two_sided * (@count + 1) - @only_bought)
    if reach > @on_both.size { break }
    if two_sided > 0 { two_sided_cents += @on_both[reach - 1] }

    bundles = (@only_bought + @both - two_sided) / @count
    one_sided = min(bundles - two_sided, @on_extras.size)
    cents = two_sided_cents + @on_extras[..one_sided].sum()

    has_more = two_sided + one_sided > best.two_sided + best.one_sided
    if cents > best_cents or (cents == best_cents and has_more) {
      best = Plan { two_sided, one_sided }
      best_cents = cents
    }
  }

  best
}

// Takes out the next bundle's items, with its extra last. Those that can only be bought go first,
// since they're good for nothing else. A two-sided extra comes after the two-sided items that earn
// it, so it's no dearer than they are.
fn Sides.take_bundle(edit self, count: Count, is_two_sided: Bool) -> List<Size> {
  claim (old self).splits_into(result, self, count, is_two_sided)

  from_bought = min(count, @only_bought.size)
  from_extras = if is_two_sided { 0 } else { 1 }
  from_both = count + 1 - from_bought - from_extras

  members = @only_bought[..from_bought] + @both[..from_both] + @only_extra[..from_extras]
  @only_bought.remove_range(0, from_bought)
  @both.remove_range(0, from_both)
  @only_extra.remove_range(0, from_extras)
  members
}

// Each item that's open to the add-on is in the list for the sides that it fits.
pub spec fn Sides.sorts_out(self, ledger: Ledger, offer: Offer) -> Bool {
  opaque
  :add_on(_, extras, _) = offer.reward else return false
  is_dearest_first(@only_bought, ledger.items)
    and is_dearest_first(@both, ledger.items)
    and is_dearest_first(@only_extra, ledger.items)
    and every at, item in ledger.items {
      can_buy = is_open(item, offer, offer.targets, ledger.pairings)
      can_add = is_open(item, offer, extras, ledger.pairings)
      @only_bought.has(at) == (can_buy and not can_add)
        and @both.has(at) == (can_buy and can_add)
        and @only_extra.has(at) == (can_add and not can_buy)
    }
}

pub spec fn is_dearest_first(positions: [Size], items: [Item]) -> Bool {
  has_no_repeats(positions)
    and every at in positions { at < items.size and items[at].paid > 0 }
    and every later, at in positions {
      every earlier in 0..later { items[positions[earlier]].paid >= items[at].paid }
    }
}
