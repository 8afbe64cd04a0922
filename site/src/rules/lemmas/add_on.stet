part of add_on

spec fn are_savings(found: [Int], positions: [Size], items: [Item], percent: Int) -> Bool {
  found.size <= positions.size and every turn, at in positions {
    at < items.size
      and if turn < found.size {
        found[turn] > 0 and -50 < found[turn] * 100 - items[at].paid * percent <= 50
      } else {
        items[at].paid * percent < 50
      }
  }
}

spec fn Stock.describes(self, sides: Sides, ledger: Ledger, offer: Offer) -> Bool {
  opaque
  :add_on(count, _, percent) = offer.reward else return false
  sides.sorts_out(ledger, offer)
    and @count == count
    and @only_bought == sides.only_bought.size
    and @both == sides.both.size
    and are_savings(@on_both, sides.both, ledger.items, percent)
    and are_savings(@on_extras, sides.only_extra, ledger.items, percent)
}

spec fn Stock.reach(self, two_sided: Int) -> Int {
  max(two_sided, two_sided * (@count + 1) - @only_bought)
}

// There are enough extras of each kind for such a plan, and enough other items to buy.
spec fn Stock.allows(self, two_sided: Int, one_sided: Int) -> Bool {
  two_sided >= 0
    and @reach(two_sided) <= @on_both.size
    and 0 <= one_sided <= @on_extras.size
    and (two_sided + one_sided) * @count + two_sided <= @only_bought + @both
}

spec fn Stock.two_sided_worth(self, bundles: Int) -> Int {
  if bundles <= 0 { return 0 }
  @two_sided_worth(bundles - 1) + (@on_both.get(@reach(bundles) - 1) else 0)
}

spec fn Stock.worth(self, two_sided: Int, one_sided: Int) -> Int {
  if not 0 <= one_sided <= @on_extras.size { return 0 }
  @two_sided_worth(two_sided) + @on_extras[..one_sided].sum()
}

spec fn Stock.does_better(self, two_sided: Int, one_sided: Int, than: Plan) -> Bool {
  more = @worth(two_sided, one_sided) - @worth(than.two_sided, than.one_sided)
  @allows(two_sided, one_sided)
    and (more > 0 or (more == 0 and two_sided + one_sided > than.two_sided + than.one_sided))
}

// The first half of the proof: a plan's bundles can be made, and save what the plan is worth.

spec fn Sides.splits_into(
  self,
  members: [Size],
  rest: Sides,
  count: Count,
  is_two_sided: Bool,
) -> Bool {
  opaque
  from_bought = min(count, @only_bought.size)
  from_extras = if is_two_sided { 0 } else { 1 }
  from_both = count + 1 - from_bought - from_extras
  rest.skips(self, from_bought, from_both, from_extras)
    and members == @only_bought[..from_bought] + @both[..from_both] + @only_extra[..from_extras]
}

spec fn Sides.skips(self, all: Sides, bought: Int, both: Int, extras: Int) -> Bool {
  0 <= bought <= all.only_bought.size
    and 0 <= both <= all.both.size
    and 0 <= extras <= all.only_extra.size
    and @only_bought == all.only_bought[bought..]
    and @both == all.both[both..]
    and @only_extra == all.only_extra[extras..]
}

spec fn Sides.remains_of(self, all: Sides, count: Int, two_sided: Int, one_sided: Int) -> Bool {
  opaque
  bought = (two_sided + one_sided) * count
  from_bought = min(bought, all.only_bought.size)
  @skips(all, from_bought, bought - from_bought + two_sided, one_sided)
}

spec fn Sides.has(self, at: Size) -> Bool {
  @only_bought.has(at) or @both.has(at) or @only_extra.has(at)
}

spec fn Sides.is_apart_from(self, bundles: [Bundle]) -> Bool {
  opaque
  has_no_repeats(@only_bought)
    and has_no_repeats(@both)
    and has_no_repeats(@only_extra)
    and every at in @only_bought { not @both.has(at) and not @only_extra.has(at) }
    and every at in @both { not @only_extra.has(at) }
    and every bundle in bundles {
      every at in bundle.members { not @has(at) }
    }
}

proof fn the_next_is_apart(
  before: Sides,
  after: Sides,
  bundles: [Bundle],
  next: Bundle,
  count: Count,
  is_two_sided: Bool,
) {
  require before.splits_into(next.members, after, count, is_two_sided)
  require before.is_apart_from(bundles) and are_disjoint(bundles)
  claim after.is_apart_from(bundles + [next]) and are_disjoint(bundles + [next])
}

// This is what's left and what's saved once the plan's first `made` bundles are made.
spec fn Plan.has_reached(
  self,
  made: Int,
  left: Sides,
  saved: Int,
  stock: Stock,
  sides: Sides,
) -> Bool {
  opaque
  two_sided = min(made, @two_sided)
  left.remains_of(sides, stock.count, two_sided, made - two_sided)
    and saved == stock.worth(two_sided, made - two_sided)
}

proof fn the_next_is_as_planned(
  before: Sides,
  after: Sides,
  bundles: [Bundle],
  next: Bundle,
  plan: Plan,
  stock: Stock,
  sides: Sides,
  ledger: Ledger,
  offer: Offer,
) {
  spec made = bundles.size
  spec saved = bundles.sum(it => it.cents)

  require stock.describes(sides, ledger, offer) and stock.allows(plan.two_sided, plan.one_sided)
  require made < plan.two_sided + plan.one_sided
    and plan.has_reached(made, before, saved, stock, sides)
  require before.splits_into(next.members, after, stock.count, made < plan.two_sided)
  require is_priced(next, ledger, offer)

  claim is_add_on_bundle(next, ledger, offer)
  claim plan.has_reached(made + 1, after, saved + next.cents, stock, sides)
}

spec fn is_priced(bundle: Bundle, ledger: Ledger, offer: Offer) -> Bool {
  :add_on(count, _, percent) = offer.reward else return false
  at = bundle.members.get(count) else return false
  bundle.offer == offer.id
    and at < ledger.items.size
    and -50 < bundle.cents * 100 - ledger.items[at].paid * percent <= 50
}

// The second half: any set of bundles saves at most what the plan with as many of each kind does.

spec fn extra_of(bundle: Bundle) -> Size { bundle.members.last() else 0 }

proof fn where_it_draws_from(
  bundle: Bundle,
  stock: Stock,
  sides: Sides,
  ledger: Ledger,
  offer: Offer,
) {
  require stock.describes(sides, ledger, offer) and is_add_on_bundle(bundle, ledger, offer)

  spec extra = extra_of(bundle)
  claim bundle.members.size == stock.count + 1
    and is_priced(bundle, ledger, offer)
    and bundle.cents > 0
  claim bundle.members == bundle.members[..stock.count] + [extra]
  claim sides.both.has(extra) or sides.only_extra.has(extra)
  claim every at in bundle.members[..stock.count] {
    sides.only_bought.has(at) or sides.both.has(at)
  }

  claim if sides.both.has(extra) {
    every at in bundle.members {
      sides.only_bought.has(at)
        or (sides.both.has(at)
          and at < ledger.items.size
          and ledger.items[at].paid >= ledger.items[extra].paid)
    }
  }
}

proof fn some_plan_is_as_good(
  bundles: [Bundle],
  stock: Stock,
  sides: Sides,
  ledger: Ledger,
  offer: Offer,
) {
  require stock.describes(sides, ledger, offer) and could_make(bundles, ledger, offer)

  spec two_sided = bundles.filter(it => sides.both.has(extra_of(it)))
  spec one_sided = bundles.filter(it => not sides.both.has(extra_of(it)))
  claim two_sided.size + one_sided.size == bundles.size
  claim stock.allows(two_sided.size, one_sided.size)
  claim bundles.sum(it => it.cents) <= stock.worth(two_sided.size, one_sided.size)

  two_sided_save_no_more(two_sided, stock, sides, ledger, offer)
  one_sided_save_no_more(one_sided, stock, sides, ledger, offer)
  prove bundles.sum(it => it.cents) == two_sided.sum(it => it.cents) + one_sided.sum(it => it.cents)

  pool = sides.only_bought + sides.both
  prove every bundle in bundles {
    bundle.members.count(at => pool.has(at)) >= stock.count + Int(sides.both.has(extra_of(bundle)))
  } by {
    where_it_draws_from(bundle, stock, sides, ledger, offer)
    prove every at in bundle.members[..stock.count] { pool.has(at) }
  }

  they_fit_in(bundles, pool, stock.count, it => sides.both.has(extra_of(it)))
}

// All their items can only be bought, or else are as dear as the cheapest extra. So that extra is
// at least as far down the list as the plan's last one is.
proof fn two_sided_save_no_more(
  bundles: [Bundle],
  stock: Stock,
  sides: Sides,
  ledger: Ledger,
  offer: Offer,
) {
  require stock.describes(sides, ledger, offer) and could_make(bundles, ledger, offer)
  require every bundle in bundles { sides.both.has(extra_of(bundle)) }
  claim stock.reach(bundles.size) <= stock.on_both.size
  claim bundles.sum(it => it.cents) <= stock.two_sided_worth(bundles.size)

  if bundles.is_empty() { return }
  :add_on(_, _, percent) = offer.reward else return
  least = least_saving(bundles)
  dear = how_many_save(bundles[least].cents, stock.on_both)
  those_come_first(bundles[least].cents, stock.on_both, sides.both, ledger.items, percent)
  extras = sides.both[..dear]
  pool = sides.only_bought + extras
  prove every bundle in bundles {
    bundle.members.count(at => extras.has(at)) >= 1
      and bundle.members.count(at => pool.has(at)) >= stock.count + 1
  } by {
    where_it_draws_from(bundle, stock, sides, ledger, offer)
    prove extras.has(extra_of(bundle))

    prove every at in bundle.members { pool.has(at) }
  }

  they_fit_in(bundles, extras, 1, _ => false)
  they_fit_in(bundles, pool, stock.count + 1, _ => false)

  // The plan's last bundle matches the one that saves least, and the rest follow by induction.
  two_sided_save_no_more(bundles.without(least), stock, sides, ledger, offer)
}

proof fn one_sided_save_no_more(
  bundles: [Bundle],
  stock: Stock,
  sides: Sides,
  ledger: Ledger,
  offer: Offer,
) {
  require stock.describes(sides, ledger, offer) and could_make(bundles, ledger, offer)
  require every bundle in bundles { not sides.both.has(extra_of(bundle)) }
  claim bundles.size <= stock.on_extras.size
    and bundles.sum(it => it.cents) <= stock.on_extras[..bundles.size].sum()

  if bundles.is_empty() { return }
  :add_on(_, _, percent) = offer.reward else return
  least = least_saving(bundles)
  dear = how_many_save(bundles[least].cents, stock.on_extras)
  those_come_first(bundles[least].cents, stock.on_extras, sides.only_extra, ledger.items, percent)
  extras = sides.only_extra[..dear]
  prove every bundle in bundles { bundle.members.count(at => extras.has(at)) >= 1 } by {
    where_it_draws_from(bundle, stock, sides, ledger, offer)
  }

  they_fit_in(bundles, extras, 1, _ => false)
  one_sided_save_no_more(bundles.without(least), stock, sides, ledger, offer)
}

// The position of a bundle that saves the least.
spec fn least_saving(bundles: [Bundle]) -> Int {
  claim bundles.is_empty()
    or (0 <= result < bundles.size
      and every bundle in bundles { bundles[result].cents <= bundle.cents })

  if bundles.size <= 1 { return 0 }
  last = bundles.size - 1
  earlier = least_saving(bundles[..last])
  if bundles[earlier].cents <= bundles[last].cents { earlier } else { last }
}

// How many at the start of the list save at least this much.
spec fn how_many_save(cents: Int, found: [Int]) -> Int {
  claim 0 <= result <= found.size and every turn in 0..result { found[turn] >= cents }
  claim result == found.size or found[result] < cents

  found.find_where(it => it < cents) else found.size
}

proof fn those_come_first(
  cents: Int,
  found: [Int],
  positions: [Size],
  items: [Item],
  percent: Percent,
) {
  require cents > 0
    and is_dearest_first(positions, items)
    and are_savings(found, positions, items, percent)

  spec dear = how_many_save(cents, found)
  claim every at in positions {
    cents * 100 - items[at].paid * percent > 50 or positions[..dear].has(at)
  }
}

// Bundles that share no item can't take more from a pool than it has.
proof fn they_fit_in(bundles: [Bundle], pool: [Size], apiece: Int, takes_more: fn(Bundle) -> Bool) {
  require are_disjoint(bundles)
  require every bundle in bundles {
    bundle.members.count(at => pool.has(at)) >= apiece + Int(takes_more(bundle))
  }

  claim bundles.size * apiece + bundles.count(takes_more) <= pool.size

  last = bundles.last() else return
  earlier = bundles[..bundles.size - 1]
  rest = pool.filter(at => not last.members.has(at))
  prove every bundle in earlier {
    bundle.members.count(at => rest.has(at)) == bundle.members.count(at => pool.has(at))
  }

  one_fits_in(last.members, pool)
  they_fit_in(earlier, rest, apiece, takes_more)
}

proof fn one_fits_in(members: [Size], pool: [Size]) {
  require has_no_repeats(members)
  claim members.count(at => pool.has(at)) + pool.count(at => not members.has(at)) <= pool.size

  pigeonhole(members.filter(at => pool.has(at)), at => at, pool.filter(at => members.has(at)))
}
