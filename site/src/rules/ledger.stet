// The record of what offers have done to a cart. Every discount goes through it, so its claims hold
// for every kind of offer, including any that's added later.
//
// Three operations change it: `take_off`, `bundle` and `scale_down`. The spec functions that their
// claims use are in specs/ledger.stet.
import ./catalog { Product }
import ./offer { OfferId }
import ./pairings { Pairings }
import ./sharing { Stake, spread }

part specs/ledger, lemmas/ledger

pub data Saving { offer: OfferId, cents: Int }

// A single item, such as one of three mugs. `paid` is its price after the offers so far.
pub data Item {
  product: Product,
  paid: Int,
  savings: List<Saving> = [],
  bundled_by: OfferId? = none,
}

// `members` are positions among the ledger's items.
pub data Bundle { offer: OfferId, members: List<Size>, cents: Int }

pub type Ledger {
  pub readonly pairings: Pairings,
  pub readonly items: List<Item>,
  pub readonly bundles: List<Bundle> = [],
  // What the offers took off, before it was spread over the items.
  pub readonly discounts: List<Saving> = [],
}
  // An item used in one bundle is never used in another, nor twice in the same one.
  claim are_disjoint(@bundles)
  claim every bundle in @bundles {
    every at in bundle.members { at < @items.size and @items[at].bundled_by == bundle.offer }
  }
  // An item is marked as used up only if it's in one of that offer's bundles.
  claim every at, item in @items {
    if item.bundled_by is some(offer) { is_in_bundle(at, offer, @bundles) }
  }
  // No price falls below zero, and no offer raises one.
  claim every item in @items { is_priced_fairly(item) }
  // The savings on the items add up to the cart's discount.
  claim @items.sum(item => total(item.savings)) == total(@discounts)
  claim every discount in @discounts { discount.cents > 0 }
  // Offers share an item only if they stack, and a cart only if they may combine.
  claim every item in @items { all_stack(item.savings, @pairings) }
  claim every a in @discounts {
    every b in @discounts {
      a.offer == b.offer or @pairings.between(a.offer, b.offer) != :exclusive
    }
  }

pub fn Ledger.new(contents: [Product], allowed: Pairings) -> Ledger {
  Ledger {
    pairings: allowed,
    items: contents.map(product => Item { product, paid: product.price.units }),
  }
}

// Takes `wanted` cents off these items, or all that they still cost if that's less.
pub fn Ledger.take_off(edit self, offer: OfferId, positions: [Size], wanted: Int) {
  proved require @permits(offer, positions, false)
  claim @follows(old self, offer)
  claim every at, item in @items { positions.has(at) or item == (old @items)[at] }
  claim @bundles == old @bundles
  claim every at, item in @items { item.bundled_by == (old @items)[at].bundled_by }
  spec price = positions.sum(at => (old @items)[at].paid)
  claim total(@discounts) == total(old @discounts) + max(min(wanted, price), 0)

  // Each item's share is less than a cent from its part of the discount, by price.
  claim every at in positions {
    (
      ((old @items)[at].paid - @items[at].paid) * price
        - max(min(wanted, price), 0) * (old @items)[at].paid
    ).abs() < price
  }

  // The items are in the receipt's order, which settles a tie for a spare cent.
  sorted = positions.sorted()
  stakes = sorted.map(at => Stake { product: @items[at].product.id, weight: @items[at].paid })
  cents = min(wanted, stakes.sum(it => it.weight))
  if cents <= 0 { return }

  prove @permits(offer, sorted, false)
  prove stakes.sum(it => it.weight) == price
  shares = spread(cents, stakes)
  record_shares(edit @items, offer, sorted, shares)
  prove every at in sorted {
    (((old @items)[at].paid - @items[at].paid) * price - cents * (old @items)[at].paid).abs()
      < price
  }

  prove every turn, at in sorted { all_stack(@items[at].savings, @pairings) } by {
    one_more_stacks(@items[at], (old @items)[at], Saving { offer, cents: shares[turn] }, @pairings)
  }

  prove every item in @items { all_stack(item.savings, @pairings) }
  @discounts.push(Saving { offer, cents })
}

// The same, and uses the items up. A bundle that would save nothing isn't made.
pub fn Ledger.bundle(edit self, offer: OfferId, members: [Size], wanted: Int) {
  proved require @permits(offer, members, true)
  claim @follows(old self, offer)
  claim every at, item in @items { members.has(at) or item == (old @items)[at] }

  // Nothing is taken off unless the bundle is recorded.
  spec before = total(old @discounts)
  claim if total(@discounts) != before {
    @bundles.last() is some(made)
      and made.members == members
      and made.cents == total(@discounts) - before
  }

  claim @has_only_bundled(old self, offer, members.size)
  spec due = min(wanted, members.sum(at => (old @items)[at].paid))
  claim if due <= 0 { identical(self, old self) }
  claim if due > 0 {
    total(@discounts) == before + due
      and @bundles.size == old @bundles.size + 1
      and every at in members { @items[at].bundled_by == offer }
  }

  cents = min(wanted, @price_of(members))
  if cents <= 0 { return }

  @take_off(offer, members, cents)
  for at in members { @items[at].bundled_by = offer }
  @bundles.push(Bundle { offer, members, cents })
}

// Shrinks what the offer has taken off since `before` to `limit` cents, by the same proportion on
// each item. It keeps its items and its bundles, even those that are left saving nothing.
pub fn Ledger.scale_down(edit self, before: Ledger, offer: OfferId, limit: Int) {
  proved require @follows(before, offer) and before.rival(offer) is none
  proved require @bundles.size >= before.bundles.size
  proved require 0 < limit < total(@discounts) - total(before.discounts) <= Int.max_value()
  claim @follows(before, offer)
  claim total(@discounts) == total(before.discounts) + limit
  claim @is_scaled_from(old self, before, offer)

  in_full = List.filled_by(@items.size, at => Stake {
    product: @items[at].product.id,
    weight: before.items[at].paid - @items[at].paid,
  })

  proof falls_add_up(in_full.map(it => it.weight), @items, before.items)
  spec due = total(@discounts) - total(before.discounts)
  prove in_full.sum(it => it.weight) == due
  shares = spread(limit, in_full)
  replace_shares(edit @items, before.items, offer, shares)
  prove every at, share in shares { share == before.items[at].paid - @items[at].paid }
  proof falls_add_up(shares, @items, before.items)

  for made in before.bundles.size..@bundles.size {
    @bundles[made].cents = @bundles[made].members.sum(at => shares[at])
  }

  @discounts = before.discounts + [Saving { offer, cents: limit }]
}

pub fn Ledger.subtotal(self) -> Int { @items.sum(item => item.product.price.units) }
pub fn Ledger.discount(self) -> Int { @discounts.sum(saving => saving.cents) }
pub fn Ledger.to_pay(self) -> Int { @items.sum(item => item.paid) }

// What these items cost after the offers so far.
pub fn Ledger.price_of(self, positions: [Size]) -> Int { positions.sum(at => @items[at].paid) }

// The first offer that has applied and that shuts this one out of the cart.
pub fn Ledger.rival(self, offer: OfferId) -> OfferId? {
  @discounts.first_where(
    other => other.offer != offer and @pairings.between(offer, other.offer) == :exclusive
  )?.offer
}

pub fn Item.is_below_cost(self) -> Bool { @paid < @product.cost.units }

pub fn Item.is_discounted_by(self, offer: OfferId) -> Bool {
  @savings.any(saving => saving.offer == offer)
}

// Why an offer has to pass over an item that it covers.
pub type Obstacle = used_up_by(OfferId) | discounted_by(OfferId) | already_free

pub fn Item.obstacle(self, offer: OfferId, is_for_bundle: Bool, allowed: Pairings) -> Obstacle? {
  if is_for_bundle and @bundled_by is some(other) { return :used_up_by(other) }

  clash = @savings.first_where(
    saving => saving.offer != offer and allowed.between(offer, saving.offer) != :stack
  )
  if clash is some(saving) { return :discounted_by(saving.offer) }

  if @paid == 0 { :already_free } else { none }
}

// Each item that has gained a saving since `before` gets its share in place of that.
fn replace_shares(edit items: List<Item>, before: [Item], offer: OfferId, shares: [Int]) {
  proved require items.size == before.size == shares.size
  claim items.size == before.size
  claim every at, was in before {
    if (old items)[at].savings.size == was.savings.size {
      items[at] == (old items)[at]
    } else {
      items[at].paid == was.paid - shares[at]
        and items[at].savings == was.savings + [Saving { offer, cents: shares[at] }]
        and items[at].product == (old items)[at].product
        and items[at].bundled_by == (old items)[at].bundled_by
    }
  }

  for at, was in before {
    if items[at].savings.size == was.savings.size { continue }
    items[at].paid = was.paid - shares[at]
    items[at].savings = was.savings + [Saving { offer, cents: shares[at] }]
  }
}

// A share of nothing is recorded too, so that rounding never decides which offers may follow.
fn record_shares(edit items: List<Item>, offer: OfferId, positions: [Size], shares: [Int]) {
  proved require has_no_repeats(positions) and shares.size == positions.size
  claim items.size == old items.size
  claim items.sum(item => total(item.savings))
    == (old items).sum(item => total(item.savings)) + shares.sum()
  claim every at, item in items { positions.has(at) or item == (old items)[at] }
  claim every turn, at in positions {
    has_saved(items[at], (old items)[at], Saving { offer, cents: shares[turn] })
  }

  for turn, at in positions {
    items[at].paid -= shares[turn]
    items[at].savings.push(Saving { offer, cents: shares[turn] })
  }
}
