part of ledger

// The words that the ledger's claims are written in. None of this is built. Keep it apart from the
// code that it judges, however alike they look.

pub spec fn total(savings: [Saving]) -> Int { savings.sum(saving => saving.cents) }

pub spec fn has_no_repeats(positions: [Size]) -> Bool {
  every later in 0..positions.size {
    every earlier in 0..later { positions[earlier] != positions[later] }
  }
}

pub spec fn are_disjoint(bundles: [Bundle]) -> Bool {
  every later, bundle in bundles {
    has_no_repeats(bundle.members) and every earlier in 0..later {
      every at in bundle.members { not bundles[earlier].members.has(at) }
    }
  }
}

pub spec fn is_in_bundle(at: Size, offer: OfferId, bundles: [Bundle]) -> Bool {
  any bundle in bundles { bundle.offer == offer and bundle.members.has(at) }
}

// The earlier bundles are as they were, and each new one is this offer's and has `size` items.
pub spec fn adds_bundles(after: [Bundle], before: [Bundle], offer: OfferId, size: Int) -> Bool {
  after.size >= before.size and every at, bundle in after {
    if at < before.size {
      bundle == before[at]
    } else {
      bundle.offer == offer and bundle.members.size == size
    }
  }
}

pub spec fn is_priced_fairly(item: Item) -> Bool {
  item.paid >= 0
    and item.paid == item.product.price.units - total(item.savings)
    and every saving in item.savings { saving.cents >= 0 }
}

pub spec fn all_stack(savings: [Saving], allowed: Pairings) -> Bool {
  every a in savings {
    every b in savings {
      a.offer == b.offer or allowed.between(a.offer, b.offer) == :stack
    }
  }
}

pub spec fn Ledger.contents(self) -> [Product] { @items.map(item => item.product) }

pub spec fn Ledger.is_untouched(self) -> Bool {
  @discounts.is_empty() and @bundles.is_empty() and every item in @items { item.savings.is_empty() }
}

pub spec fn Ledger.owed(self) -> Int {
  claim result == @contents().sum(product => product.price.units) - total(@discounts)

  @items.sum(item => item.paid)
}

pub spec fn Ledger.permits(self, offer: OfferId, positions: [Size], is_for_bundle: Bool) -> Bool {
  @rival(offer) is none and has_no_repeats(positions) and every at in positions {
    at < @items.size and @items[at].obstacle(offer, is_for_bundle, @pairings) is none
  }
}

// Only this offer has been at work since `before`, and it isn't shut out. If it has saved nothing,
// it has changed nothing.
pub spec fn Ledger.follows(self, before: Ledger, offer: OfferId) -> Bool {
  identical(@pairings, before.pairings)
    and @rival(offer) is none
    and (total(@discounts) > total(before.discounts) or identical(self, before))
    and @items.size == before.items.size
    and every at, item in @items { item.follows(before.items[at], offer) }
}

pub spec fn Item.follows(self, before: Item, offer: OfferId) -> Bool {
  @product == before.product
    and @paid <= before.paid
    and (before.bundled_by is none or @bundled_by == before.bundled_by)
    and @savings.size >= before.savings.size
    and every at, saving in @savings {
      if at < before.savings.size { saving == before.savings[at] } else { saving.offer == offer }
    }
}

// All that the offer has done since `before` is to make bundles of `size` items that were in none.
pub spec fn Ledger.has_only_bundled(self, before: Ledger, offer: OfferId, size: Int) -> Bool {
  opaque
  @follows(before, offer)
    and adds_bundles(@bundles, before.bundles, offer, size)
    and every at, item in @items {
      item == before.items[at] or (before.items[at].bundled_by is none and item.bundled_by == offer)
    }
}

// The offer has the items and bundles that it has in `full`, and each item's saving since `before`
// is less than a cent from the same part of the whole as it is there.
pub spec fn Ledger.is_scaled_from(self, full: Ledger, before: Ledger, offer: OfferId) -> Bool {
  given = total(@discounts) - total(before.discounts)
  due = total(full.discounts) - total(before.discounts)
  @items.size == full.items.size == before.items.size
    and @bundles.size == full.bundles.size
    and every at, item in @items {
      (was, unlimited) = (before.items[at], full.items[at])
      item.is_discounted_by(offer) == unlimited.is_discounted_by(offer)
        and item.bundled_by == unlimited.bundled_by
        and (unlimited != was or item == was)
        and -due < (was.paid - item.paid) * due - given * (was.paid - unlimited.paid) < due
    }
    and every turn, bundle in @bundles {
      if turn < before.bundles.size {
        bundle == full.bundles[turn]
      } else {
        bundle.offer == full.bundles[turn].offer
          and bundle.members == full.bundles[turn].members
          and bundle.cents == bundle.members.sum(at => before.items[at].paid - @items[at].paid)
      }
    }
}

spec fn has_saved(after: Item, before: Item, saving: Saving) -> Bool {
  after.paid == before.paid - saving.cents
    and after.savings == before.savings + [saving]
    and after.product == before.product
    and after.bundled_by == before.bundled_by
}
