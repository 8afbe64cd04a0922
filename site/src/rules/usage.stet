// Sorts the items that an offer covers into groups, by what it did with them.
import ./catalog { Product }
import ./checkout { Step }
import ./ledger { Ledger, Obstacle }
import ./tally { Tally, tally }

// `times` bundles with the same products each saved `cents`.
pub type Fate = bundled(times: Int, cents: Int) | discounted | skipped(Obstacle?)

pub data Group { fate: Fate, products: List<Tally<Product>> }

pub fn groups(step: Step, ledger: Ledger) -> List<Group> {
  used(step, ledger) + skipped(step, ledger)
}

fn used(step: Step, ledger: Ledger) -> List<Group> {
  if step.outcome != :applied { return [] }
  if not step.offer.reward.makes_bundles() {
    items = ledger.items.filter(item => item.is_discounted_by(step.offer.id))
    return [Group { fate: :discounted, products: tally(items.map(item => item.product)) }]
  }

  bundles = ledger.bundles.filter(bundle => bundle.offer == step.offer.id)
  kinds = tally(bundles.map(bundle => (bundle.cents, products_at(bundle.members, ledger))))
  kinds.map(kind => Group { fate: :bundled(kind.count, kind.thing.0), products: kind.thing.1 })
}

fn skipped(step: Step, ledger: Ledger) -> List<Group> {
  tally(step.skipped.map(it => it.obstacle)).map(reason => {
    positions = step.skipped.filter(it => it.obstacle == reason.thing).map(it => it.position)
    Group { fate: :skipped(reason.thing), products: products_at(positions, ledger) }
  })
}

fn products_at(positions: [Size], ledger: Ledger) -> List<Tally<Product>> {
  tally(positions.map(at => ledger.items[at].product))
}
