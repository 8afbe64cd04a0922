// Judges an add-on by trying every set of bundles that a small cart could make.
import random { Rng }
import ./catalog { Product, Target }
import ./drawn_shops { pick }
import ./fixtures { all_paired, offer_of, product }
import ./ledger { Item, Ledger }
import ./money { Dollars, Percent }
import ./offer { Count, Offer }
import ./rewards

// A product's category says which sides it fits.
const categories: List<Text> = ["Buy", "Extra", "Extra", "Both", "Both", "Both", "Neither"]
const percents: List<Percent> = [10, 33, 50, 100, 100]

data AddOn { count: Count, percent: Percent }

fn AddOn.offer(self) -> Offer {
  reward = offer.Reward.add_on(@count, [:category("Extra"), :category("Both")], @percent)
  Offer { ..offer_of(1, reward), targets: [:category("Buy"), :category("Both")] }
}

fn draw_add_on(edit rng: Rng) -> AddOn {
  AddOn { count: rng.between(1, 3), percent: pick(edit rng, percents) }
}

// Prices of a few cents make ties, and extras that are too cheap to save anything.
fn draw_contents(edit rng: Rng, size: Size) -> List<Product> {
  dearest = pick(edit rng, [4, 20, 3000])
  List.filled_by(size, id => {
    product(id, "Item", pick(edit rng, categories), Dollars.units(rng.between(0, dearest)), 0)
  })
}

// What this bundle saves, or none if it isn't allowed.
fn AddOn.saving(self, bought: [Item], extra: Item) -> Int? {
  if extra.product.category is not "Extra" | "Both" { return none }
  for item in bought {
    if item.paid == 0 or item.product.category is not "Buy" | "Both" { return none }
    fit_both = item.product.category == "Both" and extra.product.category == "Both"
    if fit_both and extra.paid > item.paid { return none }
  }

  cents = (extra.paid * @percent + 50) / 100
  if cents > 0 { cents } else { none }
}

// Every way to choose `count` of the items, each with the items that it leaves.
fn choices(items: [Item], count: Int) -> List<(List<Item>, List<Item>)> {
  if count == 0 { return [([], copy items)] }
  first = items.first() else return []
  choices(items[1..], count - 1).map(((chosen, rest)) => ([first] + chosen, copy rest))
    + choices(items[1..], count).map(((chosen, rest)) => (copy chosen, [first] + rest))
}

// The most that can be saved, and the most bundles that save it.
fn AddOn.best(self, items: [Item]) -> (Int, Int) {
  var best = (0, 0)
  for at, extra in items {
    for (bought, rest) in choices(items[..at] + items[at + 1..], @count) {
      cents = @saving(bought, extra) else continue
      (more, bundles) = @best(rest)
      if best < (cents + more, bundles + 1) { best = (cents + more, bundles + 1) }
    }
  }

  best
}

test "no set of bundles beats an add-on's, at the prices that another offer left" (seed: u64) {
  var rng = random.new(seed)
  for size in 2..=8 {
    add_on = draw_add_on(edit rng)
    var ledger = Ledger(draw_contents(edit rng, size), all_paired(:stack))
    reduced = rng.sample(ledger.items, 2).map(item => Target.product(item.product.id))
    rewards.apply(edit ledger, Offer { ..offer_of(2, :percent_off(60)), targets: reduced })

    items = copy ledger.items
    rewards.apply(edit ledger, add_on.offer())
    expect (ledger.bundles.sum(it => it.cents), Int(ledger.bundles.size)) == add_on.best(items)
    for bundle in ledger.bundles {
      members = bundle.members.map(at => items[at])
      expect add_on.saving(members[..add_on.count], members[add_on.count]) == bundle.cents
    }
  }
}

test "one more item never makes an add-on's saving smaller" (seed: u64) {
  var rng = random.new(seed)
  for _ in 0..10 {
    add_on = draw_add_on(edit rng)
    var contents = List<Product>(), saved = 0
    for added in draw_contents(edit rng, 16) {
      contents.insert(rng.between(0, contents.size), added)
      var ledger = Ledger(contents, all_paired(:stack))
      rewards.apply(edit ledger, add_on.offer())
      expect ledger.discount() >= saved
      saved = ledger.discount()
    }
  }
}
