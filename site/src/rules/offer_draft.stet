// An offer while it's in the form. A draft has the fields of every kind of reward, so that trying
// another kind loses nothing, and any of them may be blank.
import unicode
import ./catalog { Target }
import ./form { Draft, Incomplete, filled }
import ./money { Percent, Price }
import ./numbers
import ./offer { Basis, Color, Condition, Count, Limit, Offer, OfferId, Reward }
import ./pairings { Pairing }
import ./pick { Pick, confirmed, offer_of, picks_of, whole_shop }
import ./shop { Shop }
import ./spelling { known_spelling }

pub table RewardKind | label: Str      | example: Str {
  percent_off        | "Percent off"   | "15% off"
  amount_off_each    | "Off each item" | "$2 off each"
  amount_off         | "Off the total" | "$10 off, shared out"
  multibuy           | "Multibuy"      | "3 for 2"
  bundle_price       | "Bundle price"  | "Any 2 for $20"
  add_on             | "Add-on"        | "Buy this, save on that"
}

pub table ConditionKind | label: Str {
  coupon                | "Coupon code"
  spend                 | "Spending threshold"
  contains              | "Items in the cart"
  member                | "Members only"
}

pub data RewardDraft {
  kind: RewardKind = :percent_off,
  percent: Percent? = 10,
  amount: Price? = 5.00,
  count: Count? = 2,
  free: Count? = 1,
  extras: List<Pick<Target>> = [],
}

pub data ConditionDraft {
  key number: Int,
  kind: ConditionKind,
  code: Text = "",
  least: Price? = 50.00,
  basis: Basis = :after_earlier_offers,
  count: Count? = 1,
  targets: List<Pick<Target>> = [],
}

// How the offer combines with one other. `original` is how it did when the form opened, which a new
// offer lacks.
pub data PairDraft { other: Pick<OfferId>, pairing: Pairing, original: Pairing? = none }

pub fn PairDraft.other_id(self) -> OfferId { offer_of(@other) }

// Choosing again settles a doubt. The pair is then with whichever offer has that id now.
pub fn PairDraft.choose(edit self, pairing: Pairing, shop: Shop) {
  @pairing = pairing
  if @other.is_in_doubt(shop) {
    self = PairDraft { other: Pick.of(@other_id(), shop), pairing }
  }
}

// `limit` is kept as it's typed. A click elsewhere clears a number field that's mistyped, and a
// blank would then be saved as no limit.
pub data OfferDraft {
  original: Offer? = none,
  name: Text = "",
  reward: RewardDraft = RewardDraft {},
  limit: Text = "",
  targets: List<Pick<Target>> = [whole_shop],
  exceptions: List<Pick<Target>> = [],
  conditions: List<ConditionDraft> = [],
  pairs: List<PairDraft>,
}

// A new offer starts out stacking with the rest, since that's the case most worth seeing.
pub fn OfferDraft.blank(shop: Shop) -> OfferDraft {
  OfferDraft {
    pairs: shop.offers.map(other => PairDraft { other: Pick.of(other.id, shop), pairing: :stack }),
  }
}

pub fn OfferDraft.of(offer: Offer, shop: Shop) -> OfferDraft {
  others = shop.offers.filter(it => it.id != offer.id)
  OfferDraft {
    original: offer,
    name: offer.name,
    reward: reward_draft(offer.reward, shop),
    limit: offer.limit.map(limit => limit.text()) else "",
    targets: picks_of(offer.targets, shop),
    exceptions: picks_of(offer.exceptions, shop),
    conditions: List.filled_by(
      offer.conditions.size,
      at => condition_draft(at, offer.conditions[at], shop),
    ),
    pairs: others.map(other => {
      pairing = shop.pairings.between(offer.id, other.id)
      PairDraft { other: Pick.of(other.id, shop), pairing, original: pairing }
    }),
  }
}

pub OfferDraft is Draft {
  fn is_new(self) -> Bool { @original is none }
  fn has_original_in(self, shop: Shop) -> Bool { @replaces(shop) is not none }

  fn delete_original(self, edit shop: Shop) {
    if @original is some(offer) { shop.remove_offer(offer.id) }
  }

  // Fails with advice on the first thing that's missing.
  fn save(self, edit shop: Shop) {
    claim if fails { identical(shop, old shop) }
    claim if (old shop).has_sound_ids() { shop.has_sound_ids() }

    name = unicode.trim(@name)
    if name.is_empty() { fail Incomplete { advice: "Give the offer a name." } }
    reward = @reward.finish(shop)
    limit = read_limit(@limit)
    if @targets.is_empty() {
      fail Incomplete { advice: "Choose what the offer applies to." }
    }

    targets = confirmed(@targets, shop)
    exceptions = confirmed(@exceptions, shop)
    conditions = @conditions.map(condition => condition.finish(shop))
    pairs = @pairs_to_save(shop)
    others = confirmed(pairs.map(pair => pair.other), shop)

    replaced = @replaces(shop)
    id = replaced?.id else OfferId(shop.new_id())
    color = replaced?.color else least_used_color(shop)
    is_on = replaced?.is_on else true
    shop.put_offer(Offer { id, name, reward, limit, targets, exceptions, conditions, color, is_on })

    for at, other in others { shop.pairings.set(id, other, pairs[at].pairing) }
  }
}

// The offer that a save would replace. There's none once another tab has edited or removed it.
fn OfferDraft.replaces(self, shop: Shop) -> Offer? {
  original = try @original
  current = try shop.offer(original.id)
  is_unedited = current == Offer { ..original, is_on: current.is_on }
  if is_unedited { current } else { none }
}

// The pairs that a save would set. One that the form left alone may have been changed in another
// tab.
fn OfferDraft.pairs_to_save(self, shop: Shop) -> List<PairDraft> {
  is_new = @replaces(shop) is none
  @pairs.filter(
    pair => (is_new or pair.pairing != pair.original) and shop.offer(pair.other_id()) is not none
  )
}

// Those of them whose other offer has been renamed or replaced.
pub fn OfferDraft.pairs_in_doubt(self, shop: Shop) -> List<PairDraft> {
  @pairs_to_save(shop).filter(pair => pair.other.is_in_doubt(shop))
}

pub fn OfferDraft.add_condition(edit self, kind: ConditionKind) {
  number = (@conditions.last()?.number else 0) + 1
  @conditions.push(ConditionDraft { number, kind })
}

fn read_limit(field: Str) -> Limit? {
  typed = unicode.trim(field)
  if typed.is_empty() { return none }
  if numbers.read_amount(typed) is some(amount) and Limit.of(amount) is some(limit) { return limit }
  fail Incomplete {
    advice: "Enter a limit from $0.01 to $99,999.99, in whole cents, or leave it blank.",
  }
}

fn least_used_color(shop: Shop) -> Color {
  Color.all.min_by(color => shop.offers.count(it => it.color == color))
    else panic("there are colors")
}

fn reward_draft(reward: Reward, shop: Shop) -> RewardDraft {
  match reward {
    :percent_off(percent) => RewardDraft { kind: :percent_off, percent }
    :amount_off_each(amount) => RewardDraft { kind: :amount_off_each, amount }
    :amount_off(amount) => RewardDraft { kind: :amount_off, amount }
    :multibuy(count, free) => RewardDraft { kind: :multibuy, count, free }
    :bundle_price(count, amount) => RewardDraft { kind: :bundle_price, count, amount }
    :add_on(count, extras, percent) => RewardDraft {
      kind: :add_on,
      count,
      extras: picks_of(extras, shop),
      percent,
    }
  }
}

fn condition_draft(number: Int, condition: Condition, shop: Shop) -> ConditionDraft {
  match condition {
    :coupon(code) => ConditionDraft { number, kind: :coupon, code }
    :spend(least, basis) => ConditionDraft { number, kind: :spend, least, basis }
    :contains(count, targets) => ConditionDraft {
      number,
      kind: :contains,
      count,
      targets: picks_of(targets, shop),
    }
    :member => ConditionDraft { number, kind: :member }
  }
}

fn RewardDraft.finish(self, shop: Shop) -> Reward {
  match @kind {
    :percent_off => :percent_off(filled(@percent, "the percentage"))
    :amount_off_each => :amount_off_each(filled(@amount, "the amount"))
    :amount_off => :amount_off(filled(@amount, "the amount"))
    :multibuy =>
      :multibuy(filled(@count, "how many to pay for"), filled(@free, "how many are free"))
    :bundle_price =>
      :bundle_price(filled(@count, "the bundle's size"), filled(@amount, "the bundle's price"))
    :add_on => {
      if @extras.is_empty() { fail Incomplete { advice: "Choose what the add-on can be." } }
      :add_on(
        filled(@count, "how many to buy"),
        confirmed(@extras, shop),
        filled(@percent, "the percentage"),
      )
    }
  }
}

fn ConditionDraft.finish(self, shop: Shop) -> Condition {
  match @kind {
    :coupon => {
      code = unicode.trim(@code)
      if code.is_empty() { fail Incomplete { advice: "Fill in the coupon's code." } }
      :coupon(known_spelling(code, shop.coupons()) else unicode.upper(code))
    }
    :spend => :spend(filled(@least, "how much to spend"), @basis)
    :contains => {
      if @targets.is_empty() {
        fail Incomplete { advice: "Choose what the cart has to hold." }
      }

      :contains(filled(@count, "how many the cart has to hold"), confirmed(@targets, shop))
    }
    :member => :member
  }
}
