// Puts offers, and what became of them, into plain sentences.
import ./cart { Cart, max_quantity }
import ./catalog { Target }
import ./checkout { Outcome }
import ./conditions { Shortfall }
import ./money { dollars }
import ./offer { Condition, Offer, OfferId }
import ./past_order { Snags }
import ./shop { Shop }
import ./usage { Fate }

// Joins words as in "tea, jam or honey".
pub fn listed(words: [Text], joiner: Str) -> Text {
  if words.size < 2 { return words.join("") }
  "{words[..words.size - 1].join(", ")} {joiner} {words[words.size - 1]}"
}

pub fn offer_name(shop: Shop, id: OfferId) -> Text { shop.offer(id)?.name else "a deleted offer" }

pub fn target_name(shop: Shop, target: Target) -> Text {
  match target {
    :everything => "the whole shop"
    :category(name) => name
    :product(id) => shop.product(id)?.name else "a deleted product"
  }
}

fn target_names(shop: Shop, targets: [Target], joiner: Str) -> Text {
  if targets.is_empty() { return "nothing" }
  listed(targets.map(target => target_name(shop, target)), joiner)
}

pub fn reward_text(shop: Shop, offer: Offer) -> Text {
  all_of = target_names(shop, offer.targets, "and")
  any_of = target_names(shop, offer.targets, "or")
  reward: Text = match offer.reward {
    :percent_off(percent) => "{percent}% off {all_of}"
    :amount_off_each(amount) => "{dollars(amount.units)} off each item from {any_of}"
    :amount_off(amount) => "{dollars(amount.units)} off the total for {all_of}"
    :multibuy(paid, free) => "{paid + free} for the price of {paid} from {any_of}"
    :bundle_price(size, price) => "Any {size} from {any_of} for {dollars(price.units)}"
    :add_on(count, extras, percent) => {
      deal: Text = if percent == 100 { "free" } else { "at {percent}% off" }
      "Buy {count} from {any_of}, get 1 from {target_names(shop, extras, "or")} {deal}"
    }
  }

  if offer.exceptions.is_empty() { return reward }
  "{reward}, except {target_names(shop, offer.exceptions, "and")}"
}

pub fn condition_text(shop: Shop, condition: Condition) -> Text {
  match condition {
    :spend(least, :after_earlier_offers) => "Spend {dollars(least.units)} after earlier offers"
    :spend(least, :at_shelf_prices) => "Spend {dollars(least.units)} at shelf prices"
    :contains(count, targets) => "With {count} or more from {target_names(shop, targets, "or")}"
    :coupon(code) => "Coupon {code}"
    :member => "Members only"
  }
}

pub fn outcome_text(shop: Shop, outcome: Outcome) -> Text {
  match outcome {
    :applied => "Applied."
    :switched_off => "It's switched off."
    :unmet(shortfalls) => shortfalls.map(shortfall => shortfall_text(shop, shortfall)).join(" ")
    :nothing_covered => "It covers nothing in this cart."
    :shut_out_by(rival) => "It never combines with {offer_name(shop, rival)}, which came first."
    :too_few_items => "Too few items are open to it."
    :saves_nothing => "It would save nothing at these prices."
  }
}

fn shortfall_text(shop: Shop, shortfall: Shortfall) -> Text {
  match shortfall {
    :spending(cents, true) => "Earlier offers pulled the cart {dollars(cents)} under its threshold."
    :spending(cents, false) => "The cart is {dollars(cents)} short of its threshold."
    :items(count, targets) => "It needs {count} more from {target_names(shop, targets, "or")}."
    :coupon(code) => "It needs the coupon {code}."
    :membership => "It's for members only."
  }
}

pub fn fate_text(shop: Shop, fate: Fate) -> Text {
  match fate {
    :bundled(1, cents) => "Bundle, saving {dollars(cents)}"
    :bundled(times, cents) => "{times} bundles, each saving {dollars(cents)}"
    :discounted => "Discounted"
    :skipped(none) => "Left over"
    :skipped(some(:used_up_by(other))) => "Used up by {offer_name(shop, other)}"
    :skipped(some(:discounted_by(other))) => "Doesn't stack on {offer_name(shop, other)}"
    :skipped(some(:already_free)) => "Already free"
  }
}

pub fn cart_text(shop: Shop, cart: Cart) -> Text {
  held = shop.products.filter(it => cart.quantity(it.id) > 0)
  var parts = held.map(it => "{cart.quantity(it.id)} × {it.name}") + cart.coupons
  if cart.is_member { parts.push("member") }
  parts.join(", ")
}

pub fn snags_text(snags: Snags) -> Text {
  var sentences = List<Text>()
  if not snags.missing.is_empty() {
    sentences.push("You have no {listed(snags.missing.map(name => "“{name}”"), "or")}.")
  }

  if not snags.too_many.is_empty() {
    counts = listed(snags.too_many.map(((name, count)) => "{count} × {name}"), "and")
    sentences.push("It has {counts}, and a cart holds at most {max_quantity} of each.")
  }

  sentences.join(" ")
}
