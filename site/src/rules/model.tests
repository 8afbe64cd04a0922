// Compares the checkout with a slow, plain till that shares none of its code, on generated sales.
import ./catalog { Product, Target }
import ./checkout { check_out }
import ./fixtures { cart_of, cocoa, mug, products, tea }
import ./money { Price }
import ./offer { Condition, Offer, OfferId, Reward }
import ./pairings { Pairing, Pairings }
import ./receipt { Receipt }

const target_lists: List<List<Target>> = [
  [:everything],
  [:category("Drinks")],
  [:product(tea.id)],
  [:product(cocoa.id), :category("Ware")],
]

const rewards: List<Reward> = [
  :multibuy(2, 1),
  :multibuy(1, 2),
  :percent_off(33),
  :percent_off(100),
  :amount_off(7.77),
  :amount_off_each(6.00),
  :bundle_price(2, 13.99),
  :bundle_price(3, 0),
  :add_on(1, [:product(mug.id)], 50),
  :add_on(2, [:everything], 100),
]

const thresholds: List<Price> = [0, 0, 30.00, 60.00]

fn offer_from(id: Int, dice: (u8, u8, u8)) -> Offer {
  Offer {
    id: OfferId(id),
    name: "",
    reward: rewards[dice.0 % rewards.size],
    targets: target_lists[dice.1 % target_lists.size],
    exceptions: if dice.1 % 5 == 4 { [:product(cocoa.id)] } else { [] },
    conditions: [Condition.spend(thresholds[dice.2 % thresholds.size], :after_earlier_offers)],
  }
}

data Tag { product: Product, price: Int, offers: List<OfferId> = [], is_used_up: Bool = false }
data Till { tags: List<Tag>, allowed: Pairings }

fn Till.open(self, offer: Offer, targets: [Target], is_bundle: Bool) -> List<Int> {
  List
    .filled_by(@tags.size, at => Int(at))
    .filter(at => {
      tag = @tags[at]
      tag.product.is_in(targets)
        and not tag.product.is_in(offer.exceptions)
        and tag.price > 0
        and not (is_bundle and tag.is_used_up)
        and tag.offers.all(other => @allowed.between(other, offer.id) == :stack)
    })
    .sorted_by(at => -@tags[at].price)
}

fn Till.price(self, chosen: [Int]) -> Int { chosen.sum(at => @tags[at].price) }

// Each item's share is the step between two rounded-down running totals.
fn Till.mark_down(edit self, offer: Offer, chosen: [Int], wanted: Int, is_bundle: Bool) -> Bool {
  whole = @price(chosen)
  cents = min(wanted, whole)
  if cents <= 0 { return false }

  var running = 0
  for at in chosen {
    edit tag = @tags[at]
    share = cents * (running + tag.price) / whole - cents * running / whole
    running += tag.price
    tag.price -= share
    tag.offers.push(offer.id)
    if is_bundle { tag.is_used_up = true }
  }

  true
}

fn Till.next_bundle(self, offer: Offer) -> (List<Int>, Int)? {
  open = @open(offer, offer.targets, true)
  match offer.reward {
    :multibuy(paid, free) if open.size >= paid + free =>
      (copy open[..paid + free], @price(open[paid..paid + free]))
    :bundle_price(size, price) if open.size >= size =>
      (copy open[..size], @price(open[..size]) - price.units)
    :add_on(count, extras, percent) if open.size >= count => {
      bought = copy open.sorted_by(at => @tags[at].product.is_in(extras))[..count]
      others = @open(offer, extras, true).filter(at => not bought.has(at))
      extra = try others.sorted_by(at => open.has(at)).first()
      (bought + [extra], (@tags[extra].price * percent + 50) / 100)
    }
    else => none
  }
}

fn Till.run(edit self, offer: Offer) {
  if offer.conditions[0] is :spend(least, _) and @tags.sum(tag => tag.price) < least.units {
    return
  }

  if @tags.any(tag => tag.offers.any(it => @allowed.between(it, offer.id) == :exclusive)) { return }

  open = @open(offer, offer.targets, false)
  match offer.reward {
    :percent_off(percent) => _ = @mark_down(offer, open, (@price(open) * percent + 50) / 100, false)
    :amount_off(amount) => _ = @mark_down(offer, open, amount.units, false)
    :amount_off_each(amount) => for at in open { _ = @mark_down(offer, [at], amount.units, false) }
    else => loop {
      (members, cents) = @next_bundle(offer) else break
      if not @mark_down(offer, members, cents, true) { break }
    }
  }
}

test "the checkout agrees with a plain till" (
  amounts: (u8, u8, u8),
  dice: [(u8, u8, u8); 5],
  links: [u8; 25],
) {
  cart = cart_of(teas: amounts.0 % 7, cocoas: amounts.1 % 7, mugs: amounts.2 % 7)
  offers = List.filled_by(5, at => offer_from(at, dice[at]))
  var allowed = Pairings()
  for a in 0..5 {
    for b in 0..a {
      allowed.set(OfferId(a), OfferId(b), Pairing.all[links[a * 5 + b] % 5 % 3])
    }
  }

  sale = check_out(cart, products, offers, allowed)
  printed = Receipt.of(sale.ledger).lines.flat_map(line => line.savings)
  var till = Till {
    tags: cart.contents(products).map(product => Tag { product, price: product.price.units }),
    allowed,
  }

  for step in sale.steps {
    before = till.tags.sum(tag => tag.price)
    till.run(step.offer)
    expect step.to_pay == till.tags.sum(tag => tag.price)
    expect step.saved == before - step.to_pay
    expect printed.filter(it => it.offer == step.offer.id).sum(it => it.cents) == step.saved
  }

  expect sale.ledger.items.map(item => item.paid) == till.tags.map(tag => tag.price)
  expect sale.ledger.items.map(item => item.bundled_by is not none)
    == till.tags.map(tag => tag.is_used_up)
}
