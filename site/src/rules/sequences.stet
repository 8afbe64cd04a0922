// Tries a cart with the offers in other sequences, to see how much that matters. The page says
// "order" for a sequence, but the code keeps that name for an order from the till.
import ./cart { Cart }
import ./checkout { check_out, reports }
import ./offer { Offer, OfferId }
import ./shop { Shop }
import ./terms

// Work is counted as sequences times items. One limit keeps a comparison to a few seconds, and the
// other lets the page draw meanwhile.
const max_work = 50_000
const work_per_advance = 1000

// What a cart comes to, with a sequence that leads there, and the offers that apply in it.
pub data Ending {
  to_pay: Int,
  below_cost: Int,
  sequence: List<OfferId>,
  applied: List<OfferId>,
  is_current: Bool,
}

// The endings run from the highest total to the lowest. If there were too many sequences to try
// them all, only those that are one move away were tried.
pub type Comparison {
  pub readonly contenders: Int,
  pub readonly is_complete: Bool,
  pub readonly endings: List<Ending> = [],
  pub readonly tried: Size = 0,
  sequences: List<List<Size>>,
}

pub fn Comparison.begin(shop: Shop, cart: Cart) -> Comparison {
  var places = List<Size>()
  for place, offer in shop.offers {
    if could_apply(offer, shop, cart) { places.push(place) }
  }

  is_complete = can_try_all(places.size, cart.size())
  sequences = if is_complete { all_sequences(places) } else { nearby_sequences(places) }
  Comparison { contenders: places.size, is_complete, sequences }
}

pub fn Comparison.is_done(self) -> Bool { @tried == @sequences.size }

// Tries the next few. Of those that end alike, the first is kept, which may be the owner's.
pub fn Comparison.advance(edit self, shop: Shop, cart: Cart) {
  end = min(@tried + work_per_advance.ceil_div(cart.size() + 1), @sequences.size)
  for sequence in @sequences[@tried..end] {
    ending = ending_of(put_in_place(sequence, shop.offers), shop, cart)
    is_known = @endings.any(it => it.to_pay == ending.to_pay and it.below_cost == ending.below_cost)
    if not is_known { @endings.push(ending) }
  }

  @tried = end
  @endings.sort_by(ending => (-ending.to_pay, ending.below_cost))
}

// Other offers only lower prices and take items away. So one whose conditions or items fall short
// when it's alone falls short in every sequence.
fn could_apply(offer: Offer, shop: Shop, cart: Cart) -> Bool {
  check_out(cart, shop.products, [offer], shop.pairings).steps[0].outcome is :applied
    | :saves_nothing
}

// An offer that's left out of the comparison changes nothing, wherever it stands among any others.
pub proof fn left_out_does_nothing(shop: Shop, cart: Cart, sequence: [Offer], turn: Size) {
  require turn < sequence.size
  claim if could_apply(sequence[turn], shop, cart) returns false
      and check_out(cart, shop.products, sequence, shop.pairings) returns checkout {
    checkout.steps[turn].outcome != :applied
      and identical(checkout.history[turn + 1], checkout.history[turn])
  }

  if check_out(cart, shop.products, [sequence[turn]], shop.pairings) returns alone
      and check_out(cart, shop.products, sequence, shop.pairings) returns checkout {
    prove reports(alone.steps[0], alone.history[1], alone.history[0], cart)
      and alone.steps[0].offer == sequence[turn]
    prove reports(checkout.steps[turn], checkout.history[turn + 1], checkout.history[turn], cart)
      and checkout.steps[turn].offer == sequence[turn]
    terms.going_first_is_no_worse(sequence[turn], cart, alone.history[0], checkout.history[turn])
  }
}

fn can_try_all(offers: Int, items: Int) -> Bool {
  var work = items
  for factor in 2..=offers {
    work *= factor
    if work > max_work { return false }
  }

  true
}

// The given sequence comes first.
fn all_sequences<T: Copy>(things: [T]) -> List<List<T>> {
  if things.is_empty() { return [[]] }

  var sequences = List<List<T>>()
  for at, first in things {
    for rest in all_sequences(things[..at] + things[at + 1..]) { sequences.push([first] + rest) }
  }

  sequences
}

// The given sequence, and then each that differs from it by moving one thing.
fn nearby_sequences<T: Copy>(things: [T]) -> List<List<T>> {
  var sequences: List<List<T>> = [copy things]
  for from, moved in things {
    rest = things[..from] + things[from + 1..]
    for to in 0..things.size {
      // Moving a thing up by one is the same as moving its neighbor down.
      if to != from and to != from - 1 { sequences.push(rest[..to] + [moved] + rest[to..]) }
    }
  }

  sequences
}

// Puts the offers that are at these places into this sequence, and leaves the rest where they are.
fn put_in_place(sequence: [Size], offers: [Offer]) -> List<Offer> {
  var placed: List<Offer> = offers
  for turn, place in sequence.sorted() { placed[place] = offers[sequence[turn]] }
  placed
}

fn ending_of(offers: [Offer], shop: Shop, cart: Cart) -> Ending {
  checkout = check_out(cart, shop.products, offers, shop.pairings)
  Ending {
    to_pay: checkout.ledger.to_pay(),
    below_cost: checkout.ledger.items.count(item => item.is_below_cost()),
    sequence: offers.map(offer => offer.id),
    applied: checkout.steps.filter(step => step.outcome == :applied).map(step => step.offer.id),
    is_current: offers == shop.offers,
  }
}
