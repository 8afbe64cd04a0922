// Which offers may combine. A pair is stored once, so two offers' lists can't disagree.
import json { Json }
import ./offer { OfferId }

pub table Pairing | label: Str | meaning: Str {
  stack           | "Stack"    | "Both can discount the same item."
  separate        | "Separate" | "Both can apply to a cart, but not to the same item."
  exclusive       | "Never"    | "Once one has applied to a cart, the other can't."
}

pub type Pairings { allowed: Map<(OfferId, OfferId), Pairing> = Map() }

pub Pairings is Json

pub fn Pairings.new() -> Pairings { Pairings {} }

fn pair(a: OfferId, b: OfferId) -> (OfferId, OfferId) {
  if Int(a) <= Int(b) { (a, b) } else { (b, a) }
}

// Offers don't combine until the owner says that they may.
pub fn Pairings.between(self, a: OfferId, b: OfferId) -> Pairing {
  @allowed.get(pair(a, b)) else :exclusive
}

pub fn Pairings.set(edit self, a: OfferId, b: OfferId, pairing: Pairing) {
  claim @between(a, b) == pairing and @between(b, a) == pairing

  if @between(a, b) != pairing { @allowed[pair(a, b)] = pairing }
}

pub fn Pairings.forget(edit self, id: OfferId) {
  @allowed.retain((both, _) => both.0 != id and both.1 != id)
}
