// Which offers may combine. A pair is stored once, so two offers' lists can't disagree.
import json { Json }
import ./offer { OfferId }

pub table Pairing | label: Str | meaning: Str {
  stack           | "Stack"    | "Both can discount the same item."
  separate        | "Separate" | "Both can apply to a cart, but not to the same item."
  exclusive       | "Never"    | "Once one has applied to a cart, the other can't."
}

pub type Pairings { allowed: Map<(OfferId, OfferId), Pairing> = Map() }

pub Pairings is Json

pub fn Pairings.new() -> Pairings { Pairings {} }

fn pair(a: OfferId, b: OfferId) -> (OfferId, OfferId) {
  if Int(a) <= Int(b) { (a, b) } else { (b, a) }
}

// Offers don't combine until the owner says that they may. The page lists a pair with its smaller
// id first, but a file that was edited by hand may have it the other way round.
pub fn Pairings.between(self, a: OfferId, b: OfferId) -> Pairing {
  claim match (@allowed.get((a, b)), @allowed.get((b, a))) {
    (none, none) => result == :exclusive
    (some(listed), none) | (none, some(listed)) => result == listed
    (some(one), some(other)) => result == one or result == other
  }

  (low, high) = pair(a, b)
  @allowed.get((low, high)) else @allowed.get((high, low)) else :exclusive
}

// The offers in each pair that's listed.
pub fn Pairings.offers(self) -> List<OfferId> { @allowed.keys().flat_map(((a, b)) => [a, b]) }

pub proof fn reads_the_same_both_ways(pairings: Pairings, a: OfferId, b: OfferId) {
  claim pairings.between(a, b) == pairings.between(b, a)
}

pub fn Pairings.set(edit self, a: OfferId, b: OfferId, pairing: Pairing) {
  claim @between(a, b) == pairing and @between(b, a) == pairing
  claim every c: OfferId {
    every d: OfferId {
      (c, d) == (a, b) or (c, d) == (b, a) or @between(c, d) == (old self).between(c, d)
    }
  }

  if @between(a, b) == pairing { return }

  (low, high) = pair(a, b)
  _ = @allowed.swap_remove((high, low))
  @allowed[(low, high)] = pairing
}

pub fn Pairings.forget(edit self, id: OfferId) {
  claim every a: OfferId {
    every b: OfferId {
      @between(a, b) == if a == id or b == id { :exclusive } else { (old self).between(a, b) }
    }
  }

  @allowed.retain((both, _) => both.0 != id and both.1 != id)
}
