// How a saving is shared out in whole cents, be it a discount on a total, a bundle's or a limit.
import ./catalog { ProductId }

part lemmas/sharing

// An item's exact share is in proportion to its weight.
pub data Stake { product: ProductId, weight: Int }

// Each item's share. The stakes are in the receipt's order, so one product's are together.
pub fn spread(saving: Int, stakes: [Stake]) -> List<Int> {
  spec whole = stakes.sum(it => it.weight)
  proved require every stake in stakes { stake.weight >= 0 }
  proved require 0 < saving <= stakes.sum(it => it.weight) <= Int.max_value()
  claim never panics
  claim result.size == stakes.size and result.sum() == saving
  claim every at, share in result { 0 <= share <= stakes[at].weight }

  // Each share is less than a cent from its exact value.
  claim every at, share in result { -whole < share * whole - saving * stakes[at].weight < whole }

  runs = stakes.chunks_by(it => it.product)
  lines = runs.map(run => run.map(it => it.weight))
  proof weights_join_up(runs, lines, stakes)
  shares = spread_by_line(saving, lines)
  proof lines_join_up(shares, lines, saving, whole)
  shares.flatten()
}

// Each line has the weights of one product's items. The products' shares are settled first, so that
// one whose share is exact never gains or loses a cent by its items' fractions.
fn spread_by_line(saving: Int, lines: [List<Int>]) -> List<List<Int>> {
  proved require every line in lines {
    every weight in line { weight >= 0 }
  }

  proved require 0 < saving <= lines.sum(it => it.sum()) <= Int.max_value()
  claim never panics
  claim result.size == lines.size and result.sum(it => it.sum()) == saving
  spec all = lines.sum(it => it.sum())
  claim is_rounded_fairly(result.map(it => it.sum()), saving, lines.map(it => it.sum()), all)
  claim every at, shares in result { is_rounded_fairly(shares, saving, lines[at], all) }

  prove every line in lines { line.sum() <= all }
  weights = lines.map(line => add_up(line))
  prove weights.sum() == all
  whole = add_up(weights)
  totals = round_shares(saving, weights, whole, saving)
  var shares = List<List<Int>>()
  for at, line in lines {
    invariant shares.size == at and every done, own in shares {
      own.sum() == totals[done] and is_rounded_fairly(own, saving, lines[done], whole)
    }

    shares.push(round_shares(saving, line, whole, totals[at]))
  }

  prove shares.map(it => it.sum()) == totals
  shares
}

// No weight is negative, so the sum can't overflow on the way.
fn add_up(weights: [Int]) -> Int {
  proved require every weight in weights { weight >= 0 }
  proved require weights.sum() <= Int.max_value()
  claim never panics
  claim result == weights.sum()

  weights.sum()
}

// Each share is less than a cent from its exact value.
spec fn are_near(shares: [Int], saving: Int, weights: [Int], whole: Int) -> Bool {
  shares.size == weights.size
    and every at, share in shares { -whole < share * whole - saving * weights[at] < whole }
}

// No share is rounded up while another that has a larger fraction, or is earlier and has the same,
// is rounded down.
spec fn is_rounded_fairly(shares: [Int], saving: Int, weights: [Int], whole: Int) -> Bool {
  opaque
  are_near(shares, saving, weights, whole) and every up in 0..shares.size {
    every down in 0..shares.size {
      over = shares[up] * whole - saving * weights[up]
      under = saving * weights[down] - shares[down] * whole
      over <= 0 or under <= 0 or whole - over > under or (whole - over == under and up < down)
    }
  }
}

// Rounds the exact shares of these weights, which may be just some of the whole, so that they add
// up to `total`.
fn round_shares(saving: Int, weights: [Int], whole: Int, total: Int) -> List<Int> {
  proved require every weight in weights { weight >= 0 }
  proved require 0 < saving <= whole and weights.sum() <= whole
  proved require -whole < total * whole - saving * weights.sum() < whole
  claim never panics
  claim result.sum() == total and is_rounded_fairly(result, saving, weights, whole)

  if weights.size == 1 { return [total] }

  var shares = List<Int>(), fractions = List<Int>(), spare = total
  for at, weight in weights {
    invariant shares.sum() * whole + fractions.sum() == saving * weights[..at].sum()
    invariant spare == total - shares.sum() and 0 <= shares.sum() <= weights[..at].sum()
    invariant are_rounded_down(shares, fractions, saving, weights[..at], whole)

    exact = i128(saving) * weight
    share = Int(exact / whole)
    prove 0 <= share <= weight and (share < weight or exact % whole == 0)
    shares.push(share)
    fractions.push(Int(exact % whole))
    spare -= share
  }

  proof enough_have_fractions(fractions, whole)
  prove 0 <= spare <= fractions.count(it => it > 0)
  spec floors = shares
  add_spare_cents(edit shares, fractions, spare)
  proof rounding_up_is_fair(shares, floors, fractions, saving, weights, whole)
  shares
}

fn add_spare_cents(edit shares: List<Int>, fractions: [Int], spare: Int) {
  proved require shares.size == fractions.size and 0 <= spare <= fractions.count(it => it > 0)
  proved require every at, share in shares { fractions[at] <= 0 or share < Int.max_value() }
  claim never panics
  claim shares.sum() == (old shares).sum() + spare
  claim favors_largest(shares, old shares, fractions)

  if spare == 0 { return }
  largest_first = fractions.sorted_indexes((a, b) => a > b)
  proof first_have_fractions(largest_first, fractions, spare)
  for turn in 0..spare {
    invariant shares.size == fractions.size and shares.sum() == (old shares).sum() + turn
    invariant every place, at in largest_first {
      shares[at] == (old shares)[at] + Int(place < turn)
    }

    shares[largest_first[turn]] += 1
  }
}
