// How a saving is shared out in whole cents, be it a discount on a total, a bundle's or a limit.
import ./catalog { ProductId }

// An item's exact share is in proportion to its weight.
pub data Stake { product: ProductId, weight: Int }

// Each item's share. The stakes are in the receipt's order, so one product's are together.
pub fn spread(saving: Int, stakes: [Stake]) -> List<Int> {
  spec whole = stakes.sum(it => it.weight)
  proved require every stake in stakes { stake.weight >= 0 }
  proved require 0 < saving <= stakes.sum(it => it.weight) <= Int.max_value()
  claim never panics
  claim result.size == stakes.size and result.sum() == saving
  claim every at, share in result { 0 <= share <= stakes[at].weight }

  // Each share is less than a cent from its exact value.
  claim every at, share in result { -whole < share * whole - saving * stakes[at].weight < whole }

  lines = stakes.chunks_by(it => it.product).map(line => line.map(it => it.weight))
  spread_by_line(saving, lines).flatten()
}

// Each line has the weights of one product's items. The products' shares are settled first, so that
// one whose share is exact never gains or loses a cent by its items' fractions.
fn spread_by_line(saving: Int, lines: [List<Int>]) -> List<List<Int>> {
  proved require every line in lines {
    every weight in line { weight >= 0 }
  }

  proved require 0 < saving <= lines.sum(it => it.sum()) <= Int.max_value()
  claim never panics
  claim result.size == lines.size and result.sum(it => it.sum()) == saving
  spec all = lines.sum(it => it.sum())
  claim is_rounded_fairly(result.map(it => it.sum()), saving, lines.map(it => it.sum()), all)
  claim every at, shares in result { is_rounded_fairly(shares, saving, lines[at], all) }

  weights = lines.map(line => line.sum())
  whole = weights.sum()
  totals = round_shares(saving, weights, whole, saving)
  var shares = List<List<Int>>()
  for at, line in lines { shares.push(round_shares(saving, line, whole, totals[at])) }
  shares
}

// Each share is its exact value rounded down or up. One is never rounded up while another that has
// a larger fraction, or is earlier and has the same, is rounded down.
spec fn is_rounded_fairly(shares: [Int], saving: Int, weights: [Int], whole: Int) -> Bool {
  shares.size == weights.size
    and every at, share in shares { -whole < share * whole - saving * weights[at] < whole }
    and every up in 0..shares.size {
      every down in 0..shares.size {
        (over, under) =
          (shares[up] * whole - saving * weights[up], saving * weights[down] - shares[down] * whole)
        if over > 0 and under > 0 {
          whole - over > under or (whole - over == under and up < down)
        } else {
          true
        }
      }
    }
}

// Rounds the exact shares of these weights, which may be just some of the whole, so that they add
// up to `total`.
fn round_shares(saving: Int, weights: [Int], whole: Int, total: Int) -> List<Int> {
  proved require every weight in weights { weight >= 0 }
  proved require 0 < saving <= whole and weights.sum() <= whole
  proved require -whole < total * whole - saving * weights.sum() < whole
  claim never panics
  claim result.sum() == total and is_rounded_fairly(result, saving, weights, whole)

  if weights.size == 1 { return [total] }

  var shares = List<Int>(), fractions = List<Int>()
  for at, weight in weights {
    invariant shares.sum() * whole + fractions.sum() == saving * weights[..at].sum()
    invariant shares.size == at and fractions.size == at
    invariant every done in 0..at {
      0 <= fractions[done] < whole
        and shares[done] >= 0
        and shares[done] * whole + fractions[done] == saving * weights[done]
    }

    exact = i128(saving) * weight
    shares.push(Int(exact / whole))
    fractions.push(Int(exact % whole))
  }

  spare = total - shares.sum()
  if spare == 0 { return shares }

  largest_first = fractions.sorted_indexes((a, b) => a > b)
  for at in largest_first[..spare] { shares[at] += 1 }
  shares
}
