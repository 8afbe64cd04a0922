part of sharing

// A fraction is so many parts of a cent, out of `whole`.
spec fn are_rounded_down(
  shares: [Int],
  fractions: [Int],
  saving: Int,
  weights: [Int],
  whole: Int,
) -> Bool {
  shares.size == fractions.size == weights.size and every at, fraction in fractions {
    0 <= fraction < whole
      and shares[at] * whole + fraction == saving * weights[at]
      and (fraction == 0 or shares[at] < weights[at])
  }
}

spec fn favors_largest(shares: [Int], floors: [Int], fractions: [Int]) -> Bool {
  shares.size == floors.size == fractions.size and every up, share in shares {
    share == floors[up]
      or (share == floors[up] + 1 and fractions[up] > 0 and every down in 0..shares.size {
        shares[down] != floors[down]
          or fractions[up] > fractions[down]
          or (fractions[up] == fractions[down] and up < down)
      })
  }
}

proof fn rounding_up_is_fair(
  shares: [Int],
  floors: [Int],
  fractions: [Int],
  saving: Int,
  weights: [Int],
  whole: Int,
) {
  require are_rounded_down(floors, fractions, saving, weights, whole)
  require favors_largest(shares, floors, fractions)
  claim is_rounded_fairly(shares, saving, weights, whole)
}

proof fn enough_have_fractions(fractions: [Int], whole: Int) {
  require every fraction in fractions { 0 <= fraction < whole }
  claim 0 <= fractions.sum() <= fractions.count(it => it > 0) * whole

  if fractions.size > 0 {
    enough_have_fractions(fractions[..fractions.size - 1], whole)
  }
}

proof fn first_have_fractions(ranking: [Int], fractions: [Int], first: Int) {
  require ranking.size == fractions.size and is_permutation(ranking, range_list(0, fractions.size))
  require every i in 0..ranking.size {
    every j in 0..i { fractions[ranking[j]] >= fractions[ranking[i]] }
  }

  require 0 < first <= fractions.count(it => it > 0)
  claim every turn in 0..first { fractions[ranking[turn]] > 0 }

  spec sorted = ranking.map(at => fractions[at])
  prove sorted.count(it => it > 0) == fractions.count(it => it > 0)
  prove sorted[first - 1..].count(it => it > 0) > 0
}

proof fn weights_join_up(runs: [[Stake]], lines: [List<Int>], stakes: [Stake]) {
  require lines.size == runs.size
    and every at, run in runs { lines[at] == run.map(it => it.weight) }
  require runs.flat_map(run => run) == stakes
  claim lines.flat_map(line => line) == stakes.map(it => it.weight)
  claim lines.sum(line => line.sum()) == stakes.sum(it => it.weight)

  if runs.is_empty() { return }
  last = runs.size - 1
  weights_join_up(runs[..last], lines[..last], runs[..last].flat_map(run => run))
}

proof fn lines_join_up(shares: [List<Int>], lines: [List<Int>], saving: Int, whole: Int) {
  require shares.size == lines.size
  require every at, line in lines { are_near(shares[at], saving, line, whole) }
  claim are_near(shares.flat_map(it => it), saving, lines.flat_map(it => it), whole)
  claim shares.flat_map(it => it).sum() == shares.sum(it => it.sum())

  if lines.is_empty() { return }
  last = lines.size - 1
  lines_join_up(shares[..last], lines[..last], saving, whole)
}
