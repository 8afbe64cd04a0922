// Each weight is another product's.
fn apart(weights: [Int]) -> List<Stake> {
  List.filled_by(weights.size, at => Stake { product: ProductId(at), weight: weights[at] })
}

fn items_of(id: Int, weights: [Int]) -> List<Stake> {
  weights.map(weight => Stake { product: ProductId(id), weight })
}

expect spread(100, apart([500, 500, 500])) == [34, 33, 33]
expect spread(300, apart([2000, 0, 1000])) == [200, 0, 100]
expect spread(1, apart([1, 1, 1])) == [1, 0, 0]
expect spread(6, apart([1, 2, 3])) == [1, 2, 3]

test "a product's odd cents go to its items with the largest fractions, and then to the first" {
  expect spread(5, items_of(1, [10, 10, 10])) == [2, 2, 1]
  expect spread(4, items_of(1, [3, 3, 4])) == [1, 1, 2]
}

// The exact shares are 0.4, 0.4 and 3.2 for the first product, and 0.5 each for the other's.
test "a product whose share is exact gets just that, though another's items have larger fractions" {
  expect spread(5, items_of(1, [4, 4, 32]) + items_of(2, [5, 5])) == [1, 0, 3, 1, 0]
}

test "a huge cart of the dearest goods is still exact" {
  shares = spread(5000 * 9_999_998, apart(List.filled(5000, 9_999_999)))
  expect shares.all(share => share == 9_999_998)
}

test "a cart with 99 each of a thousand of the dearest goods can be given away" {
  prices = List.filled(99_000, 9_999_999)
  stakes = List.filled_by(1000, id => items_of(id, prices[..99])).flatten()
  expect spread(prices.sum(), stakes) == prices
}
