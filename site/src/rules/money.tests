expect dollars(0) == "$0.00"
expect dollars(123_405) == "$1,234.05"
expect dollars(-7) == "−$0.07"

expect percent_of(1005, 10) == 101
expect percent_of(1004, 10) == 100
expect percent_of(999, 100) == 999

expect spread(100, [500, 500, 500]) == [33, 33, 34]
expect spread(300, [2000, 0, 1000]) == [200, 0, 100]
expect spread(1, [1, 1, 1]) == [0, 0, 1]
expect spread(6, [1, 2, 3]) == [1, 2, 3]

test "a huge cart of the dearest goods is still exact" {
  shares = spread(5000 * 9_999_998, List.filled(5000, 9_999_999))
  expect shares.all(share => share == 9_999_998)
}

test "a cart with 99 each of a thousand of the dearest goods can be given away" {
  prices = List.filled(99_000, 9_999_999)
  expect spread(prices.sum(), prices) == prices
}
