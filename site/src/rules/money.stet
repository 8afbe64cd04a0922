// Prices as people enter them, and the arithmetic on whole cents that everything else uses.

pub type Dollars = Decimal(2)
pub type Price = Dollars where 0 <= it <= 99_999.99, "Enter an amount from 0 to 99,999.99."
pub type Percent = Int where 1 <= it <= 100, "Enter a whole number from 1 to 100."

pub fn dollars(cents: Int) -> Text {
  sign = if cents < 0 { "−" } else { "" }
  "{sign}${(cents.abs() / 100).with_commas()}.{(cents.abs() % 100).zero_pad(2)}"
}

// Rounds to the nearest cent. Half a cent goes up, in the shopper's favor.
pub fn percent_of(cents: Int, percent: Percent) -> Int {
  proved require cents >= 0
  claim -50 < result * 100 - cents * percent <= 50
  claim 0 <= result <= cents

  (cents * percent + 50) / 100
}

// Divides a discount among items in proportion to their prices.
pub fn spread(discount: Int, prices: [Int]) -> List<Int> {
  proved require every price in prices { price >= 0 }
  proved require 0 < discount <= prices.sum() <= Int.max_value()
  claim never panics
  claim result.size == prices.size and result.sum() == discount
  claim every at, share in result { 0 <= share <= prices[at] }

  // Each share is less than a cent from its exact value.
  claim every at, share in result {
    -prices.sum() < share * prices.sum() - discount * prices[at] < prices.sum()
  }

  whole = prices.sum()

  // The fraction of a cent that one item can't take is carried to the next, so none is lost.
  var shares = List<Int>(), carry = 0
  for at, price in prices {
    invariant 0 <= carry < whole and shares.sum() * whole + carry == discount * prices[..at].sum()

    due = i128(discount) * price + carry
    shares.push(Int(due / whole))
    carry = Int(due % whole)
  }

  shares
}
