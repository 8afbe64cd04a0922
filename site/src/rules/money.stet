// Prices as people enter them, and the arithmetic on whole cents that everything else uses.

pub type Dollars = Decimal(2)
pub type Price = Dollars where 0 <= it <= 99_999.99, "Enter an amount from 0 to 99,999.99."
pub type Percent = Int where 1 <= it <= 100, "Enter a whole number from 1 to 100."

pub fn dollars(cents: Int) -> Text {
  sign = if cents < 0 { "−" } else { "" }
  "{sign}${(cents.abs() / 100).with_commas()}.{(cents.abs() % 100).zero_pad(2)}"
}

// Rounds to the nearest cent. Half a cent goes up, in the shopper's favor.
pub fn percent_of(cents: Int, percent: Percent) -> Int {
  proved require cents >= 0
  claim -50 < result * 100 - cents * percent <= 50
  claim 0 <= result <= cents

  (cents * percent + 50) / 100
}
