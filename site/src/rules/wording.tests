import ./catalog { ProductId }
import ./example { example_shop }
import ./fixtures { offer_of }
import ./offer { Reward }

expect listed([], "or") == ""
expect listed(["tea"], "or") == "tea"
expect listed(["tea", "jam", "honey"], "or") == "tea, jam or honey"

fn said(reward: Reward) -> Text {
  targets: List<Target> = [:category("Bakery"), :product(ProductId(8))]
  reward_text(example_shop(), Offer { ..offer_of(1, reward), targets })
}

expect said(:percent_off(5)) == "5% off Bakery and Jam"
expect said(:amount_off_each(0.50)) == "$0.50 off each item from Bakery or Jam"
expect said(:amount_off(3.00)) == "$3.00 off the total for Bakery and Jam"
expect said(:multibuy(3, 2)) == "5 for the price of 3 from Bakery or Jam"
expect said(:bundle_price(2, 9.00)) == "Any 2 from Bakery or Jam for $9.00"

expect said(:add_on(2, [:everything], 100))
  == "Buy 2 from Bakery or Jam, get 1 from the whole shop free"

expect outcome_text(example_shop(), :unmet([:spending(5, false), :items(2, [:category("Pantry")])]))
  == "The cart is $0.05 short of its threshold. It needs 2 more from Pantry."
