// An offer is a reward, the products that it's for, and the conditions that a cart has to meet.
import ./cart { max_quantity }
import ./catalog { Product, Target }
import ./money { Dollars, Percent, Price }
import ./terms { is_covered }

pub type OfferId = distinct Int
pub type Count = Int where 1 <= it <= max_quantity, "Enter a whole number from 1 to 99."

// The most that one offer may take off one cart.
pub type Limit = Dollars where 0.01 <= it <= 99_999.99

// Each offer keeps its color when it's moved, so that the eye can follow it.
pub type Color = teal | amber | violet | blue | pink | green | brown | slate

// Which total a spending threshold looks at.
pub type Basis = after_earlier_offers | at_shelf_prices

pub type Condition =
  | spend(least: Price, basis: Basis)
  | contains(count: Count, targets: List<Target>)
  | coupon(code: Text)
  | member

// The last three make bundles, which use their items up.
pub type Reward =
  | percent_off(Percent)
  | amount_off_each(Price)
  | amount_off(Price)
  | multibuy(paid: Count, free: Count)
  | bundle_price(size: Count, price: Price)
  | add_on(count: Count, extras: List<Target>, percent: Percent)

pub data Offer {
  key id: OfferId,
  name: Text,
  reward: Reward,
  limit: Limit? = none,
  targets: List<Target> = [:everything],
  exceptions: List<Target> = [],
  conditions: List<Condition> = [],
  color: Color = :teal,
  is_on: Bool = true,
}

// Whether the product can have any part in the reward, as something to buy or as an add-on.
pub fn Offer.covers(self, product: Product) -> Bool {
  claim result == is_covered(product, self)

  is_extra = @reward is :add_on(_, extras, _) and product.is_in(extras)
  (product.is_in(@targets) or is_extra) and not product.is_in(@exceptions)
}

// Whatever the offer names, in any of its parts.
pub fn Offer.all_targets(self) -> List<Target> {
  var named = @targets + @exceptions
  if @reward is :add_on(_, extras, _) { named.extend(extras) }
  for condition in @conditions {
    if condition is :contains(_, targets) { named.extend(targets) }
  }

  named
}

pub table Reward.makes_bundles(self) -> Bool {
  :percent_off(_) or :amount_off_each(_) or :amount_off(_)   => false
  :multibuy(_, _) or :bundle_price(_, _) or :add_on(_, _, _) => true
}
