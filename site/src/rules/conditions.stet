// Whether a cart meets an offer's conditions, and what it lacks if it doesn't.
import ./cart { Cart }
import ./catalog { Target }
import ./ledger { Ledger }
import ./offer { Condition }
import ./terms { is_met }

pub type Shortfall =
  | spending(cents: Int, was_met_at_shelf_prices: Bool)
  | items(count: Int, targets: List<Target>)
  | coupon(code: Text)
  | membership

// Returns none if the condition is met. The ledger has what earlier offers did to this cart.
pub fn shortfall(condition: Condition, cart: Cart, ledger: Ledger) -> Shortfall? {
  claim (result is none) == is_met(condition, cart, ledger.contents(), ledger.owed())

  match condition {
    :spend(least, basis) => {
      spent = match basis {
        :after_earlier_offers => ledger.to_pay()
        :at_shelf_prices => ledger.subtotal()
      }

      if spent >= least.units { return none }
      :spending(least.units - spent, ledger.subtotal() >= least.units)
    }
    :contains(count, targets) => {
      found = ledger.items.count(item => item.product.is_in(targets))
      if found >= count { none } else { :items(count - found, targets) }
    }
    :coupon(code) => if cart.coupons.has(code) { none } else { :coupon(code) }
    :member => if cart.is_member { none } else { :membership }
  }
}
