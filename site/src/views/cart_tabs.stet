import icons { Icon }
import widgets/tabs
import ../rules/cart { CartId }
import ../rules/money { dollars }
import ../rules/receipt { Receipt }
import ../state/bench
import ../state/document

// Each tab has its cart's total and flag, so that a change to an offer shows on every cart at once.
pub view CartTabs(selected: CartId) {
  <tabs.Tabs
    id="carts"
    class="cart-tabs"
    aria-label="Carts"
    items={document.shop.carts.map(cart => cart.id)}
    selected={selected}
    on.select={bench.choose(value)}
  >
    view label(id) { <CartSummary id={id}/> }
  </tabs.Tabs>
}

view CartSummary(id: CartId) {
  cart = document.shop.carts.first_where(it => it.id == id) else return
  receipt = Receipt.of(document.shop.check_out(cart).ledger)

  <span class="cart-summary">
    <strong>{cart.name}</strong>
    <small>
      {dollars(receipt.to_pay)}
      if receipt.below_cost() > 0 {
        <span class="danger">
          <Icon name={icons.triangle_alert}/>" {receipt.below_cost()} below cost"
        </span>
      }
    </small>
  </span>
}
