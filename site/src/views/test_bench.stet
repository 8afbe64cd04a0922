import icons { Icon }
import widgets/tabs
import ../rules/cart { Cart }
import ../rules/receipt { Receipt }
import ../state/bench
import ../state/document
import ./cart_editor { CartEditor }
import ./cart_tabs { CartTabs }
import ./item_chart { ItemChart }
import ./receipt_slip { ReceiptSlip }
import ./step_list { StepList }

pub view TestBench() {
  <div class="cart-bar screen-only">
    if bench.cart is some(cart) { <CartTabs selected={cart.id}/> }
    <button class="ghost" on.click={bench.add_empty_cart()}>
      <Icon name={icons.plus}/>"Add cart"
    </button>
  </div>
  if bench.cart is some(cart) {
    <tabs.Panel id="carts"><Trial cart={cart} key={cart.id}/></tabs.Panel>
  } else {
    <p class="empty panel">"Add a cart to try your offers on."</p>
  }
}

view Trial(cart: Cart) {
  live checkout = document.shop.check_out(cart)

  <div class="trial">
    <div class="stack screen-only">
      <CartEditor cart={cart}/>
      if @checkout.ledger.items.is_empty() {
        <p class="empty panel">"Put something in the cart to see what the offers do to it."</p>
      } else {
        <ItemChart items={@checkout.ledger.items}/>
        if not @checkout.steps.is_empty() { <StepList checkout={@checkout}/> }
      }
    </div>
    <ReceiptSlip title={cart.name} receipt={Receipt.of(@checkout.ledger)}/>
  </div>
}
