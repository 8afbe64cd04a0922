import widgets/tabs
import ../rules/cart { Cart }
import ../rules/receipt { Receipt }
import ../state/bench
import ../state/document
import ./cart_tabs { CartTabs }
import ./receipt_slip { ReceiptSlip }

pub view TestBench() {
  if bench.cart is some(cart) {
    <div class="cart-bar screen-only">
      <CartTabs selected={cart.id}/>
    </div>
    <tabs.Panel id="carts"><Trial cart={cart} key={cart.id}/></tabs.Panel>
  }
}

view Trial(cart: Cart) {
  live sale = document.shop.check_out(cart)

  <div class="trial">
    <div class="stack screen-only"></div>
    <ReceiptSlip title={cart.name} receipt={Receipt.of(@sale.ledger)}/>
  </div>
}
