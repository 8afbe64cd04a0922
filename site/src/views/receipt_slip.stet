import icons { Icon }
import ../rules/money { dollars }
import ../rules/receipt { Line, Receipt }
import ../rules/wording
import ../state/document
import ./offer_badge { OfferBadge }

pub view ReceiptSlip(title: Str, receipt: Receipt) {
  <aside aria-label="Receipt">
    <div class="paper">
      <div class="slip">
        <header><h2>"Receipt"</h2><p>{title}</p></header>
        if receipt.lines.is_empty() { <p class="nothing">"Nothing to ring up."</p> }
        <ul>
          for line in receipt.lines key line.product.id { <ReceiptLine line={line}/> }
        </ul>
        <dl class="totals">
          <div><dt>"Subtotal"</dt><dd>{dollars(receipt.subtotal)}</dd></div>
          <div><dt>"Discount"</dt><dd>{dollars(-receipt.discount)}</dd></div>
          <div class="to-pay"><dt>"To pay"</dt><dd>{dollars(receipt.to_pay)}</dd></div>
        </dl>
        <h3>"For your eyes only"</h3>
        <dl class="margin">
          <div><dt>"Cost of goods"</dt><dd>{dollars(receipt.cost)}</dd></div>
          <div class.loss={receipt.profit() < 0}>
            <dt>"Profit"</dt><dd>{dollars(receipt.profit())}</dd>
          </div>
        </dl>
      </div>
    </div>
    <button class="ghost small screen-only" on.click={Window.print()}>
      <Icon name={icons.printer}/>"Print receipt"
    </button>
  </aside>
}

view ReceiptLine(line: Line) {
  <li class="receipt-line">
    <p class="goods">
      <span>"{line.quantity} × {line.product.name}"</span><span>{dollars(line.shelf_price)}</span>
    </p>
    for saving in line.savings key saving.offer {
      <p class="saving">
        <OfferBadge id={saving.offer}/>
        <span>{wording.offer_name(document.shop, saving.offer)}</span>
        <span class="amount">{dollars(-saving.cents)}</span>
      </p>
    }
    if line.below_cost > 0 {
      <p class="flag">
        <Icon name={icons.triangle_alert}/>
        <span>"{line.below_cost} below cost"</span>
        <span>"{dollars(line.loss)} lost"</span>
      </p>
    }
  </li>
}
