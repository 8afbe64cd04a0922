import icons { Icon }
import ../rules/money { dollars }
import ../rules/report { Report }
import ../state/document
import ../state/figures
import ../state/imports
import ./importing { ImportButton }
import ./left_out { LeftOutList, LeftOutWarning }
import ./report_tables { EffectTable, OrderTable }

pub view PastOrdersScreen() {
  has_orders = not document.shop.past_orders.all.is_empty()

  // The last figures keep their place, unseen, so that the page doesn't jump at each change.
  <div class="stack" class.stale={not figures.is_current}>
    <section class="panel" aria-label="Past orders">
      <header class="heading wraps">
        <hgroup>
          <h2>"Past orders"</h2>
          <p>"What your till's orders would have come to, at today's prices and offers."</p>
        </hgroup>
        if has_orders {
          <button class="ghost" on.click={imports.clear_orders()}>"Clear orders"</button>
        }
        <ImportButton label="Import orders" on.file={imports.import_orders(value)}/>
      </header>
      if has_orders {
        <div class="summary">
          if figures.latest is some(report) {
            <div class="figures stack"><Summary report={report}/></div>
          }
          <p class="working muted" role="status">
            if not figures.is_current { <span class="spinner"></span>"Working out the figures…" }
          </p>
        </div>
      } else {
        <Instructions/>
      }
    </section>
    if has_orders and figures.latest is some(report) {
      <div class="figures stack">
        <EffectTable effects={report.effects}/>
        if not report.left_out.is_empty() { <LeftOutList report={report}/> }
        <OrderTable orders={report.counted}/>
      </div>
    }
  </div>
}

view Summary(report: Report) {
  totals = report.totals()

  if not report.left_out.is_empty() { <LeftOutWarning count={report.left_out.size}/> }
  <dl class="stats">
    <div><dt>"Orders counted"</dt><dd>{report.counted.size.with_commas()}</dd></div>
    <Amount label="Subtotal" cents={totals.subtotal}/>
    <Amount label="Discount" cents={totals.discount}/>
    <Amount label="Takings" cents={totals.takings}/>
    <Amount label="Cost of goods" cents={totals.cost}/>
    <Amount label="Profit" cents={totals.profit}/>
    <Amount label="Profit with no offers" cents={totals.profit_with_no_offers}/>
    <Alarm label="Have an item below cost" orders={totals.below_cost}/>
    <Alarm label="Lose money overall" orders={totals.losing}/>
  </dl>
}

view Amount(label: Str, cents: Int) {
  <div><dt>{label}</dt><dd class.negative={cents < 0}>{dollars(cents)}</dd></div>
}

view Alarm(label: Str, orders: Int) {
  <div>
    <dt>{label}</dt><dd class.negative={orders > 0}>{orders.with_noun("order", "orders")}</dd>
  </div>
}

view Instructions() {
  <div class="instructions stack">
    <p>
      "Export up to 5,000 orders from your till as a CSV file, with a row for each product in each order. "
      "The first row names these columns, in any order. Any others are ignored."
    </p>
    <dl>
      <dt>"order"</dt><dd>"Its number or name. Rows with the same one are one order."</dd>
      <dt>"product"</dt>
      <dd>"A name that you have under Products, where you can import those too."</dd>
      <dt>"quantity"</dt><dd>"A whole number from 1."</dd>
      <dt>"coupon"</dt><dd>"Optional. A code that the shopper showed."</dd>
      <dt>"member"</dt><dd>"Optional. Yes, no or blank."</dd>
    </dl>
    <button on.click={imports.download_sample()}>
      <Icon name={icons.download}/>"Download a sample file"
    </button>
  </div>
}
