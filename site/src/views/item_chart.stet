import icons { Icon }
import ../rules/ledger { Item, Saving }
import ../rules/money { dollars }
import ../rules/tally { tally }
import ../rules/wording
import ../state/document

// A bar for each item, which the offers eat into from the right.
pub view ItemChart(items: [Item]) {
  <section class="panel" aria-label="Item by item">
    <header class="heading">
      <hgroup>
        <h2>"Item by item"</h2>
        <p>"Each bar is a shelf price. The offers take their bites from the right."</p>
      </hgroup>
      <span class="legend" aria-hidden="true"><i></i>"Your cost"</span>
    </header>
    <ul>
      for at, row in tally(items) key at { <ItemRow item={row.thing} count={row.count}/> }
    </ul>
  </section>
}

view ItemRow(item: Item, count: Int) {
  <li class="item-row" class.below-cost={item.is_below_cost()}>
    <span class="name">
      <span aria-hidden="true">{item.product.emoji}</span>
      <b>
        if count > 1 { "{count} × " } {item.product.name}
      </b>
      if item.bundled_by is some(id) and document.shop.offer(id) is some(offer) {
        <span
          class="bundled color-{offer.color.name}"
          role="img"
          aria-label="Used up by {offer.name}"
          data-tip="Used up by {offer.name}"
        >
          <Icon name={icons.package}/>
        </span>
      }
    </span>
    <Bar item={item}/>
    <span class="price">
      <b>{dollars(item.paid)}</b>
      if item.is_below_cost() {
        <small>"{dollars(item.product.cost.units - item.paid)} under"</small>
      }
      if count > 1 { <small>"each"</small> }
    </span>
  </li>
}

view Bar(item: Item) {
  cost = item.product.cost.units
  cost_text = "Your cost is {dollars(cost)}"
  sentences = item.savings.map(it => saving_text(it)) + [cost_text]

  // The pointer gets each part's tooltip, and the keyboard gets them together.
  <div
    class="bar"
    role="group"
    tabindex="0"
    aria-label="Savings on {item.product.name}"
    data-tip="{sentences.join(". ")}."
  >
    <div
      class="paid"
      style.width="{width_of(item.paid, item)}%"
      data-tip="The shopper pays {dollars(item.paid)}"
    ></div>
    for saving in item.savings.reversed() key saving.offer {
      place = document.shop.offers.find_where(it => it.id == saving.offer) else continue
      sentence = saving_text(saving)
      <div
        class="bite color-{document.shop.offers[place].color.name}"
        style.width="{width_of(saving.cents, item)}%"
        role="img"
        aria-label={sentence}
        data-tip={sentence}
      >
        <span>"{place + 1}"</span>
      </div>
    }
    <div
      class="cost"
      style.left="{width_of(cost, item)}%"
      role="img"
      aria-label={cost_text}
      data-tip={cost_text}
    ></div>
  </div>
}

fn saving_text(saving: Saving) -> Text {
  "{wording.offer_name(document.shop, saving.offer)} takes {dollars(saving.cents)}"
}

// As a percentage of the bar, which has to reach the cost if that's more than the price.
fn width_of(cents: Int, item: Item) -> F64 {
  whole = max(max(item.product.price.units, item.product.cost.units), 1)
  (F64(cents) * 1000.0 / F64(whole)).round() / 10.0
}
