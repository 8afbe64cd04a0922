import widgets/tabs
import ../rules/cart { Cart }
import ../rules/money { dollars }
import ../rules/sequences { Comparison, Ending }
import ../state/bench
import ../state/document
import ./cart_tabs { CartTabs }
import ./offer_badge { OfferBadges }

pub view SequenceList() {
  <section class="panel" aria-label="Does the order matter?">
    <header class="heading">
      <hgroup>
        <h2>"Does the order matter?"</h2>
        <p>
          "What the same cart would come to with your offers in other orders. The dots are the offers that apply."
        </p>
      </hgroup>
    </header>
    if bench.cart is some(cart) {
      <CartTabs selected={cart.id}/>
      <tabs.Panel id="carts"><Endings cart={cart}/></tabs.Panel>
    } else {
      <p class="empty">"Add a cart first, under Carts."</p>
    }
  </section>
}

view Endings(cart: Cart) {
  var finished: Comparison? = none

  task compare {
    restart on document.shop, cart

    (shop, basket) = (copy document.shop, copy cart)
    var comparison = Comparison.begin(shop, basket)
    loop {
      comparison.advance(shop, basket)
      if comparison.is_done() { break }
      @finished = none
      await sleep(1ms)
    }

    @finished = comparison
  }

  if @finished is some(comparison) {
    <p class="verdict">{verdict(comparison)}</p>
    <ul>
      for ending in comparison.endings key "{ending.to_pay} {ending.below_cost}" {
        <EndingRow ending={ending} highest={comparison.endings[0].to_pay}/>
      }
    </ul>
  } else {
    <p class="verdict muted" role="status">"Trying the other orders…"</p>
  }
}

view EndingRow(ending: Ending, highest: Int) {
  <li class="ending" class.current={ending.is_current}>
    <span><OfferBadges ids={ending.applied}/></span>
    <span class="track"><span style.width="{ending.to_pay * 100 / max(highest, 1)}%"></span></span>
    <b>{dollars(ending.to_pay)}</b>
    <small class="danger">
      if ending.below_cost > 0 { "{ending.below_cost} below cost" }
    </small>
    <button
      class="small"
      disabled={ending.is_current}
      on.click={document.change(shop => shop.reorder_offers(ending.sequence))}
    >
      if ending.is_current { "Your order" } else { "Use this order" }
    </button>
  </li>
}

fn verdict(comparison: Comparison) -> Text {
  if comparison.contenders < 2 { return "No. Fewer than two offers could apply to this cart." }

  endings = comparison.endings
  gap = endings[0].to_pay - endings[endings.size - 1].to_pay
  finding: Text = if gap == 0 { "stays the same" } else { "moves by {dollars(gap)}" }
  tried = comparison.tried.with_commas()
  if comparison.is_complete {
    "The total {finding} across all {tried} orders of the {comparison.contenders} offers that could apply."
  } else {
    "The total {finding} across the {tried} orders within one move of yours. There are too many to try them all."
  }
}
