import icons { Icon }
import ../rules/stress { CouponSets, Findings, Search }
import ../rules/wording
import ../state/document
import ./bargain_table { BargainTable }

pub view StressTest() {
  // These stay on the screen, dimmed, until the next search has finished.
  var findings: Findings? = none
  var progress: F64? = 0.0

  task hunt {
    restart on document.shop

    shop = copy document.shop
    var search = Search.begin(shop)
    while not search.is_done() {
      @progress = search.progress()
      await sleep(1ms)
      search.advance(shop)
    }

    @findings = search.findings
    @progress = none
  }

  <section class="panel" aria-label="Stress test">
    <header class="heading">
      <hgroup>
        <h2>"How low can a shopper get it?"</h2>
        <p>"The page plays the bargain hunter, and starts again whenever you change an offer."</p>
      </hgroup>
      if @progress is some(part) { <progress aria-label="Searching" value={part}></progress> }
    </header>
    if document.shop.products.is_empty() {
      <p class="empty">"Add something to sell first, under Products."</p>
    } else if @findings is some(findings) {
      <div class="stack" class.stale={@progress is not none}>
        <Verdict findings={findings} is_current={@progress is none}/>
        <BargainTable bargains={findings.bargains.values()}/>
        <small class="muted scope">
          "It tried {findings.carts_tried.with_commas()} carts: yours, and then up to {stress.most_alone} of one product with {sets_text(findings.sets_for_one_product)}, "
          "and up to {stress.most_in_a_pair} each of two products with {sets_text(stress.sets_for_two_products)}. "
          "It shopped as a member too, if that matters. Another set of coupons, or a larger or more mixed cart, could go lower."
        </small>
      </div>
    }
  </section>
}

table sets_text(sets: CouponSets) -> Str {
  :every_set         => "every set of coupons"
  :singles_and_pairs => "no coupon, each coupon, every pair and all of them"
  :singles           => "no coupon, each coupon and all of them"
}

view Verdict(findings: Findings, is_current: Bool) {
  losers = findings.bargains.count((_, bargain) => bargain.item.is_below_cost())
  untried = document.shop.offers.filter(offer => offer.is_on and not findings.applied.has(offer.id))

  if losers > 0 {
    <p class="alert danger">
      <Icon name={icons.triangle_alert}/>
      "{losers.with_noun("product", "products")} can be had below cost."
    </p>
  } else {
    <p class="alert" class.success={is_current}>
      <Icon name={icons.shield_check}/>"Nothing sold below cost in the carts that were tried."
    </p>
  }
  if not untried.is_empty() {
    <p class="alert warning">
      "None of these carts set off {wording.listed(untried.map(it => it.name), "or")}, so try that by hand."
    </p>
  }
}
