import icons { Icon }
import extra/sortable { Sortable }
import ../rules/example { example_shop }
import ../rules/money { dollars }
import ../rules/offer { Offer }
import ../rules/offer_draft { OfferDraft }
import ../rules/wording
import ../state/document
import ./offer_badge { OfferBadge }
import ./offer_editor { OfferEditor }

pub view OfferList() {
  var editing: OfferDraft? = none

  // On a phone the list starts folded, or it would push every screen out of sight.
  var is_unfolded = false

  fn add_offer() {
    @editing = OfferDraft.blank(document.shop)
    @is_unfolded = true
  }

  <section class="offers screen-only" class.folded={not @is_unfolded} aria-label="Offers">
    <header class="heading">
      <hgroup><h2>"Offers"</h2><p>"Top first. Drag to reorder."</p></hgroup>
      <button class="fold" aria-expanded={@is_unfolded} on.click={@is_unfolded = not @is_unfolded}>
        if @is_unfolded { "Hide" } else { "Show all {document.shop.offers.size}" }
      </button>
      <button class="primary" on.click={add_offer()}>
        <Icon name={icons.plus}/>"Add offer"
      </button>
    </header>
    if document.shop.offers.is_empty() {
      <p class="empty">"No offers yet, so everyone pays shelf prices."</p>
    }
    <Sortable
      items={document.shop.offers}
      id={offer => offer.id}
      name={offer => offer.name}
      label="Offers in order"
      on.move={document.change(shop => value.apply(edit shop.offers, offer => offer.id))}
    >
      view row(offer) {
        <OfferCard offer={offer} on.open={@editing = OfferDraft.of(offer, document.shop)}/>
      }
    </Sortable>
    if document.shop == example_shop() {
      <p class="tip">
        "This example sells a coffee below cost. Drag "
        <b>"Half-price treat"</b>
        " to the top, and the red flag goes."
      </p>
    }
  </section>
  if @editing is some(draft) { <OfferEditor start={draft} on.close={@editing = none}/> }
}

view OfferCard(offer: Offer, on.open) {
  stacked = document.shop.partners(offer.id, :stack)
  separate = document.shop.partners(offer.id, :separate)

  <article class="offer color-{offer.color.name}" class.off={not offer.is_on}>
    <header>
      <OfferBadge id={offer.id}/>
      <h3>{offer.name}</h3>
      <button class="ghost icon small" aria-label="Edit {offer.name}" on.click={on.open()}>
        <Icon name={icons.pencil}/>
      </button>
      <input
        type="checkbox"
        role="switch"
        aria-label="{offer.name} is on"
        checked={offer.is_on}
        on.change={document.change(shop => shop.switch_offer(offer.id, checked))}
      />
    </header>
    <p class="reward">{wording.reward_text(document.shop, offer)}</p>
    if offer.limit is some(limit) { <p class="limit">"Up to {dollars(limit.units)} off"</p> }
    for at, condition in offer.conditions key at {
      <p class="condition">{wording.condition_text(document.shop, condition)}</p>
    }
    if not document.shop.products.any(product => offer.covers(product)) {
      <p class="warning">"It covers none of your products."</p>
    }
    <footer>
      <Partners label="Stacks with" offers={stacked}/>
      <Partners label="Separate from" offers={separate}/>
      if stacked.is_empty() and separate.is_empty() { "Combines with no other offer" }
    </footer>
  </article>
}

view Partners(label: Str, offers: [Offer]) {
  if offers.is_empty() { return }

  sentence = "{label} {wording.listed(offers.map(offer => offer.name), "and")}"

  <span class="partners" role="img" aria-label={sentence} data-tip={sentence}>
    {label}
    for offer in offers { <OfferBadge id={offer.id}/> }
  </span>
}
