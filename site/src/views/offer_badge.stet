import ../rules/offer { OfferId }
import ../rules/wording
import ../state/document

// An offer's place in the order, on a dot of its color. This is how every view points at an offer.
pub view OfferBadge(id: OfferId) {
  place = document.shop.offers.find_where(it => it.id == id) else return

  <span class="offer-badge color-{document.shop.offers[place].color.name}" aria-hidden="true">
    "{place + 1}"
  </span>
}

pub view OfferBadges(ids: [OfferId]) {
  names = wording.listed(ids.map(id => wording.offer_name(document.shop, id)), "and")

  if ids.is_empty() {
    <span class="muted">"No offer"</span>
  } else {
    <span class="offer-badges" role="img" aria-label={names} data-tip={names}>
      for id in ids key id { <OfferBadge id={id}/> }
    </span>
  }
}
