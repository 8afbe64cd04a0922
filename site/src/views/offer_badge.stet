import ../rules/offer { OfferId }
import ../state/document

// An offer's place in the order, on a dot of its color. This is how every view points at an offer.
pub view OfferBadge(id: OfferId) {
  place = document.shop.offers.find_where(it => it.id == id) else return

  <span class="offer-badge color-{document.shop.offers[place].color.name}" aria-hidden="true">
    "{place + 1}"
  </span>
}
