import fields
import extra/data_table
import ../rules/offer { Offer, OfferId }
import ../rules/pairings { Pairing }
import ../state/document
import ./offer_badge { OfferBadge }

data Row { id: Int, name: Text }
Row is fields.Fields

fn field_for(offer: Offer) -> Text { "offer{Int(offer.id)}" }

pub view PairingGrid() {
  live columns = [data_table.column("name", "Offer", sortable: false)] + document.shop.offers.map(
    offer => data_table.column(field_for(offer), offer.name, has_data: false)
  )
  live rows = document.shop.offers.map(offer => Row { id: Int(offer.id), name: offer.name })
  live table = data_table.table(@rows, row => "{row.id}", @columns, is_paged: false)

  <section class="panel" aria-label="Which offers combine">
    <header class="heading">
      <hgroup>
        <h2>"Which offers combine"</h2>
        <p>"Whatever you choose here, an item that's in one bundle is never put in another."</p>
      </hgroup>
    </header>
    if @rows.size < 2 {
      <p class="empty">"It takes two offers to combine."</p>
    } else {
      <data_table.Table table={@table} label="Pairs of offers" cards={false} class="pin-first">
        view cell(row, field) {
          offer = document.shop.offer(OfferId(row.id)) else return
          match document.shop.offers.first_where(it => field_for(it) == field) {
            none => <span class="row-title"><OfferBadge id={offer.id}/>{offer.name}</span>
            some(other) => if other.id != offer.id { <PairingChoice first={offer} second={other}/> }
          }
        }
      </data_table.Table>
      <dl>
        for pairing in Pairing.all {
          <div>
            <dt class="pairing-{pairing.name}">{pairing.label}</dt><dd>{pairing.meaning}</dd>
          </div>
        }
      </dl>
    }
  </section>
}

view PairingChoice(first: Offer, second: Offer) {
  pairing = document.shop.pairings.between(first.id, second.id)

  <select
    class="pairing-{pairing.name}"
    aria-label="{first.name} with {second.name}"
    value={pairing}
    on.change={document.change(shop => shop.pairings.set(first.id, second.id, value))}
  >
    for choice in Pairing.all { <option value={choice.name}>{choice.label}</option> }
  </select>
}
