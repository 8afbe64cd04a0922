import fields
import icons { Icon }
import extra/data_table
import ../rules/money { dollars }
import ../rules/offer { OfferId }
import ../rules/report { CountedOrder, Effect }
import ../rules/wording
import ../state/bench
import ../state/document
import ../state/navigation
import ./offer_badge { OfferBadge }

data EffectRow { id: Int, name: Text, orders: Int, gave_away: Int, change: Int }
EffectRow is fields.Fields

pub view EffectTable(effects: [Effect]) {
  live columns = [
    data_table.column("name", "Offer"),
    data_table.column("orders", "Orders"),
    data_table.column("gave_away", "Gave away"),
    data_table.column("change", "Change in takings if off"),
  ]
  live rows = effects.map(it => EffectRow {
    id: Int(it.offer),
    name: wording.offer_name(document.shop, it.offer),
    orders: it.orders,
    gave_away: it.gave_away,
    change: it.change_if_off,
  })

  live table = data_table.table(@rows, row => "{row.id}", @columns)

  <section class="panel effects" aria-label="What each offer cost">
    <header class="heading">
      <hgroup>
        <h2>"What each offer cost"</h2>
        <p>
          "Switching one off can bring back less than it gave, or lose money, since others step in."
        </p>
      </hgroup>
    </header>
    <data_table.Table table={@table} label="What each offer cost" empty="You have no offers yet.">
      view cell(row, field) {
        match field {
          "name" => <span class="named">
            <OfferBadge id={OfferId(row.id)}/><span>{row.name}</span>
          </span>
          "orders" => "{row.orders.with_commas()}"
          "gave_away" => "{dollars(row.gave_away)}"
          else => "{if row.change > 0 { "+" } else { "" }}{dollars(row.change)}"
        }
      }
    </data_table.Table>
    if @table.page_count > 1 { <data_table.Footer table={@table}/> }
  </section>
}

// `rank` is the order's place in the report.
data OrderRow { rank: Int, name: Text, total: Int, profit: Int, is_flagged: Bool }
OrderRow is fields.Fields

pub view OrderTable(orders: [CountedOrder]) {
  live columns = [
    data_table.column("name", "Order"),
    data_table.column("total", "Total"),
    data_table.column("profit", "Profit"),
    data_table.column("is_flagged", "Flag"),
  ]
  live rows = List.filled_by(orders.size, rank => OrderRow {
    rank,
    name: orders[rank].cart.name,
    total: orders[rank].takings,
    profit: orders[rank].profit(),
    is_flagged: orders[rank].has_item_below_cost,
  })

  live table = data_table.table(@rows, row => "{row.rank}", @columns, default_sort: "profit")

  fn open(rank: Int) {
    bench.add_cart(orders[rank].cart)
    navigation.go_to(:carts)
  }

  <section class="panel counted" aria-label="Orders">
    <header class="heading">
      <hgroup><h2>"Orders"</h2><p>"Open one to try a copy of it as a cart."</p></hgroup>
    </header>
    <data_table.Table table={@table} label="Orders" empty="No order could be counted.">
      view cell(row, field) {
        match field {
          "name" => <button class="link" aria-label="Open {row.name}" on.click={open(row.rank)}>
            {row.name}
          </button>
          "total" => "{dollars(row.total)}"
          "profit" => <span class.loss={row.profit < 0}>{dollars(row.profit)}</span>
          else => if row.is_flagged {
            <span class="named danger"><Icon name={icons.triangle_alert}/>"Item below cost"</span>
          }
        }
      }
    </data_table.Table>
    if @table.page_count > 1 {
      <data_table.Footer table={@table} label="Pages of orders"/>
    }
  </section>
}
