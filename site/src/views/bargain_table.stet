import fields
import extra/data_table
import ../rules/cart { Cart }
import ../rules/money { dollars }
import ../rules/stress { Bargain }
import ../rules/wording
import ../state/bench
import ../state/document
import ../state/navigation
import ./offer_badge { OfferBadges }

data Row { id: Int, name: Text, lowest: Int, cost: Int, margin: Int }
Row is fields.Fields

fn row_for(bargain: Bargain) -> Row {
  product = bargain.item.product
  (lowest, cost) = (bargain.item.paid, product.cost.units)
  Row { id: Int(product.id), name: product.name, lowest, cost, margin: lowest - cost }
}

fn open(bargain: Bargain) {
  bench.add_cart(Cart { ..bargain.cart, name: "Cheapest {bargain.item.product.name}" })
  navigation.go_to(:carts)
}

pub view BargainTable(bargains: [Bargain]) {
  live columns = [
    data_table.column("name", "Product"),
    data_table.column("lowest", "Lowest price"),
    data_table.column("cost", "Your cost"),
    data_table.column("margin", "Margin"),
    data_table.column("offers", "Offers", has_data: false),
    data_table.column("cart", "Try the cart", cell_class: "wrap", has_data: false),
  ]
  live table = data_table.table(
    bargains.map(it => row_for(it)),
    row => "{row.id}",
    @columns,
    default_sort: "margin",
  )

  <data_table.Table table={@table} label="Lowest prices">
    view cell(row, field) {
      bargain = bargains.first_where(it => Int(it.item.product.id) == row.id) else return
      match field {
        "name" => "{bargain.item.product.emoji} {row.name}"
        "lowest" => "{dollars(row.lowest)}"
        "cost" => "{dollars(row.cost)}"
        "margin" => <span class.loss={row.margin < 0}>{dollars(row.margin)}</span>
        "offers" => <OfferBadges ids={bargain.item.savings.map(saving => saving.offer)}/>
        else => <button class="link" on.click={open(bargain)}>
          {wording.cart_text(document.shop, bargain.cart)}
        </button>
      }
    }
  </data_table.Table>
  if @table.page_count > 1 { <data_table.Footer table={@table}/> }
}
