import fields
import icons { Icon }
import extra/data_table
import ../rules/catalog { Product, ProductId }
import ../rules/money { dollars }
import ../rules/product_draft { ProductDraft }
import ../state/document
import ../state/imports
import ./importing { ImportButton }
import ./offer_badge { OfferBadges }
import ./product_editor { ProductEditor }

data Row { id: Int, emoji: Text, name: Text, category: Text, price: Int, cost: Int, margin: Int }
Row is fields.Fields

fn row_for(product: Product) -> Row {
  (price, cost) = (product.price.units, product.cost.units)
  Row {
    id: Int(product.id),
    emoji: product.emoji,
    name: product.name,
    category: product.category,
    price,
    cost,
    margin: price - cost,
  }
}

pub view ProductTable() {
  var editing: ProductDraft? = none

  live columns = [
    data_table.column("name", "Product"),
    data_table.column("category", "Category"),
    data_table.column("price", "Price"),
    data_table.column("cost", "Cost"),
    data_table.column("margin", "Margin"),
    data_table.column("offers", "Covered by", has_data: false),
    data_table.actions_column("Edit"),
  ]
  live table =
    data_table.table(document.shop.products.map(it => row_for(it)), row => "{row.id}", @columns)

  <section class="panel" aria-label="Products">
    <header class="heading wraps">
      <hgroup>
        <h2>"Products"</h2>
        <p>"The margin is how much the offers can take before you sell below cost."</p>
        <p>"To import, choose a CSV file with the columns name, category, price and cost."</p>
      </hgroup>
      <ImportButton label="Import products" on.file={imports.import_products(value)}/>
      <button on.click={@editing = ProductDraft {}}><Icon name={icons.plus}/>"Add product"</button>
    </header>
    <data_table.Table
      table={@table}
      label="Products"
      empty="Add what you sell, with its price and its cost."
    >
      view cell(row, field) {
        product = document.shop.product(ProductId(row.id)) else return
        match field {
          "name" => "{row.emoji} {row.name}"
          "category" => "{row.category}"
          "price" => "{dollars(row.price)}"
          "cost" => "{dollars(row.cost)}"
          "margin" => <span class.danger={row.margin < 0}>{dollars(row.margin)}</span>
          "offers" => <OfferBadges
            ids={document.shop.offers
              .filter(it => it.is_on and it.covers(product))
              .map(it => it.id)}
          />
          else => <button
            class="ghost icon small"
            aria-label="Edit {row.name}"
            on.click={@editing = ProductDraft.of(product)}
          >
            <Icon name={icons.pencil}/>
          </button>
        }
      }
    </data_table.Table>
    if @table.page_count > 1 { <data_table.Footer table={@table}/> }
  </section>
  if @editing is some(draft) {
    <ProductEditor start={draft} on.close={@editing = none}/>
  }
}
