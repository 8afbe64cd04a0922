import fields
import icons { Icon }
import extra/data_table
import ../rules/report { Report }
import ../rules/wording

pub view LeftOutWarning(count: Int) {
  <p class="alert warning">
    <Icon name={icons.triangle_alert}/>
    "{count.with_noun("order is", "orders are")} left out of these figures, and listed below."
  </p>
}

data Row { position: Int, name: Text, reason: Text }
Row is fields.Fields

pub view LeftOutList(report: Report) {
  live columns = [
    data_table.column("name", "Order"),
    data_table.column("reason", "Why", cell_class: "wrap"),
  ]
  live rows = report.left_out.map(it => Row {
    position: it.position,
    name: it.name,
    reason: wording.snags_text(it.snags),
  })

  live table = data_table.table(@rows, row => "{row.position}", @columns)

  missing = report.missing()

  <section class="panel left_out" aria-label="Left out">
    <header class="heading">
      <hgroup>
        <h2>"Left out"</h2>
        <p>"An order is counted whole or not at all, so no part of these is in the figures."</p>
      </hgroup>
    </header>
    if not missing.is_empty() {
      <h3>"{missing.size.with_noun("product is", "products are")} missing"</h3>
      <ul class="missing" tabindex="0" aria-label="Missing products">
        for product in missing key product.thing {
          <li>
            "{product.thing} "
            <small class="muted">"in {product.count.with_noun("order", "orders")}"</small>
          </li>
        }
      </ul>
    }
    <data_table.Table table={@table} label="Orders that are left out"/>
    if @table.page_count > 1 {
      <data_table.Footer table={@table} label="Pages of orders left out"/>
    }
  </section>
}
