// Bringing in the files that a till exports.
import browser
import widgets/toasts
import ../rules/example { sample_orders }
import ../rules/order_import
import ../rules/past_order { PastOrders }
import ../rules/product_import { Changes }
import ../rules/sheet { Refusal, refusal_of }
import ./document

pub data RefusedFile { name: Text, refusal: Refusal }

pub var refused: RefusedFile? = none

pub fn dismiss() { @refused = none }

pub action import_products(file: File) {
  queue if running

  {
    text = await read(file)
    var changes = Changes {}
    document.change(shop => changes = product_import.import_products(edit shop, text))
    toasts.show(products_news(changes), kind: :success, duration: 10s)
  } catch refusal {
    @refused = RefusedFile { name: Files.name(file), refusal }
  }
}

pub action import_orders(file: File) {
  queue if running

  {
    text = await read(file)
    earlier: Int = document.shop.past_orders.all.size
    document.change(shop => order_import.import_orders(edit shop, text))
    toasts.show(
      orders_news(document.shop.past_orders.all.size, earlier),
      kind: :success,
      duration: 10s,
    )
  } catch refusal {
    @refused = RefusedFile { name: Files.name(file), refusal }
  }
}

pub fn clear_orders() {
  document.change(shop => shop.past_orders = Frozen.of(PastOrders {}))
}

pub fn download_sample() { Files.download(File([sample_orders], "sample-orders.csv")) }

fn read(file: File) -> Text {
  await Files.read_text(file)
    else fail refusal_of(none, "The file can't be read as text. Save it as “CSV UTF-8”.")
}

fn products_news(changes: Changes) -> Text {
  added = changes.added.with_noun("product", "products")
  news: Text = "Added {added} and updated {changes.updated.with_commas()}."
  if changes.unchanged == 0 { return news }
  "{news} Another {changes.unchanged.with_commas()} needed no change."
}

fn orders_news(imported: Int, earlier: Int) -> Text {
  news: Text = "Imported {imported.with_noun("order", "orders")}"
  if earlier == 0 {
    "{news}."
  } else {
    "{news}, in place of the {earlier.with_commas()} that you had."
  }
}
