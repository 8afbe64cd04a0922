// Bringing in the files that a till exports.
import browser
import widgets/toasts
import ../rules/product_import { Changes }
import ../rules/sheet { Refusal, refusal_of }
import ./document

pub data RefusedFile { name: Text, refusal: Refusal }

pub var refused: RefusedFile? = none

pub fn dismiss() { @refused = none }

pub action import_products(file: File) {
  queue if running

  {
    text = await read(file)
    var changes = Changes {}
    document.change(shop => changes = product_import.import_products(edit shop, text))
    toasts.show(products_news(changes), kind: :success, duration: 10s)
  } catch refusal { @refused = RefusedFile { name: Files.name(file), refusal } }
}

fn read(file: File) -> Text {
  await Files.read_text(file)
    else fail refusal_of(none, "The file can't be read as text. Save it as “CSV UTF-8”.")
}

fn products_news(changes: Changes) -> Text {
  added = changes.added.with_noun("product", "products")
  news: Text = "Added {added} and updated {changes.updated.with_commas()}."
  if changes.unchanged == 0 { return news }
  "{news} {changes.unchanged.with_commas()} needed no change."
}
