// Swapping the whole shop for another, and keeping one in a file.
import browser
import widgets/dialog
import widgets/toasts
import ../rules/example { example_shop }
import ../rules/shop { Shop }
import ./document
import ./navigation

pub fn download() { Files.download(File([document.shop.to_file()], "shop.json")) }

pub action open(file: File) {
  queue if running

  text = await Files.read_text(file) else ""
  if Shop.from_file(text) is some(shop) {
    await replace_with(shop, "Open the shop in this file?")
  } else {
    toasts.show("That file isn't a shop that this page can read.", kind: :error)
  }
}

pub action start_empty() {
  skip if running

  // The ids carry on, so that a form in another tab can tell that what it picked is gone.
  await replace_with(
    Shop { ..Shop.empty(), next_id: document.shop.next_id },
    "Start an empty shop?",
  )
}

pub action restore_example() {
  skip if running

  await replace_with(example_shop(), "Go back to the example?")
}

fn replace_with(next: Shop, question: Str) {
  detail = "It replaces your products, offers, carts and past orders. Undo can take back only your last {document.undo_steps.with_commas()} changes, counting this one, and only until you close or reload this page, or change the shop in another tab. To be safe, cancel and download your shop first."
  if not await dialog.confirm(question, detail: detail, accept: "Replace") { return }

  document.change(shop => shop = next)
  navigation.go_to(if next.products.is_empty() { :products } else { :carts })
}
