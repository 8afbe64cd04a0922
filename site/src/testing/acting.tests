// Helpers for the page tests, which take the steps that the owner would.
import test_tabs { BrowserTab, css, role, wait }

pub fn open_cart(tab: BrowserTab, name: Str) { tab.click(css(".cart-summary strong", text: name)) }

// Adds a cart, with one of a product for each time that it's named.
pub fn add_cart(tab: BrowserTab, products: [Str]) {
  tab.click("Add cart")
  for name in products { tab.click("Add one {name}") }
}

pub fn pick(tab: BrowserTab, field: Str, option: Str) {
  tab.type(role(:field, field), option)
  tab.click(role(:option, option))
}

pub fn set_limit(tab: BrowserTab, offer: Str, typed: Str) {
  tab.click("Edit {offer}")
  tab.type("Limit ($)", typed)
  tab.click("Save offer")
}

pub fn add_product(tab: BrowserTab, name: Str, category: Str, price: Str, cost: Str) {
  tab.click(role(:tab, "Products"))
  tab.click("Add product")
  tab.type("Name", name)
  tab.type(role(:field, "Category"), category)
  tab.type("Shelf price ($)", price)
  tab.type("Your cost ($)", cost)
  tab.click("Save product")
}

pub fn edit_product(tab: BrowserTab, product: Str, field: Str, typed: Str) {
  tab.click(role(:tab, "Products"))
  tab.click("Edit {product}")
  tab.type(field, typed)
  tab.click("Save product")
}

// Goes to the screen that imports these, which are "products" or "orders", and chooses the file.
pub fn import_file(tab: BrowserTab, things: Str, bytes: [u8]) {
  tab.click(role(:tab, if things == "products" { "Products" } else { "Past orders" }))
  tab.add_file("till.csv", "text/csv", bytes)
  tab.click("Import {things}")
  tab.type(css("main input[type=file]"), "till.csv")
  wait(1s)
}

pub fn from_shop_menu(tab: BrowserTab, item: Str) {
  tab.click("Shop")
  tab.click(item)
}

// Chooses an item that replaces the shop, and agrees to that.
pub fn replace_shop(tab: BrowserTab, item: Str) {
  from_shop_menu(tab, item)
  tab.click("Replace")
}

// Returns the file's text.
pub fn download_shop(tab: BrowserTab) -> Text {
  from_shop_menu(tab, "Download as a file")
  (tab.downloads().last() else panic("there should be a download")).text()
}

pub fn open_file(tab: BrowserTab, text: Str) {
  tab.add_file("shop.json", "application/json", text.bytes)
  tab.click("Open a shop file")
  tab.type(css(".toolbar input[type=file]"), "shop.json")
}
