// What an offer's form does with its picks when another tab changes the shop under it.
import json
import test_tabs { BrowserTab, css, open_tab, role, wait }
import ../rules/example { example_shop }
import ../rules/shop { Shop }
import ./reading { pick }

with test_tabs

fn add_product(tab: BrowserTab, name: Str) {
  tab.click("Add product")
  tab.type(role(:field, "Category"), "Garden")
  tab.type("Name", name)
  for field in ["Shelf price ($)", "Your cost ($)"] { tab.type(field, "20") }
  tab.click("Save product")
}

fn begin_offer() -> BrowserTab {
  tab = open_tab("/")
  tab.click("Add offer")
  tab.type("Name", "Coffee week")
  tab
}

test "a product that went when another tab started afresh is saved as a deleted one" {
  (first, second) = (begin_offer(), open_tab("/"))
  pick(first, "Applies to", each("House blend", "Kona roast"))
  for target in ["Shop", "Start an empty shop", "Replace"] { second.click(target) }
  for name in ["Rake", "Spade"] { add_product(second, name) }
  wait(1s)
  first.click("Save offer")
  expect first.texts(css(".offer .reward")) == ["10% off a deleted product"]
  expect first.is_visible("It covers none of your products.")
}

// However another tab replaces the shop, this is all that the form hears of it.
fn swap_in(tab: BrowserTab, shop: Shop) {
  tab.store(:unsent, "shop", json.encode(shop))
  wait(1s)
}

fn saved_shop(tab: BrowserTab) -> Shop {
  Shop.from_json(tab.stored(:unsent, "shop") else "") else panic("a shop should be saved")
}

// A new add-on, with one of the example's first four products in each picker.
fn fill_every_picker() -> BrowserTab {
  tab = begin_offer()
  for target in ["Add-on", "Items in the cart"] { tab.click(target) }
  pickers = ["Buy from", "Add-on from", "Except", "From"]
  expect tab.count(css(".picker")) == pickers.size
  for at, picker in pickers { pick(tab, picker, example_shop().products[at].name) }
  tab
}

test "no picker and no pair passes to a stranger that has taken an id" {
  tab = fill_every_picker()
  for at in 0..9 {
    var theirs = example_shop()
    if at < 4 { theirs.products[at].name = "Rake" } else { theirs.offers[at - 4].name = "Spring" }
    swap_in(tab, theirs)
    tab.press_in("Name", "enter")
    expect saved_shop(tab) == theirs and tab.value("Name") == "Coffee week"
  }

  // A new price or a new reward doesn't make a stranger.
  var edited = example_shop()
  for edit product in edited.products { product.price = 1.00 }
  for edit offer in edited.offers { offer.reward = :percent_off(1) }
  swap_in(tab, edited)
  tab.press_in("Name", "enter")
  expect tab.texts(css(".offer .reward"))[5]
    == "Buy 2 from House blend, get 1 from Kona roast at 10% off, except Green tea"
  expect tab.is_visible("With 1 or more from Croissant")
  expect saved_shop(tab).partners(saved_shop(tab).offers[5].id, :stack).size == 5
}
