// What an offer's form does with its picks when another tab changes the shop under it.
import json
import test_tabs { BrowserTab, css, open_tab, wait }
import ../rules/example { example_shop }
import ../rules/shop { Shop }
import ../testing/acting { add_product, pick, replace_shop }
import ../testing/reading { saved_shop }

with test_tabs

fn begin_offer() -> BrowserTab {
  tab = open_tab("/")
  tab.click("Add offer")
  tab.type("Name", "Coffee week")
  tab
}

test "a product that went when another tab started afresh is saved as a deleted one" {
  (first, second) = (begin_offer(), open_tab("/"))
  pick(first, "Applies to", each("House blend", "Kona roast"))
  replace_shop(second, "Start an empty shop")
  for name in ["Rake", "Spade"] { add_product(second, name, "Garden", "20", "20") }
  wait(1s)
  first.click("Save offer")
  expect first.texts(css(".offer .reward")) == ["10% off a deleted product"]
  expect first.is_visible("It covers none of your products.")
}

// However another tab replaces the shop, this is all that the form hears of it.
fn swap_in(tab: BrowserTab, shop: Shop) {
  tab.store(:unsent, "shop", json.encode(shop))
  wait(1s)
}

// A new add-on, with one of the example's first four products in each picker.
fn fill_every_picker() -> BrowserTab {
  tab = begin_offer()
  for target in ["Add-on", "Items in the cart"] { tab.click(target) }
  pickers = ["Buy from", "Add-on from", "Except", "From"]
  expect tab.count(css(".picker")) == pickers.size
  for at, picker in pickers { pick(tab, picker, example_shop().products[at].name) }
  tab
}

test "no picker and no pair passes to a stranger that has taken an id" {
  tab = fill_every_picker()
  for at in 0..9 {
    var theirs = example_shop()
    if at < 4 { theirs.products[at].name = "Rake" } else { theirs.offers[at - 4].name = "Spring" }
    swap_in(tab, theirs)
    tab.press_in("Name", "enter")
    expect saved_shop(tab) == theirs and tab.value("Name") == "Coffee week"
  }

  // A new price or a new reward doesn't make a stranger.
  var edited = example_shop()
  for edit product in edited.products { product.price = 1.00 }
  for edit offer in edited.offers { offer.reward = :percent_off(1) }
  swap_in(tab, edited)
  tab.press_in("Name", "enter")
  expect tab.texts(css(".offer .reward"))[5]
    == "Buy 2 from House blend, get 1 from Kona roast at 10% off, except Green tea"
  expect tab.is_visible("With 1 or more from Croissant")
  expect saved_shop(tab).partners(saved_shop(tab).offers[5].id, :stack).size == 5
}

test "a pick and a pair that are in doubt can be chosen again" {
  tab = begin_offer()
  for name in ["Kona roast", "Jam"] { pick(tab, "Applies to", name) }
  var theirs = example_shop()
  theirs.products[1].name = "Spade"
  theirs.offers[0].name = "Spring"
  swap_in(tab, theirs)
  tab.press_in("Name", "enter")
  expect tab.is_visible(
    "Another tab has renamed or replaced Kona roast. Remove it, and pick again."
  )
  expect tab.is_visible("Kona roast (pick again)")

  pick(tab, "Applies to", "Spade")
  tab.press_in("Name", "enter")
  expect tab.is_visible(
    "Another tab has renamed or replaced Three for two. Choose that pair again."
  )
  expect tab.is_visible("Spring (choose again)")
    and tab.count(css(".partner [aria-pressed=true]")) == 4

  for target in ["Spring: Separate", "Save offer"] { tab.click(target) }
  expect tab.texts(css(".offer .reward"))[5] == "10% off Jam and Spade"
  expect tab.count(css("[aria-label='Separate from Spring']")) == 1
}

test "what an offer named before its form was opened doesn't pass to a stranger either" {
  var mine = example_shop()
  mine.offers[0].exceptions = [:product(mine.products[1].id)]
  var theirs = copy mine
  theirs.products[1].name = "Spade"
  if each(true, false) { mine.remove_product(theirs.products[1].id) }

  tab = open_tab("/")
  swap_in(tab, mine)
  tab.click("Edit Three for two")
  tab.type("Name", "Coffee week")
  swap_in(tab, theirs)
  tab.press("enter")
  expect saved_shop(tab) == theirs and tab.has_text(css(".advice"), "pick again")
}

test "a renamed offer holds up an edit only if their pair was changed" {
  is_changed = each(true, false)
  tab = open_tab("/")
  tab.click("Edit Big basket")
  if is_changed { tab.click("Three for two: Never") }
  var theirs = example_shop()
  theirs.offers[0].name = "Spring"
  swap_in(tab, theirs)
  tab.click("Save offer")
  expect tab.is_visible("Save offer") == is_changed and saved_shop(tab) == theirs
}

test "a pick doesn't pass to the product that gets its id after an Undo" {
  (first, second) = (begin_offer(), open_tab("/"))
  add_product(second, "Rake", "Garden", "20", "20")
  wait(1s)
  pick(first, "Applies to", "Rake")
  second.click("Undo")
  add_product(second, "Spade", "Garden", "20", "20")
  wait(1s)
  first.press_in("Name", "enter")
  expect first.count(css(".offer")) == 5 and first.is_visible("Rake (pick again)")
}
