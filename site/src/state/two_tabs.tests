// What tabs do to each other's work: first with a form open, and then after a save has failed.
import json
import random
import test_tabs { BrowserTab, css, open_tab, role, wait }
import ../rules/catalog { ProductId }
import ../rules/example { example_shop }
import ../rules/shop { Shop }
import ../testing/acting { add_product, download_shop, import_file, pick, replace_shop }
import ../testing/reading { saved_shop, totals }

with test_tabs

test "two tabs keep each other's changes, even with a form open" {
  (first, second) = (open_tab("/"), open_tab("/"))
  first.click("Big basket is on")
  first.click("Edit Welcome coupon")
  first.type("Name", "Hello")
  wait(1s)
  second.click("Remove one Bowl")
  wait(1s)
  first.click("Save offer")
  wait(1s)
  expect totals(first)[2] == "$47.30" and second.texts(css(".offer h3"))[2] == "Hello"

  first.click("Undo")
  expect totals(first)[2] == "$47.30" and first.is_disabled("Undo")
}

test "saving an offer's form keeps a pair that another tab has changed" {
  (first, second) = (open_tab("/"), open_tab("/"))
  first.click("Edit Welcome coupon")
  first.type("Name", "Hello")
  for target in ["Edit Big basket", "Welcome coupon: Never", "Save offer"] { second.click(target) }
  wait(1s)
  first.click("Save offer")
  expect totals(first)[2] == "$57.50" and first.texts(css(".offer h3"))[2] == "Hello"
}

test "if two tabs edit the same offer, both versions are kept" {
  (first, second) = (open_tab("/"), open_tab("/"))
  for tab in [first, second] { tab.click("Edit Welcome coupon") }
  expect first.is_visible("Delete offer") and first.count(css(".alert")) == 0
  second.type("Percentage", "20")
  second.click("Save offer")
  wait(1s)
  expect not first.is_visible("Delete offer") and first.has_text(css(".alert"), "as a new one")
  first.type("Name", "Hello")
  first.press("enter")
  rewards = first.texts(css(".offer .reward"))
  expect rewards[2] == "20% off the whole shop" and rewards[5] == "15% off the whole shop"
}

test "if two tabs edit the same product, both versions are kept" {
  (first, second) = (open_tab("/"), open_tab("/"))
  for tab in [first, second] {
    for target in ["Products", "Edit Jam"] { tab.click(target) }
  }

  second.type("Shelf price ($)", "8.88")
  second.click("Save product")
  wait(1s)
  expect not first.is_visible("Delete product") and first.has_text(css(".alert"), "as a new one")
  first.type("Name", "Jelly")
  first.press("enter")
  prices = first.texts(css("tbody td:nth-child(3)"))
  expect prices[7] == "$8.88" and prices[12] == "$6.50"
}

test "a form that's saved after another tab has emptied the shop leaves a shop that can be read" {
  (screen, opener, saver) =
    each(("Carts", "Edit Big basket", "Save offer"), ("Products", "Edit Jam", "Save product"))
  (first, second) = (open_tab("/"), open_tab("/"))
  first.click(role(:tab, screen))
  first.click(opener)
  replace_shop(second, "Start an empty shop")
  wait(1s)
  first.click(saver)
  first.reload()
  first.click(role(:tab, screen))
  expect first.count(css(".alert")) == 0 and first.is_visible(opener)
}

fn begin_offer() -> BrowserTab {
  tab = open_tab("/")
  tab.click("Add offer")
  tab.type("Name", "Coffee week")
  tab
}

test "a product that another tab took away is saved as a deleted one, and covers no newcomer" {
  is_saved_first = each(true, false)
  (first, second) = (begin_offer(), open_tab("/"))
  pick(first, "Applies to", each("House blend", "Kona roast"))
  replace_shop(second, "Start an empty shop")
  wait(1s)
  if is_saved_first { first.click("Save offer") }
  wait(1s)
  for name in ["Rake", "Spade"] { add_product(second, name, "Garden", "20", "20") }
  wait(1s)
  if not is_saved_first { first.click("Save offer") }
  wait(1s)
  for tab in [first, second] {
    expect tab.texts(css(".offer .reward")) == ["10% off a deleted product"]
    expect tab.is_visible("It covers none of your products.")
  }
}

// However another tab replaces the shop, this is all that the form hears of it.
fn swap_in(tab: BrowserTab, shop: Shop) {
  tab.store(:unsent, "shop", json.encode(shop))
  wait(1s)
}

// A new add-on, with one of the example's first four products in each picker.
fn fill_every_picker() -> BrowserTab {
  tab = begin_offer()
  for target in ["Add-on", "Items in the cart"] { tab.click(target) }
  pickers = ["Buy from", "Add-on from", "Except", "From"]
  expect tab.count(css(".picker")) == pickers.size
  for at, picker in pickers { pick(tab, picker, example_shop().products[at].name) }
  tab
}

test "no picker and no pair passes to a stranger that has taken an id" {
  tab = fill_every_picker()
  for at in 0..9 {
    var theirs = example_shop()
    if at < 4 { theirs.products[at].name = "Rake" } else { theirs.offers[at - 4].name = "Spring" }
    swap_in(tab, theirs)
    tab.press_in("Name", "enter")
    expect saved_shop(tab) == theirs and tab.value("Name") == "Coffee week"
  }

  // A new price or a new reward doesn't make a stranger.
  var edited = example_shop()
  for edit product in edited.products { product.price = 1.00 }
  for edit offer in edited.offers { offer.reward = :percent_off(1) }
  swap_in(tab, edited)
  tab.press_in("Name", "enter")
  expect tab.texts(css(".offer .reward"))[5]
    == "Buy 2 from House blend, get 1 from Kona roast at 10% off, except Green tea"
  expect tab.is_visible("With 1 or more from Croissant")
  expect saved_shop(tab).partners(saved_shop(tab).offers[5].id, :stack).size == 5
}

test "a pick and a pair that are in doubt can be chosen again" {
  tab = begin_offer()
  for name in ["Kona roast", "Jam"] { pick(tab, "Applies to", name) }
  var theirs = example_shop()
  theirs.products[1].name = "Spade"
  theirs.offers[0].name = "Spring"
  swap_in(tab, theirs)
  tab.press_in("Name", "enter")
  expect tab.is_visible(
    "Another tab has renamed or replaced Kona roast. Remove it, and pick again."
  )
  expect tab.is_visible("Kona roast (pick again)")

  pick(tab, "Applies to", "Spade")
  tab.press_in("Name", "enter")
  expect tab.is_visible(
    "Another tab has renamed or replaced Three for two. Choose that pair again."
  )
  expect tab.is_visible("Spring (choose again)")
    and tab.count(css(".partner [aria-pressed=true]")) == 4

  for target in ["Spring: Separate", "Save offer"] { tab.click(target) }
  expect tab.texts(css(".offer .reward"))[5] == "10% off Jam and Spade"
  expect tab.count(css("[aria-label='Separate from Spring']")) == 1
}

test "what an offer named before its form was opened doesn't pass to a stranger either" {
  var mine = example_shop()
  mine.offers[0].exceptions = [:product(mine.products[1].id)]
  var theirs = copy mine
  theirs.products[1].name = "Spade"
  if each(true, false) { mine.remove_product(theirs.products[1].id) }

  tab = open_tab("/")
  swap_in(tab, mine)
  tab.click("Edit Three for two")
  tab.type("Name", "Coffee week")
  swap_in(tab, theirs)
  tab.press("enter")
  expect saved_shop(tab) == theirs and tab.has_text(css(".advice"), "pick again")
}

test "a renamed offer holds up an edit only if their pair was changed" {
  is_changed = each(true, false)
  tab = open_tab("/")
  tab.click("Edit Big basket")
  if is_changed { tab.click("Three for two: Never") }
  var theirs = example_shop()
  theirs.offers[0].name = "Spring"
  swap_in(tab, theirs)
  tab.click("Save offer")
  expect tab.is_visible("Save offer") == is_changed and saved_shop(tab) == theirs
}

test "a pick doesn't pass to the product that gets its id after an Undo" {
  (first, second) = (begin_offer(), open_tab("/"))
  add_product(second, "Rake", "Garden", "20", "20")
  wait(1s)
  pick(first, "Applies to", "Rake")
  second.click("Undo")
  add_product(second, "Spade", "Garden", "20", "20")
  wait(1s)
  first.press_in("Name", "enter")
  expect first.count(css(".offer")) == 5 and first.is_visible("Rake (pick again)")
}

const keep_mine = "Keep this tab's shop"
const keep_theirs = "Keep the other tab's shop"

// What the tab's "Download as a file" gives.
fn shop_in(tab: BrowserTab) -> Shop {
  Shop.from_file(download_shop(tab)) else panic("it should be a shop")
}

fn has_rake(shop: Shop) -> Bool { shop.products.any(it => it.name == "Rake") }
fn has_big_basket(shop: Shop) -> Bool { shop.offers[3].is_on }

// The first tab had no room to save Big basket as off, and then the second saved a Rake.
fn clashing_tabs() -> (BrowserTab, BrowserTab) {
  (first, second) = (open_tab("/"), open_tab("/"))
  first.click("Remove one Bowl")
  wait(1s)
  first.set_storage_full(true)
  first.click("Big basket is on")
  first.set_storage_full(false)
  import_file(second, "products", "name,category,price,cost\nRake,Garden,20,9")
  (first, second)
}

test "a tab that couldn't save doesn't erase what another has saved since" {
  (first, second) = clashing_tabs()
  steps: List<Text> =
    each(["Undo"], ["Undo", "Undo", "Redo"], ["Add one Jam"], ["Start an empty shop"])
  for step in steps {
    if step == "Start an empty shop" { replace_shop(first, step) } else { first.click(step) }
  }

  wait(1s)
  expect has_rake(shop_in(second))
  second.reload()
  expect has_rake(shop_in(second))
}

test "it says so, and its own shop can be downloaded, and isn't left without a question" {
  (first, second) = clashing_tabs()
  expect first.has_text(css(".clash"), "Another tab has saved") and second.count(css(".clash")) == 0
  first.click("Download this tab's shop")
  own = shop_in(first)
  expect not has_big_basket(own) and not has_rake(own)
  expect first.downloads()[0].text() == own.to_file()

  first.click("Add one Jam")
  first.reload()
  expect first.browser_messages() == ["Leave site?"] and has_rake(shop_in(first))
}

test "both tabs end up with the shop that's chosen" {
  choice = each(keep_mine, keep_theirs)
  (first, second) = clashing_tabs()
  first.click(choice)
  wait(1s)
  for tab in [first, second] {
    kept = shop_in(tab)
    expect has_rake(kept) == (choice == keep_theirs) and has_big_basket(kept) == has_rake(kept)
    expect tab.count(role(:alert)) == 0
    tab.reload()
    expect shop_in(tab) == kept and tab.browser_messages().is_empty()
  }
}

fn coupon_name(tab: BrowserTab) -> Text { tab.texts(css(".offer h3"))[2] }

test "a form that's saved while the tab asks is part of that tab's shop, and of no other" {
  (first, second) = clashing_tabs()
  first.click("Edit Welcome coupon")
  first.type("Name", "Hello")
  first.click("Save offer")
  wait(1s)
  expect coupon_name(first) == "Hello" and first.is_visible(keep_mine)
  expect coupon_name(second) == "Welcome coupon" and has_rake(shop_in(second))

  first.click(keep_mine)
  wait(1s)
  for tab in [first, second] {
    kept = shop_in(tab)
    expect coupon_name(tab) == "Hello" and not has_big_basket(kept) and not has_rake(kept)
  }
}

test "keeping the other tab's shop takes its latest save, and leaves nothing to undo" {
  (first, second) = clashing_tabs()
  import_file(second, "products", "name,category,price,cost\nHoe,Garden,15,7")
  first.click(keep_theirs)
  wait(1s)
  for tab in [first, second] {
    kept = shop_in(tab)
    expect kept.products[12..].map(it => it.name) == ["Rake", "Hoe"] and has_big_basket(kept)
  }

  expect first.is_disabled("Undo")
}

test "if the other tab's shop is damaged when it's chosen, this tab's is kept, with a notice" {
  (first, second) = clashing_tabs()
  first.store(:unsent, "shop", "[1, 2")
  wait(1s)
  first.click(keep_theirs)
  wait(1s)
  for tab in [first, second] {
    kept = shop_in(tab)
    expect not has_big_basket(kept) and not has_rake(kept)
    expect tab.texts(css(".alert p")) == [
      "A shop that was saved in this browser couldn't be read. Its text is kept until you discard it.",
    ]
  }
}

test "if the other tab's shop is gone by the time that it's chosen, this tab's is kept" {
  (first, _) = clashing_tabs()
  first.store(:unsent, "shop", none)
  first.click(keep_theirs)
  expect not has_big_basket(saved_shop(first))
}

test "a tab that never heard of a save doesn't erase it" {
  tab = open_tab("/")
  tab.set_storage_full(each(false, true))
  tab.click("Remove one Bowl")
  tab.set_storage_full(false)

  var theirs = example_shop()
  theirs.products[0].name = "Rake"
  tab.store(:unsent, "shop", json.encode(theirs), is_heard: false)
  tab.click(each("Undo", "Add one Jam"))
  expect has_rake(saved_shop(tab))
}

// These quantities in the first cart tell the shops apart. Each tab adds one of the first three.
const marks = [("Cookie", 6), ("Jam", 8), ("Scoop", 12), ("Bowl", 11)]

fn shown(tab: BrowserTab) -> List<Text> { marks.map(it => tab.value("Quantity of {it.0}")) }

fn stored(tab: BrowserTab) -> List<Text> {
  cart = saved_shop(tab).carts[0]
  marks.map(it => "{cart.quantity(ProductId(it.1))}")
}

test "whatever three tabs do, one that's behind saves nothing until it's told which shop to keep" {
  set_time_limit(3m)
  var rng = random.new(each(0..4))
  tabs = [open_tab("/"), open_tab("/"), open_tab("/")]
  tabs[0].click("Remove one Bowl")
  wait(1s)

  // A tab is behind if it had unsaved changes when another saved.
  var is_behind = [false; 3]
  for _ in 0..40 {
    turn = rng.below(3)
    (tab, before, screens) = (tabs[turn], stored(tabs[turn]), tabs.map(it => shown(it)))
    var steps: List<Text> = ["Add one {marks[turn].0}", "Add one {marks[turn].0}"]
    steps.append(["Undo", "Redo"].filter(it => not tab.is_disabled(it)).map(it => Text(it)))
    if is_behind[turn] { steps.extend([keep_mine, keep_theirs]) }

    (step, is_full) = (steps[rng.below(steps.size)], rng.chance(0.35))
    tab.set_storage_full(is_full)
    tab.click(step)
    wait(1s)

    after = stored(tab)
    if is_behind[turn] and step != keep_mine { expect after == before }
    if step == keep_mine { expect shown(tab) == screens[turn] }
    if step == keep_theirs { expect shown(tab) == before and tab.is_disabled("Undo") }
    if step == keep_mine or step == keep_theirs { is_behind[turn] = false }
    if not is_behind[turn] and not is_full { expect after == shown(tab) }

    for at, other in tabs {
      if at != turn {
        if after != before and screens[at] != before { is_behind[at] = true }
        is_following = not is_behind[at] and screens[at] == before
        expect shown(other) == if is_following { after } else { screens[at] }
      }

      expect other.count(css(".clash")) == Int(is_behind[at])
    }
  }
}
