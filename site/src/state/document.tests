import json
import random
import test_tabs { BrowserTab, css, open_tab, role, wait }
import ../rules/catalog { ProductId }
import ../testing/acting { download_shop, import_file, replace_shop }
import ../testing/reading { saved_shop }

with test_tabs

const keep_mine = "Keep this tab's shop"
const keep_theirs = "Keep the other tab's shop"

// What the tab's "Download as a file" gives.
fn shop_in(tab: BrowserTab) -> Shop {
  Shop.from_file(download_shop(tab)) else panic("it should be a shop")
}

fn has_rake(shop: Shop) -> Bool { shop.products.any(it => it.name == "Rake") }
fn has_big_basket(shop: Shop) -> Bool { shop.offers[3].is_on }

// The first tab had no room to save Big basket as off, and then the second saved a Rake.
fn clashing_tabs() -> (BrowserTab, BrowserTab) {
  (first, second) = (open_tab("/"), open_tab("/"))
  first.click("Remove one Bowl")
  wait(1s)
  first.set_storage_full(true)
  first.click("Big basket is on")
  first.set_storage_full(false)
  import_file(second, "products", "name,category,price,cost\nRake,Garden,20,9")
  (first, second)
}

test "a tab that couldn't save doesn't erase what another has saved since" {
  (first, second) = clashing_tabs()
  steps: List<Text> =
    each(["Undo"], ["Undo", "Undo", "Redo"], ["Add one Jam"], ["Start an empty shop"])
  for step in steps {
    if step == "Start an empty shop" { replace_shop(first, step) } else { first.click(step) }
  }

  wait(1s)
  expect has_rake(shop_in(second))
  second.reload()
  expect has_rake(shop_in(second))
}

test "it says so, and its own shop can be downloaded, and isn't left without a question" {
  (first, second) = clashing_tabs()
  expect first.has_text(css(".clash"), "Another tab has saved") and second.count(css(".clash")) == 0
  first.click("Download this tab's shop")
  own = shop_in(first)
  expect not has_big_basket(own) and not has_rake(own)
  expect first.downloads()[0].text() == own.to_file()

  first.click("Add one Jam")
  first.reload()
  expect first.browser_messages() == ["Leave site?"] and has_rake(shop_in(first))
}

test "both tabs end up with the shop that's chosen" {
  choice = each(keep_mine, keep_theirs)
  (first, second) = clashing_tabs()
  first.click(choice)
  wait(1s)
  for tab in [first, second] {
    kept = shop_in(tab)
    expect has_rake(kept) == (choice == keep_theirs) and has_big_basket(kept) == has_rake(kept)
    expect tab.count(role(:alert)) == 0
    tab.reload()
    expect shop_in(tab) == kept and tab.browser_messages().is_empty()
  }
}

test "if the other tab's shop is gone by the time that it's chosen, this tab's is kept" {
  (first, _) = clashing_tabs()
  first.store(:unsent, "shop", none)
  first.click(keep_theirs)
  expect not has_big_basket(saved_shop(first))
}

test "a tab that never heard of a save doesn't erase it" {
  tab = open_tab("/")
  tab.set_storage_full(each(false, true))
  tab.click("Remove one Bowl")
  tab.set_storage_full(false)

  var theirs = example_shop()
  theirs.products[0].name = "Rake"
  tab.store(:unsent, "shop", json.encode(theirs), is_heard: false)
  tab.click(each("Undo", "Add one Jam"))
  expect has_rake(saved_shop(tab))
}

// These quantities in the first cart tell the shops apart. Each tab adds one of the first three.
const marks = [("Cookie", 6), ("Jam", 8), ("Scoop", 12), ("Bowl", 11)]

fn shown(tab: BrowserTab) -> List<Text> { marks.map(it => tab.value("Quantity of {it.0}")) }

fn stored(tab: BrowserTab) -> List<Text> {
  cart = saved_shop(tab).carts[0]
  marks.map(it => "{cart.quantity(ProductId(it.1))}")
}

test "whatever three tabs do, one that's behind saves nothing until it's told which shop to keep" {
  set_time_limit(3m)
  var rng = random.new(each(0..4))
  tabs = [open_tab("/"), open_tab("/"), open_tab("/")]
  tabs[0].click("Remove one Bowl")
  wait(1s)

  // A tab is behind if it had unsaved changes when another saved.
  var is_behind = [false; 3]
  for _ in 0..40 {
    turn = rng.below(3)
    (tab, before, screens) = (tabs[turn], stored(tabs[turn]), tabs.map(it => shown(it)))
    var steps: List<Text> = ["Add one {marks[turn].0}", "Add one {marks[turn].0}"]
    steps.append(["Undo", "Redo"].filter(it => not tab.is_disabled(it)).map(it => Text(it)))
    if is_behind[turn] { steps.extend([keep_mine, keep_theirs]) }

    (step, is_full) = (steps[rng.below(steps.size)], rng.chance(0.35))
    tab.set_storage_full(is_full)
    tab.click(step)
    wait(1s)

    after = stored(tab)
    if is_behind[turn] and step != keep_mine { expect after == before }
    if step == keep_mine { expect shown(tab) == screens[turn] }
    if step == keep_theirs { expect shown(tab) == before and tab.is_disabled("Undo") }
    if step == keep_mine or step == keep_theirs { is_behind[turn] = false }
    if not is_behind[turn] and not is_full { expect after == shown(tab) }

    for at, other in tabs {
      if at != turn {
        if after != before and screens[at] != before { is_behind[at] = true }
        is_following = not is_behind[at] and screens[at] == before
        expect shown(other) == if is_following { after } else { screens[at] }
      }

      expect other.count(css(".clash")) == Int(is_behind[at])
    }
  }
}
