import test_tabs { BrowserTab, css, open_tab, wait }
import ../views/reading { import_file }

with test_tabs

// What the tab's "Download as a file" gives.
fn shop_in(tab: BrowserTab) -> Shop {
  for target in ["Shop", "Download as a file"] { tab.click(target) }
  file = tab.downloads().last() else panic("there should be a download")
  Shop.from_file(file.text()) else panic("it should be a shop")
}

fn has_rake(shop: Shop) -> Bool { shop.products.any(it => it.name == "Rake") }
fn has_big_basket(shop: Shop) -> Bool { shop.offers[3].is_on }

// The first tab had no room to save Big basket as off, and then the second saved a Rake.
fn clashing_tabs() -> (BrowserTab, BrowserTab) {
  (first, second) = (open_tab("/"), open_tab("/"))
  first.click("Remove one Bowl")
  wait(1s)
  first.set_storage_full(true)
  first.click("Big basket is on")
  first.set_storage_full(false)
  import_file(second, "products", "name,category,price,cost\nRake,Garden,20,9")
  (first, second)
}

test "a tab that couldn't save doesn't erase what another has saved since" {
  (first, second) = clashing_tabs()
  steps: List<Text> = each(
    ["Undo"],
    ["Undo", "Undo", "Redo"],
    ["Add one Jam"],
    ["Shop", "Start an empty shop", "Replace"],
  )
  for target in steps { first.click(target) }
  wait(1s)
  expect has_rake(shop_in(second))
  second.reload()
  expect has_rake(shop_in(second))
}
