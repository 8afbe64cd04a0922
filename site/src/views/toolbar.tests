import random
import test_tabs { BrowserTab, css, open_tab }
import ../rules/drawn_shops { draw_shop }
import ../rules/example { example_shop }
import ../rules/shop { Shop }
import ../testing/acting {
  add_cart, download_shop, from_shop_menu, import_file, open_cart, open_file, replace_shop,
  set_limit,
}
import ../testing/reading { totals }

with test_tabs

test "starting afresh asks first, and can be undone" {
  tab = open_tab("/")
  from_shop_menu(tab, "Start an empty shop")
  tab.click("Cancel")
  expect tab.count(css(".offer")) == 5

  replace_shop(tab, "Start an empty shop")
  expect tab.is_visible("Add what you sell, with its price and its cost.")
  tab.click("Combinations")
  expect tab.is_visible("It takes two offers to combine.")
  tab.click("Stress test")
  expect tab.is_visible("Add something to sell first, under Products.")
  tab.click("Undo")
  expect tab.count(css(".offer")) == 5
}

// The number is read from the question, so this holds it to whatever it promises.
test "Undo goes back just as far as the question before replacing a shop says" {
  set_time_limit(5m)
  tab = open_tab("/")
  import_file(tab, "products", "name,category,price,cost\nRake,Garden,20,9")
  from_shop_menu(tab, "Go back to the example")
  expect tab.has_text(css("dialog"), "download your shop first")
  steps = promised_steps(tab)
  tab.click("Replace")

  // Keys are far quicker to simulate than clicks.
  tab.focus("Member")
  for _ in 1..steps { tab.press("enter") }
  for _ in 1..steps { tab.press("control+z") }
  expect not tab.is_visible("Add one Rake")
  tab.click("Undo")
  expect tab.is_visible("Add one Rake") and tab.is_disabled("Undo")
}

fn promised_steps(tab: BrowserTab) -> Int {
  words = tab.texts(css("dialog"))[0].replace(",", "").words().list()
  words.filter_map(word => word.to_int()).first() else panic("the question should give a number")
}

test "a downloaded shop opens as it was" {
  tab = open_tab("/")
  tab.click("Big basket is on")
  downloaded = download_shop(tab)
  replace_shop(tab, "Go back to the example")
  expect totals(tab)[2] == "$47.50"

  open_file(tab, downloaded)
  tab.click("Replace")
  expect totals(tab)[2] == "$57.50"
}

test "a limit outlasts a reload and a download, until its field is cleared" {
  tab = open_tab("/")
  set_limit(tab, "Welcome coupon", "5.50")
  add_cart(tab, ["Skillet", "Bowl"])
  tab.click("WELCOME15")
  tab.reload()
  expect tab.texts(css(".offer .limit")) == ["Up to $5.50 off"]

  downloaded = download_shop(tab)
  replace_shop(tab, "Go back to the example")
  expect tab.count(css(".offer .limit")) == 0
  open_file(tab, downloaded)
  tab.click("Replace")
  open_cart(tab, "New cart")
  expect tab.texts(css(".offer .limit")) == ["Up to $5.50 off"] and totals(tab)[2] == "$38.50"

  tab.click("Edit Welcome coupon")
  expect tab.value("Limit ($)") == "5.50"
  tab.type("Limit ($)", "")
  tab.click("Save offer")
  expect tab.count(css(".offer .limit")) == 0 and totals(tab)[2] == "$37.40"
}

// The example shop, as the page downloaded it before offers had limits.
const before_limits: Str = embed "shop_before_limits.json"

test "a file or a save from before limits opens with none" {
  tab = open_tab("/")
  set_limit(tab, "Welcome coupon", "1")
  if each(true, false) {
    open_file(tab, before_limits)
    tab.click("Replace")
  } else {
    tab.store(:unsent, "shop", before_limits)
    tab.reload()
  }

  expect tab.count(css(".offer .limit")) == 0 and tab.count(css(".alert")) == 0
  expect tab.texts(css(".cart-summary small")) == ["$47.50 1 below cost", "$38.00", "$45.25"]
}

test "some other file is refused, and changes nothing" {
  tab = open_tab("/")
  misspelled = example_shop().to_file().replace("conditions", "condtions")
  open_file(tab, each("", "\{}", "name,price", misspelled))
  expect tab.is_visible("That file isn't a shop that this page can read.")
  expect totals(tab)[2] == "$47.50"
}

test "a generated shop is opened, outlasts a reload, and is downloaded unchanged" {
  var rng = random.new(each(0..8))
  text = draw_shop(edit rng).to_file()
  tab = open_tab("/")
  open_file(tab, text)
  tab.click("Replace")
  tab.reload()
  expect download_shop(tab) == text
}

test "a shop with a high counter outlasts a reload after something is added to it" {
  tab = open_tab("/")
  open_file(tab, Shop { ..example_shop(), next_id: 4_294_967_295 }.to_file())
  tab.click("Replace")
  tab.click("Add cart")
  tab.reload()
  expect tab.texts(css(".alert")).is_empty() and tab.count(css(".cart-summary")) == 4
}

test "a file's coupon in small letters still works after its offer has been saved" {
  tab = open_tab("/")
  open_file(tab, example_shop().to_file().replace("WELCOME15", "welcome15"))
  for target in ["Replace", "Edit Welcome coupon", "Save offer"] { tab.click(target) }
  expect totals(tab)[2] == "$47.50"
}
