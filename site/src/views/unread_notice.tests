import json
import random
import test_tabs { BrowserTab, TabStorageArea, css, open_tab, wait }
import ../rules/example { example_shop }
import ../rules/shop { Shop }
import ../testing/acting { replace_shop }
import ../testing/reading { totals }

with test_tabs

fn open_with(area: TabStorageArea, text: Str) -> BrowserTab {
  tab = open_tab("/")
  tab.store(area, "shop", text)
  tab.reload()
  tab
}

test "a damaged save is reported" {
  tab = open_with(each(TabStorageArea.unsent, :local), "[1, 2")
  expect tab.has_text(css(".alert"), "couldn't be read") and totals(tab)[2] == "$47.50"
}

test "a damaged save outlasts an edit and a reload, until it's discarded" {
  tab = open_with(each(TabStorageArea.unsent, :local), "[1, 2")
  tab.click("Remove one Bowl")
  tab.reload()
  expect tab.value("Quantity of Bowl") == "0" and tab.count(css(".alert")) == 1
  tab.click("Download the text")
  expect tab.downloads()[0].text() == "[1, 2"

  for target in ["Discard the text", "Discard"] { tab.click(target) }
  tab.reload()
  expect tab.count(css(".alert")) == 0 and totals(tab)[0] == "$69.50"
}

test "a text that an earlier version set aside is offered too" {
  tab = open_tab("/")
  tab.click("Remove one Bowl")
  tab.store(each(TabStorageArea.unsent, :local), "shop.unread", "[1, 2")
  tab.reload()
  expect download_all(tab) == ["[1, 2"] and not tab.has_text(css(".alert"), "the example")
}

test "a save keeps damage that the tab hadn't heard of" {
  tab = open_with(:unsent, "[1, 2")
  tab.store(:unsent, "shop", "[3", is_heard: false)
  tab.click("Remove one Bowl")
  expect download_all(tab) == ["[1, 2", "[3"]
}

test "with no room for a copy, the text stays, and discarding it keeps the unsaved work" {
  tab = open_tab("/")
  tab.store(:unsent, "shop", "[1, 2", is_heard: false)
  tab.set_storage_full(true)
  tab.reload()
  tab.click("Remove one Bowl")
  expect download_all(tab) == ["[1, 2"] and tab.stored(:unsent, "shop") == "[1, 2"
  for target in ["Discard the text", "Discard"] { tab.click(target) }
  wait(1s)
  expect download_all(tab).is_empty() and totals(tab)[0] == "$69.50"
}

test "discarding before any edit leaves the shop on the screen as it is" {
  tab = open_with(:local, json.encode(Shop.empty()))
  tab.store(:unsent, "shop", "[1, 2")
  tab.reload()
  for target in ["Discard the text", "Discard"] { tab.click(target) }
  tab.reload()
  expect tab.count(css(".alert")) == 0 and totals(tab)[2] == "$47.50"
  expect tab.stored_keys(:unsent) == ["shop"]
}

fn damaged_saves() -> List<Text> {
  whole = json.encode(example_shop())
  ["", " [1,\r\n\"thé 🍵\" ", whole.first_bytes(500), whole.replace(`"id":2,`, `"id":1,`), "null"]
}

fn click_in_notice(tab: BrowserTab, at: Int, label: Str) {
  tab.click(css(".unread:nth-child({at + 1}) button", text: label))
}

fn download_all(tab: BrowserTab) -> List<Text> {
  before = tab.downloads().size
  for at in 0..tab.count(css(".unread")) { click_in_notice(tab, at, "Download the text") }
  tab.downloads()[before..].map(file => file.text())
}

test "whatever happens, both tabs offer just the damaged saves that weren't discarded" {
  set_time_limit(3m)
  var rng = random.new(each(0..4)), coming = damaged_saves(), kept = List<Text>()
  rng.shuffle(edit coming)
  tabs = [open_tab("/"), open_tab("/")]
  for turn in 0..16 {
    tab = tabs[rng.below(2)]
    match if turn == 0 { 0 } else { rng.below(8) } {
      0 | 1 => {
        text = coming.pop() else continue
        tab.store(if rng.chance(0.3) { :local } else { :unsent }, "shop", text)
        kept.push(text)
      }
      2 => tab.reload()
      3 => for target in ["Carts", "Add cart"] { tab.click(target) }
      4 => replace_shop(tab, "Start an empty shop")
      5 => replace_shop(tab, "Go back to the example")
      6 => if not tab.is_disabled("Undo") { tab.click("Undo") }
      else => {
        if kept.is_empty() { continue }
        at = rng.below(kept.size)
        text = download_all(tab)[at]
        click_in_notice(tab, at, "Discard the text")
        agrees = rng.chance(0.7)
        tab.click(if agrees { "Discard" } else { "Cancel" })
        if agrees { kept.retain(it => it != text) }
      }
    }

    wait(1s)
    for either in tabs { expect download_all(either).sorted() == kept.sorted() }
  }
}
