// Saving and Undo in one tab. two_tabs.tests has what happens with more.
import json
import test_tabs { open_tab, role }
import ../testing/reading { totals }

with test_tabs

test "changes outlast a reload" {
  tab = open_tab("/")
  tab.click("Big basket is on")
  tab.click("Remove one Bowl")
  tab.reload()
  expect totals(tab) == ["$69.50", "−$22.20", "$47.30"]
}

// A test can't kill its browser. Of the storage areas, only :unsent outlasts that.
test "a change is saved where it outlasts a crash" {
  tab = open_tab("/")
  tab.click("Add cart")
  expect (tab.stored(:unsent, "shop") else "").contains("New cart")
}

test "a shop that an earlier version saved is carried on" {
  var carried = example_shop()
  carried.offers[3].is_on = false
  tab = open_tab("/")
  tab.store(:local, "shop", json.encode(carried))
  tab.reload()
  expect totals(tab)[2] == "$57.50"
  tab.click("Remove one Bowl")
  tab.reload()
  expect totals(tab)[2] == "$47.30"
}

test "with no room to save, the page says so and goes on working" {
  tab = open_tab("/")
  tab.set_storage_full(true)
  tab.click("Big basket is on")
  tab.click("Remove one Bowl")
  expect tab.has_text(role(:alert), "couldn't be saved") and totals(tab)[2] == "$47.30"
}

test "the browser asks before it leaves a change that couldn't be saved" {
  tab = open_tab("/")
  tab.set_storage_full(true)
  tab.click("Big basket is on")
  tab.reload()
  expect tab.browser_messages() == ["Leave site?"]

  // The first save that works has the earlier change too.
  tab.click("Big basket is on")
  tab.set_storage_full(false)
  tab.click("Remove one Bowl")
  tab.reload()
  expect totals(tab)[2] == "$47.30" and tab.browser_messages().size == 1
}

test "Undo and Redo go one change at a time, by button or by key" {
  tab = open_tab("/")
  tab.click("Big basket is on")
  tab.click("Remove one Bowl")
  tab.click("Undo")
  expect totals(tab)[2] == "$57.50"
  tab.press("control+z")
  expect totals(tab)[2] == "$47.50" and tab.is_disabled("Undo")
  tab.press("control+shift+z")
  tab.click("Redo")
  expect totals(tab)[2] == "$47.30" and tab.is_disabled("Redo")
}

test "saving an offer as it was isn't a step to undo" {
  tab = open_tab("/")
  tab.click("Edit Welcome coupon")
  tab.click("Save offer")
  expect tab.is_disabled("Undo")
}
