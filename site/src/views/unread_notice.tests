import test_tabs { BrowserTab, TabStorageArea, css, open_tab }
import ./reading { totals }

with test_tabs

fn open_with(area: TabStorageArea, text: Str) -> BrowserTab {
  tab = open_tab("/")
  tab.store(area, "shop", text)
  tab.reload()
  tab
}

test "a damaged save outlasts an edit and a reload, until it's discarded" {
  tab = open_with(each(TabStorageArea.unsent, :local), "[1, 2")
  tab.click("Remove one Bowl")
  tab.reload()
  expect tab.value("Quantity of Bowl") == "0" and tab.count(css(".alert")) == 1
  tab.click("Download the text")
  expect tab.downloads()[0].text() == "[1, 2"

  for target in ["Discard the text", "Discard"] { tab.click(target) }
  tab.reload()
  expect tab.count(css(".alert")) == 0 and totals(tab)[0] == "$69.50"
}
