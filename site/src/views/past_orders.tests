import test_tabs { css, open_tab, role, wait }
import ../rules/order_import { copies_of_a2, four_orders }
import ../testing/acting { download_shop, import_file, open_file, replace_shop }
import ../testing/order_figures { expect_the_four_orders, figure, with_four_orders }

with test_tabs

const working = "Working out the figures…"

test "the four orders have the same figures after a reload, and in a downloaded shop" {
  tab = with_four_orders()
  expect tab.is_visible("Imported 4 orders.")
  expect_the_four_orders(tab)
  tab.reload()
  expect tab.count(css(".cart-summary")) == 3
  expect_the_four_orders(tab)

  downloaded = download_shop(tab)
  replace_shop(tab, "Start an empty shop")
  tab.click("Past orders")
  expect tab.is_visible("Download a sample file") and tab.count(css(".stats")) == 0
  open_file(tab, downloaded)
  tab.click("Replace")
  expect_the_four_orders(tab)
}

// The Konas and the Skillet go below cost, but what's bought with them makes up for it.
test "the sample file can be imported, and clearing it can be undone" {
  tab = open_tab("/")
  for target in ["Past orders", "Download a sample file"] { tab.click(target) }
  expect tab.texts(css(".instructions dt")) == ["order", "product", "quantity", "coupon", "member"]
  import_file(tab, "orders", tab.downloads()[0].text())
  expect figure(tab, "Orders counted") == "3"
  expect tab.texts(css(".stats dd"))[7..] == ["2 orders", "0 orders"]

  tab.click("Clear orders")
  expect tab.is_visible("Download a sample file") and tab.count(css(".stats")) == 0
  tab.click("Undo")
  expect figure(tab, "Orders counted") == "3"
}

test "a file of orders with a mistake is refused, and isn't a step to undo" {
  set_time_limit(3m)
  header = "order,product,quantity,member\n"
  refusals: List<(Text, Text)> = [
    ("order,product\nB1,Jam", "Row 1: There's no quantity column."),
    (header, "The file has nothing under its column names."),
    (header + "B1,Jam,0,", "Row 2: The quantity “0” isn't a whole number from 1."),
    (header + "B1,Jam,-1,", "Row 2: The quantity “-1” isn't a whole number from 1."),
    (header + "B1,Jam,1.5,", "Row 2: The quantity “1.5” isn't a whole number from 1."),
    (header + "B1,Jam,1,maybe", "Row 2: The member “maybe” isn't yes, no or blank."),
    (copies_of_a2(5001), "Row 15002: A file can have 5,000 orders, and this is one more."),
  ]
  tab = with_four_orders()
  for (text, mistake) in refusals {
    import_file(tab, "orders", text)
    expect tab.texts(css(".mistakes li")) == [mistake]
    tab.click("Close")
    expect figure(tab, "Takings") == "$111.20"
  }

  tab.click("Undo")
  expect tab.is_visible("Download a sample file") and tab.is_disabled("Undo")
}

test "old figures are hidden at once, and a change in the middle of the work starts it again" {
  tab = with_four_orders()
  expect ["$111.20", "$28.00", "Open A3"].all(it => tab.is_visible(it))
    and not tab.is_visible(working)
  tab.click("Kitchen club is on")
  for click in ["Three for two is on", "Kitchen club is on"] {
    wait(6ms)
    expect tab.is_visible(working) and not tab.is_visible(css(".stats"))
    expect not tab.is_visible("$28.00") and not tab.is_visible("Open A3")
    tab.click(click)
  }

  expect figure(tab, "Takings") == "$125.35" and not tab.is_visible(working)
}

test "the figures follow a change on another screen or in another tab, and a cart isn't one" {
  (first, second) = (with_four_orders(), open_tab("/"))
  for target in ["Carts", "Add cart", "Add one Jam", "Past orders"] { first.click(target) }
  expect first.is_visible("$111.20")

  for target in ["Carts", "Kitchen club is on", "Past orders"] { first.click(target) }
  expect first.is_visible(working) and not first.is_visible("$111.20")
  expect figure(first, "Takings") == "$124.70"

  second.click("Welcome coupon is on")
  wait(1s)
  expect first.is_visible("$129.50")
}

test "orders that there's no room to save are still priced, and the saved ones aren't lost" {
  tab = with_four_orders()
  tab.set_storage_full(true)
  import_file(tab, "orders", copies_of_a2(2))
  expect tab.has_text(role(:alert), "couldn't be saved") and figure(tab, "Takings") == "$76.00"
  tab.reload()
  expect tab.browser_messages() == ["Leave site?"] and figure(tab, "Takings") == "$111.20"
}

test "a product that's renamed in a form keeps the orders that another tab imported meanwhile" {
  first = open_tab("/")
  for target in ["Products", "Edit Jam"] { first.click(target) }
  first.type("Name", "Jelly")
  second = with_four_orders()
  first.click("Save product")
  for tab in [first, second] { expect_the_four_orders(tab) }
}

test "with orders, nothing that someone clicks or types makes the page panic" {
  set_time_limit(5m)
  tab = open_tab("/")
  import_file(tab, "orders", four_orders + "A5,,Hoe,1\nA6,,Jam,100")
  tab.run_random_steps(80)
}
