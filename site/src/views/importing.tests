import test_tabs { BrowserTab, css, open_tab }
import ../testing/acting { import_file }

with test_tabs

const header = "name,category,price,cost\n"

fn mistakes(tab: BrowserTab) -> List<Text> { tab.texts(css(".mistakes li")) }
fn product_names(tab: BrowserTab) -> List<Text> { tab.texts(css("tbody td:first-child")) }

test "a good file of products says what it did, and is one step to undo" {
  tab = open_tab("/")
  import_file(tab, "products", header + "Rake,Garden,20,9\njam,Pantry,7,3\nHoney,Pantry,11,6")
  expect tab.is_visible("Added 1 product and updated 1. Another 1 needed no change.")
  expect product_names(tab)[12..] == ["📦 Rake"] and tab.is_visible("$4.00")
  tab.click("Undo")
  expect product_names(tab).size == 12 and tab.is_disabled("Undo")
}

test "a file of products with mistakes names their rows, and changes nothing" {
  tab = open_tab("/")
  import_file(
    tab,
    "products",
    header + "Rake,Garden,20,9\n\nSpade,Garden,12.345,5\nrake,Garden,21,9",
  )
  expect tab.is_visible("till.csv wasn't imported")
  expect mistakes(tab) == [
    "Row 4: The price “12.345” isn't an amount from 0 to 99,999.99, in whole cents.",
    "Row 5: The name “rake” is repeated from row 2.",
  ]
  tab.click("Close")
  expect mistakes(tab).is_empty() and product_names(tab).size == 12 and tab.is_disabled("Undo")

  import_file(tab, "products", header + "Rake,Garden,20,9")
  expect product_names(tab)[12..] == ["📦 Rake"]
}

test "an unquoted comma is refused, even if the cell that it pushes out is blank" {
  (things, text) = each(
    ("products", "name,category,price,cost,notes\nSkillet,Kitchen,$1,250.00,800.00,"),
    ("orders", "order,product,quantity,coupon,member\nA,Cookie,1,200,,"),
  )
  tab = open_tab("/")
  import_file(tab, things, text)
  expect mistakes(tab) == ["Row 2: It has more cells than there are columns. Is a comma unquoted?"]
  tab.click("Close")
  expect tab.is_disabled("Undo") and tab.stored(:unsent, "shop") is none
}

test "a quoted comma, a long blank row and a row that stops short are imported" {
  rows = [`Skillet,Kitchen,"$1,250.00",800.00,`, ",,,,,,,", "Jam,Pantry,7.00,2.90"]
  tab = open_tab("/")
  import_file(tab, "products", "name,category,price,cost,notes\n" + rows.join("\n"))
  expect tab.is_visible("Added 0 products and updated 2.")
  (prices, costs) =
    (tab.texts(css("tbody td:nth-child(3)")), tab.texts(css("tbody td:nth-child(4)")))
  expect (prices[9], costs[9], prices[7]) == ("$1,250.00", "$800.00", "$7.00")
}

test "the mistakes after the first 20 are counted" {
  tab = open_tab("/")
  import_file(tab, "products", header + ",Garden,1,1\n".repeat(23))
  expect mistakes(tab).size == 20 and tab.is_visible("And 3 more mistakes.")
}

test "a file that isn't UTF-8 is refused, with advice" {
  tab = open_tab("/")
  import_file(tab, "products", concat([header, "Th", [u8(0xe9)], ",Drinks,1,1"]))
  expect mistakes(tab) == ["The file can't be read as text. Save it as “CSV UTF-8”."]
}
