import test_tabs { css, open_tab }
import ../rules/order_import { four_orders }
import ../testing/acting { add_product, edit_product, import_file, open_cart }
import ../testing/order_figures { expect_the_four_orders, figure, with_four_orders }
import ../testing/reading { rows }

with test_tabs

const more_rows = "A5,,Jam,1,,\nA5,,\"Mug, large\",1,,\nA6,,Cookie,60,,\nA6,,Cookie,40,,\n"
const a6 = "A6 | It has 100 × Cookie, and a cart holds at most 99 of each."

test "an order that's left out says why, and is counted once its product is imported" {
  tab = open_tab("/")
  import_file(tab, "orders", four_orders + more_rows)
  expect_the_four_orders(tab)
  expect tab.texts(css(".alert")) == ["2 orders are left out of these figures, and listed below."]
  expect rows(tab, :left_out) == ["A5 | You have no “Mug, large”.", a6]
  expect tab.texts(css(".missing li")) == ["Mug, large in 1 order"]

  products = [
    "\u{feff}Cost,Name,Price,Category",
    `4,"Mug, large",$10.00,kitchen`,
    "3.00, JAM ,7.5,Pantry",
    `800,Espresso machine,"$1,250.00",Kitchen`,
    "",
  ]
  import_file(tab, "products", products.join("\r\n"))
  expect tab.is_visible("Added 2 products and updated 1.")
  cells = tab.texts(css("tbody td:nth-child(-n+4)"))
  expect cells[28..32] == ["🍓 Jam", "Pantry", "$7.50", "$3.00"]
  expect cells[48..52] == ["📦 Mug, large", "Kitchen", "$10.00", "$4.00"]
  expect cells[52..] == ["📦 Espresso machine", "Kitchen", "$1,250.00", "$800.00"]

  expect figure(tab, "Orders counted") == "5"
  expect figure(tab, "Takings") == "$129.70" and figure(tab, "Profit") == "$32.00"
  expect rows(tab, :left_out) == [a6] and tab.count(css(".missing li")) == 0
  tab.click("Carts")
  open_cart(tab, "Just over $50")
  expect tab.value("Quantity of Jam") == "1"
}

test "a renamed product keeps its orders, and a deleted one leaves them out until its name is back" {
  tab = with_four_orders()
  edit_product(tab, "Jam", "Name", "Strawberry jam")
  expect figure(tab, "Takings") == "$111.20"

  for target in ["Products", "Edit Strawberry jam", "Delete product"] { tab.click(target) }
  expect figure(tab, "Orders counted") == "3" and figure(tab, "Takings") == "$73.20"
  add_product(tab, "Marmalade", "Pantry", "6.50", "2.90")
  expect figure(tab, "Takings") == "$73.20"
  expect rows(tab, :left_out) == ["A2 | You have no “Strawberry jam”."]

  add_product(tab, "Strawberry jam", "Pantry", "6.50", "2.90")
  expect figure(tab, "Takings") == "$111.20" and tab.count(css(".left_out, .alert")) == 0
}

test "with every order left out, the figures are zero, and the screen still fits a phone" {
  long = "Extraordinarily" + "long".repeat(20)
  tab = open_tab("/")
  import_file(tab, "orders", "order,product,quantity\n1,Hoe,1\n1,Jam,100\n1,{long},1\n2,HOE,1")
  expect figure(tab, "Takings") == "$0.00" and tab.is_visible("No order could be counted.")
  expect tab.texts(css(".missing li")) == ["Hoe in 2 orders", "{long} in 1 order"]
  expect rows(tab, :left_out)[0]
    == "1 | You have no “Hoe” or “{long}”. It has 100 × Jam, and a cart holds at most 99 of each."
  tab.resize(360, 740)
  expect not tab.overflows_horizontally(css("html"))
}
