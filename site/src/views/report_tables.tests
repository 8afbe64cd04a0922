import test_tabs { css, open_tab }
import ../rules/order_import { copies_of_a2 }
import ../testing/acting { import_file, set_limit }
import ../testing/order_figures { figure, with_four_orders }
import ../testing/reading { rows, totals }

with test_tabs

test "an offer that's off shows zeros, and a new one finds the coupon that an order kept" {
  tab = with_four_orders()
  tab.click("Three for two is on")
  expect figure(tab, "Takings") == "$125.35"
  expect rows(tab, :effects)[0] == "Three for two | 0 | $0.00 | $0.00"
  expect rows(tab, :effects)[3] == "Big basket | 2 | $20.00 | +$17.50"

  for target in ["Three for two is on", "Add offer"] { tab.click(target) }
  tab.type("Name", "Spring sale")
  tab.click("Coupon code")
  tab.type("Code", "Spring")
  tab.click("Save offer")
  expect figure(tab, "Takings") == "$110.65"
  expect rows(tab, :effects)[5] == "Spring sale | 1 | $0.55 | +$0.55"
  expect rows(tab, :counted).has("A4 | $4.95 | $3.35")
}

test "switching an offer off can lose money, and one Undo brings back the earlier orders" {
  tab = with_four_orders()
  import_file(tab, "orders", "order,product,quantity,coupon,member\nB1,Skillet,2,WELCOME15,yes")
  expect tab.is_visible("Imported 1 order, in place of the 4 that you had.")
  expect figure(tab, "Orders counted") == "1" and figure(tab, "Takings") == "$44.40"
  expect rows(tab, :effects)[2] == "Welcome coupon | 1 | $9.60 | −$3.90"
  tab.click("Undo")
  expect figure(tab, "Orders counted") == "4" and figure(tab, "Takings") == "$111.20"
}

test "each past order has an offer's limit afresh, and one Undo takes the limit away" {
  tab = open_tab("/")
  import_file(
    tab,
    "orders",
    "order,product,quantity,member\nB1,Skillet,2,yes\nB2,Skillet,2,yes\nB3,Bowl,1,yes",
  )
  expect figure(tab, "Takings") == "$90.00" and figure(tab, "Have an item below cost") == "2 orders"

  set_limit(tab, "Kitchen club", "10.00")
  expect figure(tab, "Takings") == "$97.00" and figure(tab, "Profit") == "$7.50"
  expect figure(tab, "Have an item below cost") == "0 orders"
  expect rows(tab, :effects)[3..]
    == ["Big basket | 2 | $20.00 | +$20.00", "Kitchen club | 3 | $23.00 | +$23.00"]

  tab.click("Undo")
  expect figure(tab, "Takings") == "$90.00" and tab.count(css(".offer .limit")) == 0
}

test "an order opens as a copy, and editing that leaves it alone" {
  tab = with_four_orders()
  tab.click("Open A3")
  expect tab.value("Cart name") == "A3" and tab.value("Quantity of Skillet") == "2"
  expect tab.attribute("Member", "aria-pressed") == "true" and totals(tab)[2] == "$40.50"
  tab.click("Add one Bowl")
  expect figure(tab, "Takings") == "$111.20"

  tab.click("Open A1")
  expect tab.attribute("WELCOME15", "aria-pressed") == "true" and totals(tab)[2] == "$27.20"
}

test "5,000 orders of 212 products are counted, and the last can be opened" {
  set_time_limit(5m)
  tab = open_tab("/")
  items = List.filled_by(200, at => "Item {at + 1},Sundries,5,2\n")
  import_file(tab, "products", "name,category,price,cost\n" + items.join(""))
  expect tab.is_visible("Added 200 products and updated 0.")
  import_file(tab, "orders", copies_of_a2(5000))
  expect figure(tab, "Takings") == "$190,000.00" and figure(tab, "Profit") == "$72,500.00"
  expect rows(tab, :effects)[0] == "Three for two | 5,000 | $70,000.00 | +$11,250.00"
  expect tab.texts(css(".counted .link")) == List.filled_by(25, at => "{at + 1}")

  tab.click("Page 200")
  expect tab.texts(css(".counted .link")) == List.filled_by(25, at => "{at + 4976}")
  tab.click("Open 5000")
  expect tab.value("Cart name") == "5000" and totals(tab)[2] == "$38.00"
  tab.type("Search products", "kona")
  expect tab.texts(css(".tile strong")) == ["Kona roast"] and totals(tab)[2] == "$38.00"
}

test "ids that differ only in capitals are one order, and a column named coupon code is ignored" {
  tab = open_tab("/")
  import_file(
    tab,
    "orders",
    "order,product,quantity,coupon code\naB3x,Skillet,1,WELCOME15\nAb3X,Skillet,1,WELCOME15",
  )
  expect figure(tab, "Subtotal") == "$64.00" and figure(tab, "Takings") == "$54.00"
  expect figure(tab, "Profit") == "$12.00" and rows(tab, :counted) == ["aB3x | $54.00 | $12.00"]
  tab.click("Open aB3x")
  expect tab.texts(css(".shopper [aria-pressed=true]")).is_empty()
}

test "a cell with two codes is one coupon that no offer asks for" {
  tab = open_tab("/")
  import_file(tab, "orders", "order,product,quantity,coupon\nA,Skillet,1,\"welcome15, spring\"")
  expect figure(tab, "Takings") == "$32.00"
  tab.click("Open A")
  expect tab.texts(css(".shopper [aria-pressed=true]")) == ["WELCOME15, SPRING (no offer)"]
  expect totals(tab)[2] == "$32.00"
}
