import test_tabs { BrowserTab, css, open_tab }
import ../testing/acting { edit_product, import_file, open_cart }
import ../testing/reading { totals }

with test_tabs

fn cart_names(tab: BrowserTab) -> List<Text> { tab.texts(css(".cart-summary strong")) }

fn from_cart_menu(tab: BrowserTab, item: Str) {
  tab.click("Cart actions")
  tab.click(item)
}

test "a new cart is filled by its buttons and by typing" {
  tab = open_tab("/")
  tab.click("Add cart")
  expect totals(tab) == ["$0.00", "$0.00", "$0.00"] and tab.is_disabled("Remove one Green tea")
  for _ in 0..4 { tab.click("Add one Green tea") }
  tab.click("Remove one Green tea")
  expect totals(tab) == ["$27.00", "−$9.00", "$18.00"]

  tab.type("Quantity of Green tea", "99")
  tab.press("enter")
  expect totals(tab) == ["$891.00", "−$307.00", "$584.00"] and tab.is_disabled("Add one Green tea")
}

test "a quantity that makes no sense is turned down" {
  tab = open_tab("/")
  tab.type("Quantity of Honey", each("100", "-1", "1.5", "two"))
  tab.press("enter")
  expect totals(tab)[0] == "$81.50"
}

test "handing back the coupon lets the members' offer in" {
  tab = open_tab("/")
  open_cart(tab, "Club member")
  tab.click("WELCOME15")

  // The $10.00 comes first, and leaves $47.38 of kitchenware to take a quarter off.
  expect totals(tab) == ["$65.00", "−$21.85", "$43.15"]
  tab.click("Member")
  expect totals(tab) == ["$65.00", "−$10.00", "$55.00"]
}

test "a duplicate changes without its original" {
  tab = open_tab("/")
  from_cart_menu(tab, "Duplicate cart")
  expect tab.value("Cart name") == "Coupon stacker 2" and totals(tab)[2] == "$47.50"
  from_cart_menu(tab, "Empty cart")
  expect tab.is_visible("Nothing to ring up.")
  open_cart(tab, "Coupon stacker")
  expect totals(tab)[2] == "$47.50"
}

test "a name that's half typed stays with its own cart, and a blank one is turned down" {
  tab = open_tab("/")
  tab.type("Cart name", " Greedy ")
  open_cart(tab, "Club member")
  tab.type("Cart name", "  ")
  tab.press("enter")
  expect cart_names(tab) == ["Greedy", "Just over $50", "Club member"]
  expect tab.value("Cart name") == "Club member"
}

test "deleting every cart leaves a way to start again" {
  tab = open_tab("/")
  for _ in 0..3 { from_cart_menu(tab, "Delete cart") }
  expect tab.is_visible("Add a cart to try your offers on.")
  tab.click("Add cart")
  expect cart_names(tab) == ["New cart"]
}

test "a long name can be read on the shelf without a pointer" {
  name = "Organic strawberry preserve, large"
  tab = open_tab("/")
  edit_product(tab, "Jam", "Name", name)
  tab.click("Carts")
  expect not tab.overflows_horizontally(css(".tile strong", text: name))
}

fn shelf(tab: BrowserTab) -> List<Text> { tab.texts(css(".tile strong")) }

// The example has 12 products, and these are Item 13 and so on.
fn stock_up_to(tab: BrowserTab, products: Int) {
  items = List.filled_by(products - 12, at => "Item {at + 13},Sundries,5,2\n")
  import_file(tab, "products", "name,category,price,cost\n" + items.join(""))
  tab.click("Carts")
}

test "the search comes with the 25th product, and hides nothing once it has gone" {
  tab = open_tab("/")
  stock_up_to(tab, 24)
  expect not tab.is_visible("Search products")
  stock_up_to(tab, 25)
  tab.click("Only what's in the cart")
  tab.type("Search products", "kona")
  expect tab.is_visible("Search products") and shelf(tab) == ["Kona roast"]
  tab.click("Undo")
  expect not tab.is_visible("Search products") and shelf(tab).size == 24
}

test "the shelf can be narrowed by name, by category and to the cart, and the receipt stays" {
  tab = open_tab("/")
  stock_up_to(tab, 25)
  tab.type("Search products", " KITCH ")
  expect shelf(tab) == ["Skillet", "Bowl", "Scoop"]
  tab.click("Only what's in the cart")
  expect shelf(tab) == ["Bowl"] and not tab.is_visible("No product matches.")
  tab.type("Search products", "item")
  expect shelf(tab).is_empty() and tab.is_visible("No product matches.")
  expect totals(tab) == ["$81.50", "−$34.00", "$47.50"]

  tab.type("Search products", "")
  tab.click("Remove one Bowl")
  expect shelf(tab) == ["House blend", "Kona roast", "Green tea", "Croissant", "Honey"]
}
