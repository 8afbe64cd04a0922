import test_tabs { css, open_tab, role }
import ../testing/acting { add_product, edit_product }
import ../testing/reading { totals }

with test_tabs

test "a product's row has its margin and the offers that cover it" {
  tab = open_tab("/")
  tab.click(role(:tab, "Products"))
  expect tab.texts(css("tbody td"))[7..12]
    == ["🌋 Kona roast", "Drinks", "$18.00", "$10.50", "$7.50"]
  expect tab.count(css("[aria-label='Welcome coupon, Big basket and Kitchen club']")) == 3
}

test "a new product joins its category's offers, however the category is typed" {
  tab = open_tab("/")
  tab.click(role(:tab, "Products"))
  tab.click("Add product")
  tab.type("Name", "honey")
  tab.type(role(:field, "Category"), " drinks")
  tab.type("Shelf price ($)", "4")
  tab.click("Save product")
  expect tab.is_visible("Another product has that name.")
  tab.type("Name", "Cola")
  tab.click("Save product")
  expect tab.is_visible("Fill in what it costs you.")
  tab.type("Your cost ($)", "3")
  tab.click("Save product")

  tab.click(role(:tab, "Carts"))
  tab.click("Add cart")
  for _ in 0..3 { tab.click("Add one Cola") }
  expect totals(tab) == ["$12.00", "−$4.00", "$8.00"]
  expect tab.texts(css(".flag span")) == ["3 below cost", "$1.00 lost"]
  expect tab.texts(css(".margin dd")) == ["$9.00", "−$1.00"]
}

test "a changed cost moves the flag, and a deleted product leaves the carts" {
  tab = open_tab("/")
  edit_product(tab, "Kona roast", "Your cost ($)", "5")
  tab.click("Edit Skillet")
  tab.click("Delete product")
  tab.click(role(:tab, "Carts"))
  expect tab.texts(css(".cart-summary small")) == ["$47.50", "$38.00", "$28.05"]
}

test "an offer that's switched off covers nothing" {
  tab = open_tab("/")
  tab.click(role(:tab, "Products"))
  tab.click("Welcome coupon is on")
  expect tab.count(css("td [aria-label='Big basket and Kitchen club']")) == 3
}

test "an offer warns when the last of its products is deleted" {
  tab = open_tab("/")
  tab.click(role(:tab, "Products"))
  for name in ["Skillet", "Bowl", "Scoop"] {
    expect tab.count(css(".offer .warning")) == 0
    tab.click("Edit {name}")
    tab.click("Delete product")
  }

  expect tab.texts(css(".offer.color-pink .warning")) == ["It covers none of your products."]
}

test "a category that's restocked gets its offers back, however it's typed" {
  tab = open_tab("/")
  tab.click(role(:tab, "Products"))
  for name in ["Skillet", "Bowl", "Scoop"] {
    tab.click("Edit {name}")
    tab.click("Delete product")
  }

  add_product(tab, "Pan", "kitchen", "20", "20")
  expect tab.count(css("td [aria-label='Welcome coupon, Big basket and Kitchen club']")) == 1
}
