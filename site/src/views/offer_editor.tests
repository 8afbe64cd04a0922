import test_tabs { css, open_tab, role }
import ../testing/acting { add_cart, open_cart, pick, set_limit }
import ../testing/reading { savings, totals }

with test_tabs

test "a new offer is built from a reward, conditions and the offers that it combines with" {
  tab = open_tab("/")
  tab.click("Add offer")
  tab.type("Name", "Sweet tooth")
  tab.click("Off each item")
  tab.type("Amount ($)", "1.25")
  pick(tab, "Applies to", "All of Pantry")
  pick(tab, "Applies to", "Croissant")
  tab.click("Coupon code")
  tab.type("Code", "sweet")
  tab.click("Half-price treat: Separate")
  tab.click("Save offer")
  expect tab.is_visible("$1.25 off each item from Pantry or Croissant")
    and totals(tab)[2] == "$47.50"

  // The croissant is in the treat's bundle, so only the honey gets it.
  tab.click("SWEET")
  expect totals(tab)[2] == "$46.25"
}

test "each kind of bundle is saved with the numbers that were typed" {
  (kind, first, second, sentence) = each(
    ("Multibuy", "Pay for", "Get free (the cheapest)", "7 for the price of 4 from Drinks"),
    ("Bundle price", "Items in a bundle", "Price of a bundle ($)", "Any 4 from Drinks for $3.00"),
    (
      "Add-on",
      "Items to buy",
      "Percentage off one add-on",
      "Buy 4 from Drinks, get 1 from Bakery at 3% off",
    ),
  )
  tab = open_tab("/")
  tab.click("Edit Half-price treat")
  tab.click(kind)
  tab.type(first, "4")
  tab.type(second, "3")
  tab.click("Save offer")
  expect tab.texts(css(".offer .reward"))[1] == sentence
}

test "an exception takes the dear coffee out of the multibuy, and clears its flag" {
  tab = open_tab("/")
  tab.click("Edit Three for two")
  pick(tab, "Except", "Kona roast")
  tab.click("Save offer")
  expect tab.is_visible("3 for the price of 2 from Drinks, except Kona roast")
  expect tab.count(css(".flag")) == 0 and totals(tab)[2] == "$53.10"
}

test "a threshold can be counted at shelf prices" {
  tab = open_tab("/")
  open_cart(tab, "Just over $50")
  tab.click("Edit Big basket")
  tab.type("Counted", "At shelf prices")
  tab.click("Save offer")
  expect totals(tab)[2] == "$28.00"
}

test "a half-filled form says what's missing, and keeps what was typed" {
  tab = open_tab("/")
  tab.click("Add offer")
  tab.click("Save offer")
  expect tab.is_visible("Give the offer a name.")
  tab.type("Name", "Half done")
  tab.type("Percentage", "")
  tab.click("Save offer")
  expect tab.is_visible("Fill in the percentage.")
  tab.type("Percentage", "101")
  tab.click("Save offer")
  expect tab.value("Name") == "Half done" and tab.count(css(".offer")) == 5
}

test "a name that's typed but not picked holds up the form" {
  tab = open_tab("/")
  tab.click("Edit Three for two")
  tab.type(role(:field, "Except"), "Kona roast")
  tab.click("Save offer")
  expect tab.is_visible("Save offer") and tab.value(role(:field, "Except")) == "Kona roast"
}

test "the form isn't saved while any of its pickers has text, and is once that's cleared" {
  tab = open_tab("/")
  tab.click("Edit Half-price treat")
  tab.click("Items in the cart")
  pick(tab, "From", "Jam")
  pickers = ["Buy from", "Add-on from", "Except", "From"]
  expect tab.count(css(".picker")) == pickers.size
  for picker in pickers {
    tab.type(role(:field, picker), "Honye")
    tab.press("enter")
    expect tab.is_visible("Save offer")
    tab.type(role(:field, picker), "")
  }

  tab.press_in("Name", "enter")
  expect tab.is_visible("With 1 or more from Jam")
}

test "canceling forgets the edit" {
  tab = open_tab("/")
  tab.click("Edit Welcome coupon")
  tab.type("Percentage", "90")
  if each(true, false) {
    tab.click("Cancel")
  } else {
    tab.press("escape")
    tab.click("Discard")
  }

  expect totals(tab)[2] == "$47.50"
  tab.click("Edit Welcome coupon")
  expect tab.value("Percentage") == "15"
}

test "removing a condition leaves the others, and strands the cart's coupon in plain sight" {
  tab = open_tab("/")
  tab.click("Edit Welcome coupon")
  tab.click("Items in the cart")
  tab.type("At least this many", "3")
  pick(tab, "From", "All of Bakery")
  tab.click("Remove condition 1")
  tab.click("Save offer")
  expect tab.is_visible("With 3 or more from Bakery")
    and tab.is_visible("It needs 2 more from Bakery.")
  tab.click("WELCOME15 (no offer)")
  expect tab.texts(css(".shopper button")) == ["Member"]
}

test "a deleted offer leaves the receipt" {
  tab = open_tab("/")
  tab.click("Edit Big basket")
  tab.click("Delete offer")
  expect tab.count(css(".offer")) == 4 and totals(tab)[2] == "$57.50"
}

test "a new offer can have a limit, which stays through a change of reward and shows on its card" {
  tab = open_tab("/")
  expect tab.count(css(".offer .limit")) == 0
  tab.click("Add offer")
  tab.type("Name", "Pantry week")
  tab.type("Limit ($)", "6")
  for kind in ["Off the total", "Multibuy", "Bundle price", "Add-on", "Off each item"] {
    tab.click(kind)
    expect tab.value("Limit ($)") == "6"
  }

  tab.type("Amount ($)", "2")
  pick(tab, "Applies to", "All of Pantry")
  tab.click("Save offer")
  expect tab.texts(css(".offer .limit")) == ["Up to $6.00 off"]

  add_cart(tab, ["Honey", "Honey", "Jam", "Jam"])
  expect tab.texts(css(".item-row b")) == ["2 × Honey", "$9.50", "2 × Jam", "$5.00"]
  expect savings(tab) == ["−$3.00", "−$3.00"] and totals(tab)[2] == "$29.00"
}

test "a limit that's out of range or not in whole cents is refused, and changes nothing" {
  typed = each("0", "-1", "1.005", "100000")
  advice = "Enter a limit from $0.01 to $99,999.99, in whole cents, or leave it blank."
  tab = open_tab("/")
  set_limit(tab, "Welcome coupon", typed)
  expect tab.is_visible(advice)

  // A click elsewhere doesn't turn it into a blank, which would be saved.
  for target in ["Big basket: Never", "Save offer"] { tab.click(target) }
  expect tab.is_visible(advice) and tab.value("Limit ($)") == typed
  tab.click("Cancel")
  expect tab.is_disabled("Undo") and tab.count(css(".offer .limit")) == 0
}
