import test_tabs { open_tab, role }
import ../testing/reading { totals }

with test_tabs

test "a pairing is changed for both offers at once, and reaches the receipt" {
  tab = open_tab("/")
  tab.click(role(:tab, "Combinations"))
  expect tab.value("Three for two with Welcome coupon") == "stack"
  expect tab.value("Kitchen club with Welcome coupon") == "exclusive"

  tab.type("Welcome coupon with Three for two", "Separate")
  expect tab.value("Three for two with Welcome coupon") == "separate"

  // The coupon now has only the honey and the bowl: $3.45 in place of $8.25.
  tab.click(role(:tab, "Carts"))
  expect totals(tab)[2] == "$52.30"
}
