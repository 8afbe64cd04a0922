// Which screen is beside the offers.

pub table Screen | label: Str {
  carts          | "Carts"
  combinations   | "Combinations"
  stress_test    | "Stress test"
  past_orders    | "Past orders"
  products       | "Products"
}

pub var screen = Screen.carts

pub fn go_to(next: Screen) { @screen = next }
