// Which screen is beside the offers.

pub table Screen | label: Str {
  carts          | "Carts"
  combinations   | "Combinations"
  stress_test    | "Stress test"
  products       | "Products"
}

pub var screen = Screen.carts

pub fn go_to(next: Screen) { @screen = next }
