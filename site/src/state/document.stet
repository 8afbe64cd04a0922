// The shop that's open.
import ../rules/example { example_shop }
import ../rules/shop { Shop }

pub var shop = example_shop()

pub fn change<E>(make_change: fn(edit Shop) fails E) fails E { make_change(edit @shop) }
