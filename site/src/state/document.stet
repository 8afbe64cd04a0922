// The shop that's open.
import ../rules/example { example_shop }

pub var shop = example_shop()
