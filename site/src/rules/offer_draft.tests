import ./example { example_shop }

test "an offer comes back from its draft as it was" (
  reward: Reward,
  limit: Limit?,
  least: Price,
  basis: Basis,
  count: Count,
  is_on: Bool,
) {
  var shop = example_shop()
  shop.offers[2] = Offer {
    ..shop.offers[2],
    reward,
    limit,
    is_on,
    exceptions: [:category("Bakery")],
    conditions: [:spend(least, basis), :member, :contains(count, [:everything]), :coupon("HI")],
  }

  before = copy shop
  draft = OfferDraft.of(shop.offers[2], shop)
  if reward is :add_on(_, [], _) {
    expect draft.save(edit shop) fails Incomplete { advice: "Choose what the add-on can be." }
    return
  }

  draft.save(edit shop)
  expect shop.offers == before.offers
  for pairing in Pairing.all {
    expect shop.partners(OfferId(23), pairing) == before.partners(OfferId(23), pairing)
  }
}

test "a new offer goes last, with a color of its own and a tidy code" {
  var shop = example_shop()
  var draft = OfferDraft { ..OfferDraft.blank(shop), name: " Spring " }
  draft.add_condition(:coupon)
  expect draft.save(edit shop) fails Incomplete { advice: "Fill in the coupon's code." }

  draft.conditions[0].code = " été5 "
  draft.save(edit shop)
  expect shop.offers[5] == Offer {
    id: OfferId(100),
    name: "Spring",
    reward: :percent_off(10),
    conditions: [:coupon("ÉTÉ5")],
    color: :green,
  }
}

test "only the fields of the chosen reward have to be filled in" {
  expect RewardDraft { kind: :multibuy, percent: none }.finish(Shop.empty()) == :multibuy(2, 1)
  expect RewardDraft { kind: :multibuy, free: none }.finish(Shop.empty()) fails Incomplete {
    advice: "Fill in how many are free.",
  }
}

test read_limit {
  ""           => none
  "  "         => none
  "0.01"       => 0.01
  " 5.5 "      => 5.50
  "$99,999.99" => 99_999.99
}

test "a limit that isn't an amount in range is refused, and never taken for a blank" {
  typed = each("0", "0.00", "0.004", "-1", "1.005", "100000", "5,50", "$", "ten", "9".repeat(30))
  expect read_limit(typed) fails Incomplete { .. }
}
