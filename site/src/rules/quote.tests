fn panels(money: Funds) -> Measure {
  effect = Effect.clean_supply(Supply { supplies: 500 })
  quote = Quote { name: "Panels", price: 649.99, max_units: 4, effect }
  Measure { offer: Offer { id: 1, job: 1, quote }, money }
}

test "money buys whole units, and the rest is left over" {
  measure = panels(2000)
  expect measure.units() == 3
  expect measure.spent() == 1949.97
  expect measure.leftover() == 50.03
}

test "a cent short of the price buys nothing" {
  expect panels(649.98).units() == 0 and panels(649.98).leftover() == 649.98
  expect panels(649.99).units() == 1 and panels(649.99).leftover() == 0
}
