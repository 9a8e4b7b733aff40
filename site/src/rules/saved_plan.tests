import ./quote { Quote }
import ./samples { buying, heat_pump, insulation, solar }

fn sample() -> Plan { buying([(insulation, 2), (heat_pump, 3), (solar, 1)]) }

fn units_in(bought: Plan) -> List<Int> { bought.measures.map(measure => measure.units()) }

test "a saved plan replaces whatever is being bought now" {
  saved = SavedPlan {
    id: 9,
    name: "Saved",
    orders: orders_of(buying([(insulation, 4), (heat_pump, 0), (solar, 5)])),
  }

  bought = filled(sample(), saved.orders)
  expect units_in(bought) == [4, 0, 5] and saved.is_filled_by(bought)
}

test "a saved plan is cut back to a budget that has shrunk" {
  saved = SavedPlan { id: 9, name: "Saved", orders: orders_of(sample()) }
  var current = sample()
  current.set_budget(750)
  bought = filled(current, saved.orders)
  expect units_in(bought) == [2, 1, 1] and bought.unassigned() == 50
  expect not saved.is_filled_by(bought)
}

test "a saved plan does without a quote that has been removed" {
  saved = SavedPlan { id: 9, name: "Saved", orders: orders_of(sample()) }
  var current = sample()
  current.remove(1)
  bought = filled(current, saved.orders)
  expect units_in(bought) == [2, 1] and not saved.is_filled_by(bought)
}

test "a saved plan that fits to the cent comes back whole, and a cent less costs its last unit" {
  orders = orders_of(sample())
  var current = sample()
  current.set_budget(1300)
  expect units_in(filled(current, orders)) == [2, 3, 1]
  current.set_budget(1299.99)
  expect units_in(filled(current, orders)) == [2, 3, 0]
}

test "a saved plan buys no more at a lower price, and no more than there's room for" {
  saved = SavedPlan { id: 9, name: "Saved", orders: orders_of(sample()) }
  var current = sample()
  current.put_quote(0, Quote { ..insulation, price: 1 })
  current.put_quote(1, Quote { ..heat_pump, max_units: 2 })
  bought = filled(current, saved.orders)
  expect units_in(bought) == [2, 2, 1] and not saved.is_filled_by(bought)
}
