import ./quote { Offer, Quote }
import ./samples { buying, heat_pump, insulation, solar }

fn sample() -> Plan { buying([(insulation, 2), (heat_pump, 3), (solar, 1)]) }

fn units_in(bought: Plan) -> List<Int> { bought.measures.map(measure => measure.units()) }

test "a saved plan replaces whatever is being bought now" {
  saved = SavedPlan {
    id: 9,
    name: "Saved",
    orders: orders_of(buying([(insulation, 4), (heat_pump, 0), (solar, 5)])),
  }

  bought = filled(sample(), saved.orders)
  expect units_in(bought) == [4, 0, 5] and saved.is_filled_by(bought)
}

test "a saved plan is cut back to a budget that has shrunk" {
  saved = SavedPlan { id: 9, name: "Saved", orders: orders_of(sample()) }
  var current = sample()
  current.set_budget(750)
  bought = filled(current, saved.orders)
  expect units_in(bought) == [2, 1, 1] and bought.unassigned() == 50
  expect not saved.is_filled_by(bought)
}

test "a saved plan does without a quote that has been removed" {
  saved = SavedPlan { id: 9, name: "Saved", orders: orders_of(sample()) }
  var current = sample()
  current.remove(1)
  bought = filled(current, saved.orders)
  expect units_in(bought) == [2, 1] and not saved.is_filled_by(bought)
}

test "a saved plan that fits to the cent comes back whole, and a cent less costs its last unit" {
  orders = orders_of(sample())
  var current = sample()
  current.set_budget(1300)
  expect units_in(filled(current, orders)) == [2, 3, 1]
  current.set_budget(1299.99)
  expect units_in(filled(current, orders)) == [2, 3, 0]
}

test "a saved plan buys no more at a lower price, and no more than there's room for" {
  saved = SavedPlan { id: 9, name: "Saved", orders: orders_of(sample()) }
  var current = sample()
  current.change_quote(current.measures[0].offer, Quote { ..insulation, price: 1 })
  current.change_quote(current.measures[1].offer, Quote { ..heat_pump, max_units: 2 })
  bought = filled(current, saved.orders)
  expect units_in(bought) == [2, 2, 1] and not saved.is_filled_by(bought)
}

fn saving(ids: [Int]) -> SavedPlan {
  SavedPlan { id: 9, name: "Saved", orders: ids.map(id => Order { measure_id: id, units: 1 }) }
}

fn ids_in(bought: Plan) -> List<Int> { bought.measures.map(measure => measure.offer.id) }

test "a plan's measures share out the places that they hold, and the others stay put" {
  current = buying([insulation, insulation, solar, solar, solar, solar, solar].map(it => (it, 1)))

  // The quote with the id 8 has been removed.
  bought = saving([1, 0, 6, 8, 2, 4]).opened(current)
  expect ids_in(bought) == [1, 0, 6, 3, 2, 5, 4] and units_in(bought) == [1, 1, 1, 0, 1, 0, 1]
  expect ids_in(saving([]).opened(current)) == [0, 1, 2, 3, 4, 5, 6]
}

test "the stages act and are paid for in sequence, even if a file lists them backward" {
  var current = sample()
  current.set_budget(500)
  bought = saving([2, 1, 0]).opened(current)
  expect ids_in(bought) == [0, 1, 2] and units_in(bought) == [1, 1, 0]
}

// The quotes 10 and 11 are rivals for the first job, and 12 is one for the third.
fn with_rivals() -> Plan {
  var current = buying([(solar, 1), (solar, 1), (solar, 1)])
  for (id, job) in [(10, 0), (11, 0), (12, 2)] { current.add(Offer { id, job, quote: solar }) }
  current
}

test "a saved plan chooses its own quotes, in its own order, and other jobs keep their choice" {
  bought = saving([12, 11]).opened(with_rivals())
  expect ids_in(bought) == [12, 1, 11] and saving([12, 11]).is_filled_by(bought)
  expect ids_in(saving([0]).opened(bought)) == [12, 1, 0]
}

test "of several quotes that now share a job, only the first in the plan's order counts" {
  ids: List<Int> = each([0, 10, 11], [10, 0, 11], [11, 10, 0], [10, 11], [11, 10])
  bought = saving(ids).opened(with_rivals())
  expect ids_in(bought) == [ids[0], 1, 2] and units_in(bought) == [1, 0, 0]
  expect not saving(ids).is_filled_by(bought)
}
