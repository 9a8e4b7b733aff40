// A plan that's kept for comparing. It holds only what the plan buys, so that every plan is judged
// by the same, current, figures.
import json { Json }
import ./amounts { Name, UnitLimit }
import ./plan { Plan }

pub data Order is Json { measure_id: Int, units: UnitLimit }
pub data SavedPlan is Json { key id: Int, name: Name, orders: List<Order> }

pub fn orders_of(current: Plan) -> List<Order> {
  current.measures.filter_map(measure => Order {
    measure_id: measure.id,
    units: try UnitLimit.of(measure.units()),
  })
}

// Returns a plan with the current budget and quotes, which fills the orders as far as those allow.
// The measures that act first are paid for first.
pub fn filled(current: Plan, orders: [Order]) -> Plan {
  var bought = copy current
  for at in 0..current.measures.size { bought.slide(at, 0) }
  for at, measure in current.measures {
    order = orders.first_where(it => it.measure_id == measure.id) else continue
    bought.slide(at, measure.quote.price * order.units)
    bought.slide(at, bought.measures[at].spent())
  }

  bought
}

pub fn SavedPlan.is_filled_by(self, bought: Plan) -> Bool {
  made = orders_of(bought)
  @orders.all(order => made.has(order))
}
