// A plan that's kept for comparing. It holds only what the plan buys, in the order in which those
// measures act, so that every plan is judged by the same, current, figures.
import json { Json }
import ./amounts { Funds, Name, UnitLimit }
import ./plan { Plan, follows, funded, has_same_terms, total_money }
import ./quote { Measure }

part proofs/saved_plan

pub data Order is Json { measure_id: Int, units: UnitLimit }
pub data SavedPlan is Json { key id: Int, name: Name, orders: List<Order> }

pub spec fn units_ordered(orders: [Order], measure: Measure) -> Int {
  orders.first_where(order => order.measure_id == measure.offer.id)?.units else 0
}

pub spec fn is_bought(order: Order, bought: Plan) -> Bool {
  any measure in bought.measures {
    measure.offer.id == order.measure_id and measure.units() == order.units
  }
}

// What the orders for these measures come to at today's prices, in cents.
spec fn cost(orders: [Order], measures: [Measure]) -> Int {
  measures.sum(measure => measure.offer.quote.price.units * units_ordered(orders, measure))
}

spec fn still_fits(orders: [Order], current: Plan) -> Bool {
  cost(orders, current.measures) <= current.budget.units and every measure in current.measures {
    units_ordered(orders, measure) <= measure.offer.quote.max_units
  }
}

pub fn orders_of(current: Plan) -> List<Order> {
  claim every measure in current.measures { units_ordered(result, measure) == measure.units() }
  claim every order in result { is_bought(order, current) }
  claim result.all_distinct(order => order.measure_id)
  claim follows(current.measures, result.map(order => order.measure_id))

  current.measures.filter_map(measure => Order {
    measure_id: measure.offer.id,
    units: try UnitLimit.of(measure.units()),
  })
}

// It buys no more than was saved, and has no odd money on its slider.
spec fn is_within_order(measure: Measure, orders: [Order]) -> Bool {
  measure.units() <= units_ordered(orders, measure) and measure.money == measure.spent()
}

// An order is cut only for lack of room, or of money once the earlier ones are paid for.
spec fn has_all_it_can(bought: Plan, at: Int, orders: [Order]) -> Bool {
  measure = bought.measures[at]
  measure.units() == min(units_ordered(orders, measure), measure.offer.quote.max_units)
    or total_money(bought.measures[..at + 1]) + measure.offer.quote.price > bought.budget
}

// Returns a plan with the current budget and quotes, which fills the orders as far as those allow.
// The measures that act first are paid for first.
pub fn filled(current: Plan, orders: [Order]) -> Plan {
  claim has_same_terms(result, current) and plan.has_same_offers(result, current)
  claim every measure in result.measures { is_within_order(measure, orders) }
  claim every at in 0..result.measures.size { has_all_it_can(result, at, orders) }

  // A saved plan that still fits comes back unit for unit.
  claim if still_fits(orders, result) {
    every measure in result.measures { measure.units() == units_ordered(orders, measure) }
  }

  var bought = copy current
  for at in 0..current.measures.size {
    // The pot is emptied first, so that what's on the sliders now plays no part.
    invariant every i in 0..at { bought.measures[i].money == 0 }

    bought.slide(at, 0)
  }

  for at, measure in current.measures {
    // Only money moves. The measures before this one are settled, and the rest have none yet.
    invariant has_same_terms(bought, current)
    invariant every i in at..current.measures.size { bought.measures[i].money == 0 }
    invariant every other in bought.measures { is_within_order(other, orders) }
    invariant every i in 0..at { has_all_it_can(bought, i, orders) }

    order = orders.first_where(it => it.measure_id == measure.offer.id) else continue
    spec earlier = bought.measures
    bought.slide_units(at, order.units)

    // The earlier measures are as they were, and the later ones hold none of the money.
    prove every i in 0..=at { bought.measures[..i] == earlier[..i] }
    prove total_money(bought.measures[at + 1..]) == 0

    // So if this one ran short, it's the earlier ones that have the rest of the budget.
    prove has_all_it_can(bought, at, orders)
  }

  prove if still_fits(orders, bought) {
    every measure in bought.measures { measure.units() == units_ordered(orders, measure) }
  } by {
    nothing_is_cut(bought, orders)
  }

  proof plan.sliding_keeps_offers(bought, current)
  bought
}

// Chooses the quotes that are ordered, and fills the orders. The jobs stay where they are.
pub fn ordered(current: Plan, orders: [Order]) -> Plan {
  spec ids = orders.map(order => order.measure_id)
  claim plan.has_same_offers(result, current) and plan.has_same_places(result, current)
  claim plan.prefers(result, ids)
  claim every at, measure in result.measures {
    ids.has(measure.offer.id) or measure.offer == current.measures[at].offer
  }

  claim if still_fits(orders, result) {
    every measure in result.measures { measure.units() == units_ordered(orders, measure) }
  }

  var chosen = copy current
  chosen.prefer(orders.map(order => order.measure_id))
  filled(chosen, orders)
}

fn SavedPlan.measure_ids(self) -> List<Int> { @orders.map(order => order.measure_id) }

// The plan that Compare shows and Open brings back. Its own quotes are chosen and put in its own
// order before it's paid for.
pub fn SavedPlan.opened(self, current: Plan) -> Plan {
  claim plan.has_same_offers(result, current) and result.measures.size == current.measures.size
  claim plan.prefers(result, @measure_ids()) and follows(result.measures, @measure_ids())

  // A job in which it ordered nothing keeps its choice and its place.
  claim every at, other in current.measures {
    @measure_ids().has(other.offer.id)
      or (any rival in current.rivals {
        rival.job == other.offer.job and @measure_ids().has(rival.id)
      })
      or result.measures[at].offer.id == other.offer.id
  }

  claim every at, measure in result.measures {
    is_within_order(measure, @orders) and has_all_it_can(result, at, @orders)
  }

  claim if still_fits(@orders, result) {
    every measure in result.measures { measure.units() == units_ordered(@orders, measure) }
  }

  var arranged = copy current
  arranged.prefer(@measure_ids())
  prove every at, other in current.measures {
    arranged.measures[at].offer.id == other.offer.id
      or (current.rivals.has(arranged.measures[at].offer)
        and @measure_ids().has(arranged.measures[at].offer.id))
  }

  arranged.arrange(@measure_ids())
  filled(arranged, @orders)
}

pub fn SavedPlan.is_filled_by(self, bought: Plan) -> Bool {
  claim result == every order in @orders { is_bought(order, bought) }

  made = orders_of(bought)
  @orders.all(order => made.has(order))
}
