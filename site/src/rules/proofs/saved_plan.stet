// The steps that show that a saved plan can be filled in just one way.
part of saved_plan

spec fn is_paid_in_turn(measure: Measure, orders: [Order], left: Int) -> Bool {
  is_within_order(measure, orders)
    and measure.money.units <= left
    and (measure.units() == min(units_ordered(orders, measure), measure.quote.max_units)
      or measure.money.units + measure.quote.price.units > left)
}

// This is what `opened` claims, in a form that's also true of the first few measures.
spec fn is_filling(measures: [Measure], saved: SavedPlan, budget: Funds) -> Bool {
  plan.is_in_stages(measures)
    and follows(measures, saved.measure_ids())
    and measures.all_distinct(measure => measure.id)
    and every at, measure in measures {
      is_paid_in_turn(measure, saved.orders, budget.units - total_money(measures[..at]).units)
    }
}

spec fn has_ordered_quotes_of(a: [Measure], b: [Measure], saved: SavedPlan) -> Bool {
  every wanted in b {
    if saved.measure_ids().has(wanted.id) {
      any measure in a { has_same_quote(measure, wanted) }
    }
  }
}

proof fn pay_the_same(a: Measure, b: Measure, orders: [Order], left: Int) {
  require has_same_quote(a, b)
    and is_paid_in_turn(a, orders, left)
    and is_paid_in_turn(b, orders, left)
  claim a == b
}

proof fn fund_the_same(a: [Measure], b: [Measure], saved: SavedPlan, budget: Funds) {
  require saved.orders.all_distinct(order => order.measure_id)
  require is_filling(a, saved, budget) and is_filling(b, saved, budget)
  require has_ordered_quotes_of(a, b, saved) and has_ordered_quotes_of(b, a, saved)
  claim funded(a) == funded(b) and total_money(a) == total_money(b)

  if a.last() is some(last) and not saved.measure_ids().has(last.id) {
    prove last.money == 0
    fund_the_same(a[..a.size - 1], b, saved, budget)
  } else if b.last() is some(last) and not saved.measure_ids().has(last.id) {
    prove last.money == 0
    fund_the_same(a, b[..b.size - 1], saved, budget)
  } else if a.last() is some(of_a) and b.last() is some(of_b) {
    prove has_same_quote(of_a, of_b)
    fund_the_same(a[..a.size - 1], b[..b.size - 1], saved, budget)
    pay_the_same(of_a, of_b, saved.orders, budget.units - total_money(a[..a.size - 1]).units)
  }
}

// The first of a job's quotes in the list is the same one, whichever was chosen before.
proof fn choose_the_same(a: Plan, b: Plan, ids: [Int]) {
  require plan.has_same_offers(a, b) and plan.prefers(a, ids) and plan.prefers(b, ids)
  claim every wanted in b.measures {
    if ids.has(wanted.id) {
      any measure in a.measures { has_same_quote(measure, wanted) }
    }
  }

  prove every measure in a.measures { a.holds(measure.offer()) and b.holds(measure.offer()) }
  prove every measure in b.measures { b.holds(measure.offer()) and a.holds(measure.offer()) }

  // If one plan's choice were a rival in the other, each would have to be listed before the other.
  prove every wanted in b.measures {
    if ids.has(wanted.id) { not a.rivals.has(wanted.offer()) }
  }
}

proof fn is_covered(orders: [Order], wanted: [Measure], paid: [Measure]) {
  require wanted.size == paid.size and every at, measure in wanted {
    measure.quote.price.units * units_ordered(orders, measure) <= paid[at].money.units
  }

  claim cost(orders, wanted) <= total_money(paid).units

  if paid.size > 0 {
    is_covered(orders, wanted[..paid.size - 1], paid[..paid.size - 1])
  }
}
