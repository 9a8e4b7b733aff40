// The lemmas that show that a saved plan comes back as it was, and can be filled in just one way.
part of saved_plan

// A plan's own orders buy the same, whatever has been slid or chosen meanwhile, and a job in which
// they buy nothing keeps its choice. That's how a suggestion gets to the sliders.
pub proof fn reopens_as_saved(saved: Plan, current: Plan) {
  require plan.has_same_offers(saved, current) and plan.has_same_places(saved, current)
  claim if ordered(current, orders_of(saved)) returns opened {
    every at, measure in saved.measures {
      opened.measures[at].units() == measure.units()
        and opened.measures[at].offer
          == if measure.units() > 0 { measure.offer } else { current.measures[at].offer }
    }
  }

  if orders_of(saved) returns orders and ordered(current, orders) returns opened {
    spec ids = orders.map(order => order.measure_id)
    choose_the_same(opened, saved, ids)
    choose_the_same(saved, opened, ids)
    prove every at, measure in saved.measures {
      if measure.units() > 0 {
        opened.measures[at].offer == measure.offer
      } else {
        not ids.has(opened.measures[at].offer.id)
      }
    }

    // The saved plan paid for these very units, so they fit the budget.
    is_covered(orders, opened.measures, saved.measures)
    prove still_fits(orders, opened)
  }
}

// Whatever is dragged or chosen, a saved plan buys the same things in the same order.
pub proof fn keeps_its_purchases(saved: SavedPlan, before: Plan, after: Plan) {
  require saved.orders.all_distinct(order => order.measure_id)
  require plan.has_same_offers(after, before)
  claim if saved.opened(before) returns was and saved.opened(after) returns now {
    funded(now.measures) == funded(was.measures)
  }

  if saved.opened(before) returns was and saved.opened(after) returns now {
    choose_the_same(now, was, saved.measure_ids())
    choose_the_same(was, now, saved.measure_ids())
    fund_the_same(now.measures, was.measures, saved, before.budget)
  }
}

// If an order were cut, it and those before it would have to cost more than the budget.
proof fn nothing_is_cut(bought: Plan, orders: [Order]) {
  require still_fits(orders, bought)
  require every at, measure in bought.measures {
    is_within_order(measure, orders) and has_all_it_can(bought, at, orders)
  }

  claim every at, measure in bought.measures {
    measure.units() == units_ordered(orders, measure)
  } by {
    costs_no_more(bought, orders, at)
  }
}

proof fn costs_no_more(bought: Plan, orders: [Order], count: Int) {
  require 0 <= count <= bought.measures.size
  require every measure in bought.measures { is_within_order(measure, orders) }
  claim total_money(bought.measures[..count]).units <= cost(orders, bought.measures[..count])

  if count > 0 { costs_no_more(bought, orders, count - 1) }
}

spec fn is_paid_in_turn(measure: Measure, orders: [Order], left: Int) -> Bool {
  is_within_order(measure, orders)
    and measure.money.units <= left
    and (measure.units() == min(units_ordered(orders, measure), measure.offer.quote.max_units)
      or measure.money.units + measure.offer.quote.price.units > left)
}

// This is what `opened` claims, in a form that's also true of the first few measures.
spec fn is_filling(measures: [Measure], saved: SavedPlan, budget: Funds) -> Bool {
  plan.is_in_stages(measures)
    and follows(measures, saved.measure_ids())
    and measures.all_distinct(measure => measure.offer.id)
    and every at, measure in measures {
      is_paid_in_turn(measure, saved.orders, budget.units - total_money(measures[..at]).units)
    }
}

spec fn has_ordered_quotes_of(a: [Measure], b: [Measure], saved: SavedPlan) -> Bool {
  every wanted in b {
    if saved.measure_ids().has(wanted.offer.id) {
      any measure in a { measure.offer == wanted.offer }
    }
  }
}

proof fn pay_the_same(a: Measure, b: Measure, orders: [Order], left: Int) {
  require a.offer == b.offer
    and is_paid_in_turn(a, orders, left)
    and is_paid_in_turn(b, orders, left)
  claim a == b
}

proof fn fund_the_same(a: [Measure], b: [Measure], saved: SavedPlan, budget: Funds) {
  require saved.orders.all_distinct(order => order.measure_id)
  require is_filling(a, saved, budget) and is_filling(b, saved, budget)
  require has_ordered_quotes_of(a, b, saved) and has_ordered_quotes_of(b, a, saved)
  claim funded(a) == funded(b) and total_money(a) == total_money(b)

  if a.last() is some(last) and not saved.measure_ids().has(last.offer.id) {
    prove last.money == 0
    fund_the_same(a[..a.size - 1], b, saved, budget)
  } else if b.last() is some(last) and not saved.measure_ids().has(last.offer.id) {
    prove last.money == 0
    fund_the_same(a, b[..b.size - 1], saved, budget)
  } else if a.last() is some(of_a) and b.last() is some(of_b) {
    prove of_a.offer == of_b.offer
    fund_the_same(a[..a.size - 1], b[..b.size - 1], saved, budget)
    pay_the_same(of_a, of_b, saved.orders, budget.units - total_money(a[..a.size - 1]).units)
  }
}

// The first of a job's quotes in the list is the same one, whichever was chosen before.
proof fn choose_the_same(a: Plan, b: Plan, ids: [Int]) {
  require plan.has_same_offers(a, b) and plan.prefers(a, ids) and plan.prefers(b, ids)
  claim every wanted in b.measures {
    if ids.has(wanted.offer.id) {
      any measure in a.measures { measure.offer == wanted.offer }
    }
  }

  // Each plan has the quotes that the other has chosen.
  prove every measure in a.measures { a.holds(measure.offer) and b.holds(measure.offer) }
  prove every measure in b.measures { b.holds(measure.offer) and a.holds(measure.offer) }

  // If one plan's choice were a rival in the other, each would have to be listed before the other.
  prove every wanted in b.measures {
    if ids.has(wanted.offer.id) { not a.rivals.has(wanted.offer) }
  }
}

proof fn is_covered(orders: [Order], wanted: [Measure], paid: [Measure]) {
  require wanted.size == paid.size and every at, measure in wanted {
    measure.offer.quote.price.units * units_ordered(orders, measure) <= paid[at].money.units
  }

  claim cost(orders, wanted) <= total_money(paid).units

  if paid.size > 0 {
    is_covered(orders, wanted[..paid.size - 1], paid[..paid.size - 1])
  }
}
