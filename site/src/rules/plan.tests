import ./amounts { Price, UnitLimit }
import ./quote { Saving, Supply }
import ./samples { add_job }

fn supply(price: Price, max_units: UnitLimit) -> Quote {
  Quote { name: "Supply", price, max_units, effect: :clean_supply(Supply { supplies: 1 }) }
}

// A budget of 1,000, for up to five units at 300 and up to ten at 70.
fn two_measures(first: Money, second: Money) -> Plan {
  var plan = Plan(1000)
  add_job(edit plan, 1, supply(300, 5))
  add_job(edit plan, 2, supply(70, 10))
  plan.slide(0, first)
  plan.slide(1, second)
  plan
}

fn shares(plan: Plan) -> List<Money> { plan.measures.map(measure => measure.money) }

test "unspent money is what's unassigned and what's too small for a unit" {
  plan = two_measures(700, 100)
  expect plan.spent() == 670
  expect plan.unassigned() == 200 and plan.leftovers() == 130 and plan.unspent() == 330
}

test "a slide stops at the budget, and at the cost of every unit" {
  expect shares(two_measures(5000, 0)) == [1000, 0]
  expect shares(two_measures(0, 5000)) == [0, 700]
}

test "a slide takes just the leftovers that it needs, and never a unit" {
  expect shares(two_measures(800, 200)) == [800, 200]
  expect shares(two_measures(800, 280)) == [720, 280]
  expect shares(two_measures(800, 700)) == [600, 400]
}

test "a smaller budget takes leftovers first, and then from the last measure" {
  var plan = two_measures(800, 150)
  plan.set_budget(2000)
  expect shares(plan) == [800, 150]
  plan.set_budget(750)
  expect shares(plan) == [610, 140]
  plan.set_budget(700)
  expect shares(plan) == [600, 100]
  plan.set_budget(0)
  expect shares(plan) == [0, 0]
}

test "a changed quote keeps its money, up to its full cost" {
  var plan = two_measures(600, 400)
  plan.change_quote(plan.measures[0].offer, supply(301, 5))
  expect shares(plan) == [600, 400] and plan.measures[0].units() == 1
  plan.change_quote(plan.measures[1].offer, supply(70, 2))
  expect shares(plan) == [600, 140]
}

test "a removed measure's money goes back in the pot" {
  var plan = two_measures(600, 400)
  plan.remove(1)
  plan.remove(1)
  expect shares(plan) == [400] and plan.unassigned() == 600
}

test "a new quote joins its own stage, and can't be moved out of it" {
  var plan = two_measures(0, 0)
  add_job(edit plan, 3, Quote {
    ..supply(1, 1),
    effect: :use_less(Saving { use_id: 0, percent: 5 }),
  })

  expect plan.measures.map(measure => measure.offer.id) == [3, 1, 2]
  plan.reorder(2, 3)
  plan.reorder(3, none)
  expect plan.measures.map(measure => measure.offer.id) == [3, 2, 1]
}

test "a measure goes just before another, or last, and an edit leaves it there" {
  var plan = two_measures(600, 140)
  add_job(edit plan, 3, supply(1, 1))
  plan.reorder(1, 3)
  plan.change_quote(plan.measures[1].offer, supply(200, 5))
  expect plan.measures.map(measure => measure.offer.id) == [2, 1, 3]
    and shares(plan) == [140, 600, 0]

  // Another tab may have removed the measure that it was dropped on.
  plan.reorder(2, each(none, some(99)))
  expect plan.measures.map(measure => measure.offer.id) == [1, 3, 2]
    and shares(plan) == [600, 0, 140]
}
