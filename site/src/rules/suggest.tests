import ./amounts { Funds }
import ./project { Project }
import ./quote { Quote }
import ./report { Report }
import ./saved_plan { orders_of }
import ./samples {
  add_rival, buying, heat_pump, insulation, jobs, lamps, offer_named, rival_project, small_office,
  solar,
}

fn mix(a: Int, b: Int, c: Int, d: Int) -> Plan {
  buying([(insulation, a), (lamps, b), (heat_pump, c), (solar, d)])
}

fn every_plan_within(budget: Money) -> List<Plan> {
  all = List.filled_by(5 * 3 * 4 * 6, n => mix(n % 5, n / 5 % 3, n / 15 % 4, n / 60))
  all.filter(candidate => candidate.spent() <= budget)
}

fn figures(candidate: Plan) -> Report { Report(small_office(), candidate, 60) }

fn suggested(budget: Funds, aim: Aim) -> Plan {
  var start = mix(0, 0, 0, 5)
  start.set_budget(budget)
  better_plan(small_office(), start, 60, aim)
}

test "for a small office, it does as well as trying every plan" {
  budget = Money.units(100 * each(0, 340, 760, 1250, 5000))
  all = every_plan_within(budget).map(figures)
  expect figures(suggested(budget, :biggest_cut)).cut() == all.map(it => it.cut()).max()
  expect figures(suggested(budget, :lowest_running_cost)).cost == all.map(it => it.cost).min()
}

test "it finds the cheapest plan that meets the target" {
  on_target = every_plan_within(2000).filter(candidate => figures(candidate).gap() <= 0)
  found = suggested(2000, :cheapest_on_target)
  expect figures(found).gap() <= 0 and found.spent() == on_target.map(it => it.spent()).min()
}

test "if the target is out of reach, it gets as close as it can" {
  expect figures(suggested(500, :cheapest_on_target)).cut() == 25
}

test "there's nothing to suggest without quotes" {
  expect better_plan(small_office(), Plan(100), 60, :biggest_cut) == Plan(100)
}

fn follow_suggestion(edit sample: Project, aim: Aim) {
  sample.buy(orders_of(better_plan(sample.office, sample.plan, sample.target_cut, aim)))
}

// Trying every plan, in a separate program, gives a cut of 55.82 t and a running cost of $25,901.
// It meets the target for $85,250, which the search misses. Without rivals that takes $104,100.
test "every aim does better for the example's rivals" {
  var most = rival_project(), cheapest = rival_project(), leanest = rival_project()
  follow_suggestion(edit most, :biggest_cut)
  expect jobs(most) == [
    "Aerogel 36000, Insulation",
    "Smart controls 4500",
    "LED tubes 10500, LED lighting",
    "Ground source 30000, Heat pumps",
    "Electric water heater 6500",
    "Electric cars 0",
    "Solar panels 32300",
  ]

  follow_suggestion(edit cheapest, :cheapest_on_target)
  expect Report(cheapest.office, cheapest.plan, 40).gap() <= 0 and cheapest.plan.spent() <= 86_300
  follow_suggestion(edit leanest, :lowest_running_cost)
  expect Report(leanest.office, leanest.plan, 40).cost == 25_901
}

test "a job keeps its choice if nothing is bought in it, or its rival is no better" {
  var sample = rival_project()
  for name in ["Electric cars", "Smart controls"] {
    add_rival(edit sample, name, Quote { ..offer_named(sample, name).quote, name: "Twin" })
  }

  follow_suggestion(
    edit sample,
    each(Aim.biggest_cut, Aim.cheapest_on_target, Aim.lowest_running_cost),
  )
  expect jobs(sample)[1].starts_with("Smart controls")
    and jobs(sample)[5] == "Electric cars 0, Twin"
}
