import ./amounts { Funds }
import ./report { Report }
import ./samples { buying, heat_pump, insulation, lamps, small_office, solar }

fn mix(a: Int, b: Int, c: Int, d: Int) -> Plan {
  buying([(insulation, a), (lamps, b), (heat_pump, c), (solar, d)])
}

fn every_plan_within(budget: Money) -> List<Plan> {
  all = List.filled_by(5 * 3 * 4 * 6, n => mix(n % 5, n / 5 % 3, n / 15 % 4, n / 60))
  all.filter(candidate => candidate.spent() <= budget)
}

fn figures(candidate: Plan) -> Report { Report(small_office(), candidate, 60) }

fn suggested(budget: Funds, aim: Aim) -> Plan {
  var start = mix(0, 0, 0, 5)
  start.set_budget(budget)
  better_plan(small_office(), start, 60, aim)
}

test "for a small office, it does as well as trying every plan" {
  budget = Money.units(100 * each(0, 340, 760, 1250, 5000))
  all = every_plan_within(budget).map(figures)
  expect figures(suggested(budget, :biggest_cut)).cut() == all.map(it => it.cut()).max()
  expect figures(suggested(budget, :lowest_running_cost)).cost == all.map(it => it.cost).min()
}

test "it finds the cheapest plan that meets the target" {
  on_target = every_plan_within(2000).filter(candidate => figures(candidate).gap() <= 0)
  found = suggested(2000, :cheapest_on_target)
  expect figures(found).gap() <= 0 and found.spent() == on_target.map(it => it.spent()).min()
}

test "if the target is out of reach, it gets as close as it can" {
  expect figures(suggested(500, :cheapest_on_target)).cut() == 25
}

test "there's nothing to suggest without quotes" {
  expect better_plan(small_office(), Plan(100), 60, :biggest_cut) == Plan(100)
}
