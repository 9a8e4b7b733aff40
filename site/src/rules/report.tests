import ./office { Rate, Use }
import ./quote { Effect, Quote, Supply, Switch }
import ./samples { add_job, buying, heat_pump, insulation, lamps, small_office, solar }

test "a plan's figures match those worked out by hand" {
  plan = buying([(insulation, 4), (lamps, 2), (heat_pump, 2), (solar, 1)])
  report = Report(small_office(), plan, 75)
  expect report.today == 60 and report.remaining == 17 and report.cut() == 43
  expect report.stairs.map(stair => stair.from) == [60, 40, 35, 23]
  expect report.stairs.map(stair => stair.to) == [40, 35, 23, 17]
  expect report.stairs.map(stair => stair.overlap) == [0, 0, 4, 0]
  expect report.target == 15 and report.gap() == 2

  // That's 34,000 kWh from the grid, 12,000 from the panels, and the upkeep of two pumps.
  expect report.cost_today == 22_000 and report.cost == 3400 + 240 + 50
}

test "cuts that each round to nothing still add up to the total" {
  // Each of these cuts 4 kg.
  tiny = Quote { ..solar, effect: :clean_supply(Supply { supplies: 8 }) }
  report = Report(small_office(), buying([(tiny, 1), (tiny, 1), (tiny, 1)]), 0)
  expect report.stairs.map(stair => stair.cut()) == [0, 0.01, 0]
  expect report.cut() == 0.01
}

test "the largest entries don't overflow" {
  var office = Office {}, plan = Plan(1_000_000_000)
  office.rates[:electricity] = Rate { unit: :kwh, factor: 100, tariff: 10_000 }
  for id in 0..50 {
    office.uses.push(Use { id, name: "Vast", fuel: :electricity, amount: 100_000_000 })
    effect = Effect.switch_fuel(Switch { use_id: id, replaces: 1, draws: 100_000_000 })
    add_job(edit plan, id, Quote {
      name: "Vast",
      price: 0.01,
      max_units: 10_000,
      upkeep: 1_000_000_000,
      effect,
    })

    plan.slide(id, 100)
  }

  expect Report(office, plan, 100).remaining == 5_000_499_950_000
}

type Order = Int where 0 <= it <= 5

test "any mix of the samples agrees with a plain calculation" (
  a: Order,
  b: Order,
  c: Order,
  d: Order,
) {
  plan = buying([(solar, d), (heat_pump, c), (lamps, b), (insulation, a)])
  insulated = 10_000 - 1000 * min(a, 4)
  switched = min(insulated, 4000 * min(c, 3))
  demand = 20_000 - 5000 * min(b, 2) + 6 * switched
  clean = min(demand, 12_000 * d)

  report = Report(small_office(), plan, 50)
  expect report.remaining.units * 10 == 5 * (insulated - switched) + (demand - clean) / 2
  expect report.cost
    == 2 * (insulated - switched) + (demand - clean) / 10 + clean / 50 + 25 * min(c, 3)
}
