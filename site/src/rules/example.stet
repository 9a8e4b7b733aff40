// A made-up office for a first visit. Its plan falls short of a target that the budget can reach.
import ./amounts { Funds, Money, Name, Price, UnitLimit }
import ./office { Rate }
import ./plan { Plan }
import ./project { Project }
import ./quote { Effect, Quote, Saving, Supply, Switch }

pub fn example_project() -> Project {
  var example = Project { ..Project.blank(), target_cut: 40, plan: Plan(120_000) }
  example.office.rates[:electricity] = Rate { unit: :kwh, factor: 0.35, tariff: 0.16 }

  heating = example.add_use("Heating", :natural_gas, 9000)
  water = example.add_use("Hot water", :natural_gas, 1200)
  cars = example.add_use("Pool cars", :gasoline, 1500)
  lighting = example.add_use("Lighting", :electricity, 48_000)
  example.add_use("Cooling and computers", :electricity, 92_000)

  offer(
    edit example,
    "Insulation",
    7000,
    4,
    :use_less(Saving { use_id: heating, percent: 30 }),
    money: 28_000,
  )
  offer(
    edit example,
    "Smart controls",
    450,
    10,
    :use_less(Saving { use_id: heating, percent: 12 }),
    money: 2250,
  )
  offer(
    edit example,
    "LED lighting",
    2400,
    6,
    :use_less(Saving { use_id: lighting, percent: 55 }),
    money: 7200,
  )

  pump = Switch { use_id: heating, replaces: 2250, draws: 18_000 }
  heater = Switch { use_id: water, replaces: 1200, draws: 8000 }
  car = Switch { use_id: cars, replaces: 500, draws: 4200 }
  offer(edit example, "Heat pumps", 16_000, 4, :switch_fuel(pump), upkeep: 150, money: 53_000)
  offer(edit example, "Electric water heater", 6500, 1, :switch_fuel(heater))
  offer(edit example, "Electric cars", 21_000, 3, :switch_fuel(car))

  panel = Supply { supplies: 560 }
  offer(edit example, "Solar panels", 850, 120, :clean_supply(panel), upkeep: 6, money: 25_500)
  example
}

fn offer(
  edit example: Project,
  name: Name,
  price: Price,
  max_units: UnitLimit,
  effect: Effect,
  upkeep: Funds = 0,
  money: Money = 0,
) {
  id = example.add_quote(Quote { name, price, max_units, upkeep, effect })
  example.slide(id, money)
}
