// A made-up office for a first visit. Its plans fall short of a target that the budget can reach.
import ./amounts { Money }
import ./project { Project }
import ./quote { Quote, Saving, Supply, Switch }

pub fn example_project() -> Project {
  var example = Project.blank()
  example.target_cut = 40
  example.set_budget(120_000)
  example.set_factor(:electricity, 0.35)

  heating = example.add_use("Heating", :natural_gas, 9000)
  water = example.add_use("Hot water", :natural_gas, 1200)
  cars = example.add_use("Pool cars", :gasoline, 1500)
  lighting = example.add_use("Lighting", :electricity, 48_000)
  example.add_use("Cooling and computers", :electricity, 92_000)

  units = example.units()
  for quote in quotes(heating, water, cars, lighting) {
    example.save_quote(none, quote, none, units) catch _ {
      panic("the example's quotes suit its office")
    }
  }

  divide(edit example, [0, 0, 14_400, 0, 0, 0, 102_000])
  example.save_plan("Solar first")
  divide(edit example, [0, 0, 0, 64_000, 6500, 42_000, 0])
  example.save_plan("All electric")
  divide(edit example, [28_000, 2250, 7200, 53_000, 0, 0, 25_500])
  example
}

fn divide(edit example: Project, shares: [Money]) {
  example.buy([])
  for at, share in shares { example.slide(example.plan.measures[at].offer.id, share) }
}

fn quotes(heating: Int, water: Int, cars: Int, lighting: Int) -> List<Quote> {
  [
    Quote {
      name: "Insulation",
      price: 7000,
      max_units: 4,
      effect: :use_less(Saving { use_id: heating, percent: 30 }),
    },
    Quote {
      name: "Smart controls",
      price: 450,
      max_units: 10,
      effect: :use_less(Saving { use_id: heating, percent: 12 }),
    },
    Quote {
      name: "LED lighting",
      price: 2400,
      max_units: 6,
      effect: :use_less(Saving { use_id: lighting, percent: 55 }),
    },
    Quote {
      name: "Heat pumps",
      price: 16_000,
      max_units: 4,
      upkeep: 150,
      effect: :switch_fuel(Switch { use_id: heating, replaces: 2250, draws: 18_000 }),
    },
    Quote {
      name: "Electric water heater",
      price: 6500,
      max_units: 1,
      effect: :switch_fuel(Switch { use_id: water, replaces: 1200, draws: 8000 }),
    },
    Quote {
      name: "Electric cars",
      price: 21_000,
      max_units: 3,
      effect: :switch_fuel(Switch { use_id: cars, replaces: 500, draws: 4200 }),
    },
    Quote {
      name: "Solar panels",
      price: 850,
      max_units: 120,
      upkeep: 6,
      effect: :clean_supply(Supply { supplies: 560 }),
    },
  ]
}
