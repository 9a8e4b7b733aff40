// A small office and its quotes, with numbers that are easy to follow by hand.
import ./example { example_project }
import ./office { Office, Rate, Use }
import ./plan { Plan }
import ./project { Project }
import ./quote { Offer, Quote, Saving, Supply, Switch }

// Heating gives off 50 tons, and lighting 10.
pub fn small_office() -> Office {
  var sample = Office {}
  sample.uses.push(Use { id: 1, name: "Heating", fuel: :natural_gas, amount: 10_000 })
  sample.uses.push(Use { id: 2, name: "Lighting", fuel: :electricity, amount: 20_000 })
  sample.rates[:natural_gas] = Rate { unit: :therm, factor: 5, tariff: 2 }
  sample.rates[:electricity] = Rate { unit: :kwh, factor: 0.5, tariff: 0.1 }
  sample
}

pub const insulation = Quote {
  name: "Insulation",
  price: 100,
  max_units: 4,
  effect: :use_less(Saving { use_id: 1, percent: 40 }),
}

pub const lamps = Quote {
  name: "Lamps",
  price: 50,
  max_units: 2,
  effect: :use_less(Saving { use_id: 2, percent: 50 }),
}

pub const heat_pump = Quote {
  name: "Heat pump",
  price: 300,
  max_units: 3,
  upkeep: 25,
  effect: :switch_fuel(Switch { use_id: 1, replaces: 4000, draws: 24_000 }),
}

pub const solar = Quote {
  name: "Solar",
  price: 200,
  max_units: 5,
  effect: :clean_supply(Supply { supplies: 12_000, tariff: 0.02 }),
}

pub fn add_job(edit sample: Plan, id: Int, quote: Quote) {
  sample.add(Offer { id, job: id, quote })
}

// Returns a plan that buys this many units of each quote.
pub fn buying(orders: [(Quote, Int)]) -> Plan {
  var sample = Plan(10_000)
  for id, (wanted, units) in orders {
    add_job(edit sample, id, wanted)
    sample.slide(sample.position_of(id) else panic("it was just added"), wanted.price * units)
  }

  sample
}

pub fn offer_named(sample: Project, name: Str) -> Offer {
  sample.plan.offers().first_where(offer => offer.quote.name == name) else panic("no such quote")
}

// Adds a job for this quote, with as much of the money for all its units as is in reach.
pub fn add_and_fund(edit sample: Project, quote: Quote) {
  sample.save_quote(none, quote, none, sample.units())
  newest = sample.plan.offers().map(offer => offer.id).max() else panic("it was just added")
  sample.slide(newest, quote.full_cost())
}

pub fn add_rival(edit sample: Project, to: Str, rival: Quote) {
  sample.save_quote(none, rival, offer_named(sample, to).job, sample.units())
}

// The page's example, with rivals for three of its jobs.
pub fn rival_project() -> Project {
  var sample = example_project()
  add_rival(edit sample, "Insulation", Quote {
    name: "Aerogel",
    price: 9000,
    max_units: 4,
    effect: :use_less(Saving { use_id: 1, percent: 38 }),
  })

  add_rival(edit sample, "LED lighting", Quote {
    name: "LED tubes",
    price: 700,
    max_units: 15,
    effect: :use_less(Saving { use_id: 4, percent: 52 }),
  })

  add_rival(edit sample, "Heat pumps", Quote {
    name: "Ground source",
    price: 30_000,
    max_units: 2,
    upkeep: 200,
    effect: :switch_fuel(Switch { use_id: 1, replaces: 4500, draws: 27_000 }),
  })

  sample
}

// Each job as its chosen quote, its whole money and then its rivals.
pub fn jobs(sample: Project) -> List<Text> {
  sample.plan.measures.map(measure => {
    rivals = sample.plan.rivals_for(measure.offer.job).map(rival => ", {rival.quote.name}")
    "{measure.offer.quote.name} {measure.money.units / 100}{rivals.join("")}"
  })
}
