import ./amounts { Capacity, Price, UnitLimit }
import ./comparison
import ./conversion { OutOfRange }
import ./example { example_project }
import ./office { Rate }
import ./quote { Effect, Switch }
import ./report { Report }
import ./samples { add_and_fund, add_rival, jobs, offer_named, rival_project }

test "a project reads back as it was written" {
  expect read_project(json.encode(example_project())) == example_project()
}

test "text that breaks a rule is refused" {
  text = json.encode(example_project())
  (sound, damaged) = each(
    (`"budget":120000.00`, `"budget":1000`),
    (`"money":2250.00`, `"money":4501`),
    (`"price":450.00`, `"price":0`),
    (`"percent":30.0`, `"percent":130`),
    (`"id":7`, `"id":6`),
    (`"next_id":15`, `"next_id":14`),
    // A saving and a switch for a use that isn't there.
    (`"use_id":1,"percent":30.0`, `"use_id":99,"percent":30.0`),
    (`"use_id":3,`, `"use_id":6,`),
    // Two orders for one measure, and an order for the next quote to be added.
    (`"measure_id":8`, `"measure_id":12`),
    (`"measure_id":8`, `"measure_id":15`),
    // A saved plan with a use's id, or the id that Compare gives the sliders.
    (`"id":13`, `"id":5`),
    (`"id":13`, `"id":0`),
    (`"unit":"kwh"`, `"unit":"gallon"`),
  )
  expect text.contains(sound)
  expect read_project(text.replace(sound, damaged)) is none
}

test "a name that the planner doesn't know is refused, in any object of the text" {
  text = json.encode(example_project())
  for at, byte in text.bytes {
    if byte != '{' { continue }
    expect read_project(text[..at + 1] + `"note":1,` + text[at + 1..]) is none
  }
}

test "removing a use removes its quotes, and frees their money" {
  var project = example_project()
  project.apply(:remove_use(project.office.uses[0].id))
  expect project.office.uses.size == 4
  expect project.plan.measures.map(measure => measure.offer.quote.name)
    == ["LED lighting", "Electric water heater", "Electric cars", "Solar panels"]
  expect project.plan.unassigned() == 87_300
}

test "a quote for a use that has gone is refused" {
  var project = example_project()
  insulation = copy project.plan.measures[0]
  project.apply(:remove_use(project.office.uses[0].id))
  expect project.save_quote(
    insulation.offer,
    insulation.offer.quote,
    none,
    project.units(),
  ) fails UnknownUse {}
}

test "a switch is refused if its use's id has gone to a fuel in another unit" {
  var project = example_project()
  pumps = offer_named(project, "Heat pumps")
  project.office.uses[0].fuel = :electricity
  expect project.save_quote(none, pumps.quote, none, example_project().units()) fails UnitChanged {}
}

test "a switch is saved if only its fuel's factor, price or amounts have changed" {
  var project = example_project()
  pumps = offer_named(project, "Heat pumps")
  project.set_factor(:natural_gas, 6)
  project.set_tariff(:natural_gas, 2)
  project.set_amount(project.office.uses[0].id, 5)
  expect project.save_quote(none, pumps.quote, none, example_project().units()) succeeds
}

test "a saved plan whose quotes have gone still reads back" {
  var project = example_project()
  for use in example_project().office.uses { project.apply(:remove_use(use.id)) }
  expect read_project(json.encode(project)) == project
}

test "saving under a name that's taken replaces that plan" {
  var project = example_project()
  project.saved_plans.clear()
  project.save_plan("Board’s pick")
  project.slide(project.plan.measures[0].offer.id, 0)
  project.save_plan(" board’s PICK")
  expect project.saved_plans.map(saved => saved.orders.size) == [4]
}

const gas_in_kwh = Rate { unit: :kwh, factor: 0.18084, tariff: 0.05118 }

test "gas that goes to kWh and back is as it was" {
  var project = example_project()
  therms = project.office.rate(:natural_gas)
  project.change_unit(:natural_gas, therms, gas_in_kwh, true)
  expect project.office.uses.map(use => use.amount) == [263_764, 35_169, 1500, 48_000, 92_000]
  expect project.change_unit(:natural_gas, therms, gas_in_kwh, true) fails OutOfDate {}
  project.change_unit(:natural_gas, gas_in_kwh, therms, true)
  expect project.office.uses == example_project().office.uses
  expect project.plan == example_project().plan
}

test "a switch that would replace too much stops the whole change of unit" {
  var project = example_project()
  project.apply(:add_switch(2, 3_412_143, 0))
  before = copy project
  expect project.change_unit(
    :natural_gas,
    before.office.rate(:natural_gas),
    gas_in_kwh,
    true,
  ) fails OutOfRange.quote("Switch", 100_000_016)
  expect project == before
}

test "a change of unit converts a rival too" {
  var project = rival_project()
  project.change_unit(:natural_gas, project.office.rate(:natural_gas), gas_in_kwh, true)
  expect offer_named(project, "Ground source").quote.effect
    == :switch_fuel(Switch { use_id: 1, replaces: 131_882, draws: 27_000 })
}

test "a rival that would replace too much stops the whole change of unit" {
  var project = rival_project()
  effect = Effect.switch_fuel(Switch { use_id: 1, replaces: 3_412_143, draws: 0 })
  add_rival(edit project, "Electric cars", Quote { name: "Vast", price: 1, max_units: 1, effect })
  before = copy project
  therms = before.office.rate(:natural_gas)
  expect project.change_unit(:natural_gas, therms, gas_in_kwh, true) fails OutOfRange.quote(
    "Vast",
    100_000_016,
  )
  expect project == before
}

test "a quote that moves gives back its money, and leaves its job to the oldest rival" {
  var project = rival_project()
  insulation = offer_named(project, "Insulation")
  add_rival(edit project, "Insulation", Quote { ..insulation.quote, name: "Wool" })
  project.save_quote(
    insulation,
    insulation.quote,
    offer_named(project, "LED tubes").job,
    project.units(),
  )
  expect jobs(project)[..3]
    == ["Aerogel 0, Wool", "Smart controls 2250", "LED lighting 7200, Insulation, LED tubes"]

  lamps = offer_named(project, "LED lighting")
  project.save_quote(lamps, lamps.quote, none, project.units())
  expect jobs(project)[2..5]
    == ["Insulation 0, LED tubes", "LED lighting 0", "Heat pumps 53000, Ground source"]
  expect read_project(json.encode(project)) == project
}

test "saving a quote in the job that it has moves nothing" {
  var project = rival_project()
  for seen in rival_project().plan.offers() {
    project.save_quote(seen, seen.quote, seen.job, project.units())
  }

  alone = offer_named(project, "Smart controls")
  project.save_quote(alone, alone.quote, none, project.units())
  expect project == rival_project()
}

fn Project.revise(edit self, name: Str, price: Price, room: UnitLimit) {
  seen = offer_named(self, name)
  @save_quote(seen, Quote { ..seen.quote, price, max_units: room }, seen.job, @units())
}

fn Project.shares(self) -> List<Money> { @plan.measures.map(measure => measure.money) }

test "a new price keeps a quote's units, as far as its room allows, and no leftover" {
  var project = example_project()
  project.revise("Heat pumps", 13_000, 9)
  project.revise("LED lighting", 2500, 2)
  expect project.shares() == [28_000, 2250, 5000, 39_000, 0, 0, 25_500]
}

test "a new price takes what's unassigned, and then the last measures' leftovers" {
  var project = example_project()
  project.slide(offer_named(project, "Smart controls").id, 2600)
  project.slide(offer_named(project, "Solar panels").id, 26_000)
  project.revise("Insulation", 7800, 4)
  expect project.shares() == [31_200, 2600, 7200, 53_000, 0, 0, 26_000]
  project.revise("Insulation", 8000, 4)
  expect project.shares() == [32_000, 2600, 7200, 52_700, 0, 0, 25_500]
}

// The other jobs spend $82,950, which leaves $37,050.
test "a price that the budget can't cover keeps the whole units that it can" {
  var project = example_project()
  (price, insulation, pumps): (Price, Money, Money) = each(
    (9262.50, 37_050, 48_000),
    (9262.51, 27_787.53, 53_000),
    (37_050, 37_050, 48_000),
    (37_050.01, 0, 53_000),
    (1_000_000_000, 0, 53_000),
  )
  project.revise("Insulation", price, 4)
  expect project.shares() == [insulation, 2250, 7200, pumps, 0, 0, 25_500]
}

test "a new price moves no other money if its quote is a rival, moves or is out of date" {
  var project = rival_project()
  project.revise("Aerogel", 8500, 4)
  expect project.plan.measures == rival_project().plan.measures

  seen = offer_named(project, "Insulation")
  project.save_quote(seen, Quote { ..seen.quote, price: 9000 }, none, project.units())
  expect jobs(project)[..5] == [
    "Aerogel 0",
    "Smart controls 2250",
    "LED lighting 7200, LED tubes",
    "Insulation 0",
    "Heat pumps 53000, Ground source",
  ]

  pumps = offer_named(project, "Heat pumps")
  project.revise("Heat pumps", 16_000, 5)
  project.save_quote(
    pumps,
    Quote { ..pumps.quote, name: "Late", price: 1 },
    pumps.job,
    project.units(),
  )
  expect jobs(project)[4] == "Heat pumps 53000, Ground source, Late"
}

test "saving a quote says which way it took" {
  var project = rival_project()
  (chosen, rival) = (copy project.plan.measures[0], offer_named(project, "Aerogel"))
  (offer, dearer) = (chosen.offer, Quote { ..chosen.offer.quote, price: 7100 })
  (seen, quote, job, way): (Offer?, Quote, Int?, WayToSave) = each(
    (none, dearer, offer.job, :add),
    (Offer { ..offer, quote: dearer }, dearer, offer.job, :add_instead),
    (offer, Quote { ..offer.quote, name: "Loft" }, offer.job, :change(offer)),
    (rival, dearer, offer.job, :change(rival)),
    (offer, dearer, offer.job, :reprice(chosen)),
    (offer, dearer, none, :move(offer)),
  )
  expect project.save_quote(seen, quote, job, project.units()) == way
}

test "a quote can't join a job that has gone, or one in another stage" {
  var project = rival_project()
  seen = offer_named(project, "Aerogel")
  job = each(99, offer_named(project, "Heat pumps").job)
  expect project.save_quote(seen, seen.quote, job, project.units()) fails UnknownJob {}
}

test "removing a use leaves a job to its oldest rival that works on another" {
  var project = rival_project()
  tubes = offer_named(project, "LED tubes").quote
  for name in ["Skylights", "Sensors"] {
    add_rival(edit project, "Insulation", Quote { ..tubes, name })
  }

  project.apply(:remove_use(project.office.uses[0].id))
  expect jobs(project)[..3]
    == ["Skylights 0, Sensors", "LED lighting 7200, LED tubes", "Electric water heater 0"]
}

test "text whose jobs break a rule is refused" {
  text = json.encode(rival_project())
  (sound, damaged) = each(
    // A job that mixes stages, and one with no chosen quote.
    (`"job":6`, `"job":9`),
    (`"job":6`, `"job":15`),
    // A job with two chosen quotes, and one whose id wasn't given out.
    (`"money":2250.00`, `"money":2250.00,"job_id":6`),
    (`"money":2250.00`, `"money":2250.00,"job_id":18`),
    // A `job_id` that the page would have left out, and a chosen quote with a rival's `job`.
    (`"money":2250.00`, `"money":2250.00,"job_id":7`),
    (`"money":2250.00`, `"money":2250.00,"job":7`),
    // A rival with the id of a rival, a measure, a use, a saved plan or the next quote.
    (`"id":15`, `"id":16`),
    (`"id":15`, `"id":7`),
    (`"id":15`, `"id":1`),
    (`"id":15`, `"id":13`),
    (`"id":15`, `"id":18`),
    // A rival with money, and one for a use that isn't there.
    (`"job":6`, `"job":6,"money":9000`),
    (`"use_id":1,"percent":38.0`, `"use_id":99,"percent":38.0`),
  )
  expect text.contains(sound) and read_project(text) == rival_project()
  expect read_project(text.replace(sound, damaged)) is none
}

type Id = Int where 1 <= it <= 20

type Edit =
  | slide(Id, Funds)
  | set_budget(Funds)
  | add_quote(Quote)
  | add_switch(Id, Capacity, Energy)
  | add_use(Fuel, Energy)
  | remove_use(Id)
  | set_rate(Fuel, Factor, Tariff)
  | change_unit(Fuel, Rate, Bool)
  | reorder(Id, Id?)
  | reprice(Id, Price, UnitLimit)
  | add_rival(Id, Price, UnitLimit)
  | move_quote(Id, Id?)
  | choose(Place)
  | remove_quote(Id)
  | set_amount(Id, Energy)
  | save_plan(Name)
  | open_plan(Id)
  | delete_plan(Id)

fn Project.apply(edit self, change: Edit) {
  match change {
    :slide(id, money) => @slide(id, money)
    :set_budget(budget) => @set_budget(budget)
    :add_quote(quote) => add_and_fund(edit self, quote) catch UnknownUse(_) { return }
    :add_switch(use_id, replaces, draws) => {
      effect = Effect.switch_fuel(Switch { use_id, replaces, draws })
      @apply(:add_quote(Quote { name: "Switch", price: 1, max_units: 99, effect }))
    }
    :add_use(fuel, amount) => _ = @add_use("Use", fuel, amount)
    :remove_use(id) => for use in @office.uses.filter(it => it.id == id) {
      @remove_use(use, @quotes_for(use))
    }
    :set_rate(fuel, factor, tariff) => {
      @set_factor(fuel, factor)
      @set_tariff(fuel, tariff)
    }
    :change_unit(fuel, rate, converts_amounts) => if fuel != :electricity {
      @change_unit(fuel, @office.rate(fuel), rate, converts_amounts) catch OutOfRange(_) { return }
    }
    :reorder(id, before) => @reorder(id, before)
    :reprice(id, price, max_units) => for seen in @plan.offers().filter(it => it.id == id) {
      @save_quote(seen, Quote { ..seen.quote, price, max_units }, seen.job, @units())
    }
    :add_rival(id, price, max_units) => for seen in @plan.offers().filter(it => it.id == id) {
      @save_quote(none, Quote { ..seen.quote, price, max_units }, seen.job, @units())
    }
    :move_quote(id, to) => for seen in @plan.offers().filter(it => it.id == id) {
      job = @plan.offers().first_where(it => it.id == to)?.job
      @save_quote(seen, seen.quote, job, @units()) catch UnknownJob(_) { return }
    }
    :choose(at) => if not @plan.rivals.is_empty() {
      @choose(choice.prospect(@office, @plan, at % @plan.rivals.size))
    }
    :remove_quote(id) => for seen in @plan.offers().filter(it => it.id == id) {
      @remove_quote(seen)
    }
    :set_amount(id, amount) => @set_amount(id, amount)
    :save_plan(name) => @save_plan(name)
    :open_plan(id) => for saved in @saved_plans.filter(it => it.id == id) { @open_plan(saved) }
    :delete_plan(id) => @delete_plan(id)
  }
}

// The proofs are about calls that return, so this looks for one that doesn't.
test "after any edits, every plan can be worked out and the project reads back" (
  has_rivals: Bool,
  changes: List<Edit>,
) {
  var project = if has_rivals { rival_project() } else { example_project() }
  for change in changes { project.apply(change) }
  expect comparison.rows(project).all(row => row.spent <= project.plan.budget)
  expect Report(project.office, project.plan, 50).stairs.all(stair => stair.to >= 0)
  expect read_project(json.encode(project)) == project
}

type Place = Int where 0 <= it <= 9
type Thousands = Int where 0 <= it <= 120

// Each drag takes the measure at one place to just before another, or else last.
fn Project.drag(edit self, drags: [(Place, Place)]) {
  for (from, to) in drags {
    id = @plan.measures.get(from)?.offer.id else continue
    @reorder(id, @plan.measures.get(to)?.offer.id)
  }
}

// The example, with a boiler that competes with its heat pumps, and a plan that buys both.
fn with_boiler(drags: [(Place, Place)]) -> Project {
  var project = example_project()
  project.apply(:add_switch(1, 90, 2400))
  project.drag(drags)
  project.save_plan("Pumps and boiler")
  project
}

test "no drag changes a saved plan, and opening one gives what Compare showed" (
  before_saving: [(Place, Place); 4],
  changes: List<Edit>,
  budget: Thousands,
  drags: [(Place, Place); 4],
) {
  var project = with_boiler(before_saving)
  for change in changes { project.apply(change) }
  project.set_budget(Money.units(budget * 100_000))
  shown = comparison.rows(project)
  project.drag(drags)
  expect comparison.rows(project)[1..] == shown[1..]

  for at, saved in copy project.saved_plans {
    project.open_plan(saved)
    expect comparison.rows(project)[0]
      == comparison.Row { ..shown[at + 1], saved_id: none, name: shown[0].name, is_cut_back: false }
  }
}

test "a choice gives what was shown, costs no other job a unit, and changes no saved plan" (
  changes: List<Edit>,
  budget: Thousands,
  choices: [Place; 4],
) {
  var project = rival_project()
  project.apply(:choose(choices[0]))
  project.save_plan("Chosen")
  for change in changes { project.apply(change) }
  project.set_budget(Money.units(budget * 100_000))
  if project.plan.rivals.is_empty() { return }
  for at in choices {
    before = copy project
    shown = choice.prospect(project.office, project.plan, at % project.plan.rivals.size)
    project.choose(shown)
    rows = comparison.rows(project)
    expect (rows[0].cut, rows[0].running_cost, rows[0].spent)
      == (shown.cut, shown.running_cost, shown.spent)
    expect rows[1..] == comparison.rows(before)[1..]
    expect project.plan.measures.map(it => it.units())
      == before.plan.measures.map(it => if it.offer.job == shown.rival.job {
        shown.units
      } else {
        it.units()
      })
  }
}

// A plain model of each measure's money after a new price, which shares no code with `reprice`.
fn shares_after(was: Plan, at: Size, price: Price, room: UnitLimit) -> List<Money> {
  var shares: List<Money> = was.measures.map(measure => measure.money)
  others = was.spent() - was.measures[at].spent()
  var units = was.measures[at].units()
  while units > room or others + price * units > was.budget { units -= 1 }
  shares[at] = price * units
  for other, measure in reverse was.measures {
    missing = shares.sum(share => share) - was.budget
    if other != at and missing > 0 { shares[other] -= min(missing, measure.leftover()) }
  }

  shares
}

type Hundreds = Int where 1 <= it <= 300

test "a new price moves money as a plain model does, and changes no other job's units" (
  changes: List<Edit>,
  slides: [(Place, Hundreds); 6],
  prices: [(Place, Hundreds, Id); 4],
) {
  var project = rival_project()
  for change in changes { project.apply(change) }
  count = project.plan.measures.size
  if count == 0 { return }
  for (place, sum) in slides {
    project.slide(project.plan.measures[place % count].offer.id, Money.units(sum * 10_000))
  }

  for (place, hundreds, room) in prices {
    before = copy project
    (at, price) = (place % count, Price(Money.units(hundreds * 10_000)))
    was = before.plan.measures[at]
    if price == was.offer.quote.price { continue }
    project.save_quote(
      was.offer,
      Quote { ..was.offer.quote, price, max_units: room },
      was.offer.job,
      project.units(),
    )
    expect project.shares() == shares_after(before.plan, at, price, room)
    expect project.saved_plans == before.saved_plans and project.plan.rivals == before.plan.rivals
    for i, now in project.plan.measures {
      had = before.plan.measures[i].units()
      expect if i == at { now.units() <= had } else { now.units() == had }
    }
  }
}
