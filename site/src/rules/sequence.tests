import ./quote { Quote, Switch }
import ./samples { buying, heat_pump, insulation, lamps, small_office, solar }

const ton = 100_000_000

fn cuts_in_tons(office: Office, plan: Plan) -> List<F64> {
  run(office, plan).steps.map(step => F64(Int(step.cut(office))) / F64(ton))
}

test "two savings of 40% come to 64%, and not 80%" {
  plan = buying([(insulation, 4), (insulation, 4)])
  expect cuts_in_tons(small_office(), plan) == [20.0, 12.0]
  expect cut_alone(small_office(), plan.measures[1]) == 20 * ton
}

test "some of a quote's units save their share of its percentage" {
  expect cuts_in_tons(small_office(), buying([(insulation, 1)])) == [5.0]
}

test "heat pumps only replace the gas that insulation leaves, whichever was entered first" {
  plan = buying([(heat_pump, 2), (insulation, 4)])
  outcome = run(small_office(), plan)
  expect outcome.steps.map(step => step.saved) == [4000, 6000]
  expect outcome.drawn == 36_000 and outcome.left[0].amount == 0
  expect cuts_in_tons(small_office(), plan) == [20.0, 12.0]
}

test "solar gets nothing for the power that lamps have saved" {
  plan = buying([(solar, 2), (lamps, 2)])
  expect cuts_in_tons(small_office(), plan) == [5.0, 5.0]
  expect run(small_office(), plan).from_grid() == 0
}

test "solar can supply what a heat pump draws" {
  plan = buying([(solar, 3), (heat_pump, 1)])
  expect cuts_in_tons(small_office(), plan) == [8.0, 18.0]
  expect run(small_office(), plan).emissions(small_office()) == 34 * ton
}

test "a switch to a dirty grid adds carbon" {
  var office = small_office()
  office.rates[:electricity].factor = 1
  expect cuts_in_tons(office, buying([(heat_pump, 1)])) == [-4.0]
}

test "measures do nothing for an office that uses nothing" {
  expect cuts_in_tons(Office {}, buying([(lamps, 1), (heat_pump, 1), (solar, 1)]))
    == [0.0, 0.0, 0.0]
}

test "energy is never rounded in a measure's favor" {
  var office = small_office()
  office.uses[0].amount = 19
  thirds = Quote {
    ..heat_pump,
    effect: :switch_fuel(Switch { use_id: 1, replaces: 54, draws: 100 }),
  }

  outcome = run(office, buying([(insulation, 1), (thirds, 1)]))
  expect outcome.steps.map(step => step.saved) == [1, 18] and outcome.drawn == 34
}

test "money that's a cent short of another unit adds nothing to a cut" {
  offer = each(insulation, heat_pump, solar)
  var plan = buying([(offer, 1)])
  of_one_unit = cuts_in_tons(small_office(), plan)
  plan.slide(0, offer.price * 2 - 0.01)
  expect cuts_in_tons(small_office(), plan) == of_one_unit
}
