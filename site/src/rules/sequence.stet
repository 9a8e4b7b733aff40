// Applies the measures one after another. Each works on the energy that the earlier ones have left,
// which is how no saving is claimed twice.
import ./amounts { Carbon }
import ./office { Fuel, Office, Use }
import ./plan { Plan }
import ./quote { Measure }

// What one measure does in a year.
pub data Step {
  measure: Measure,
  // The position of the use that it works on, and how much of that use's fuel it does away with.
  use_at: Size? = none,
  saved: Size = 0,
  // The kWh that it needs in place of that fuel.
  drawn: Size = 0,
  // The kWh that it supplies in place of the grid.
  supplied: Size = 0,
}

pub fn Step.saved_from(self, at: Int) -> Int {
  if @use_at == at { @saved } else { 0 }
}

// This is negative for a switch to electricity that's dirtier than the fuel was.
pub fn Step.cut(self, office: Office) -> Carbon {
  from_fuel = if @use_at is some(at) { office.carbon(office.uses[at].fuel, @saved) } else { 0 }
  from_fuel + office.carbon(:electricity, @supplied) - office.carbon(:electricity, @drawn)
}

// The office's year with some measures in place. `left` has what remains of each use.
pub type Outcome {
  pub readonly left: List<Use>,
  pub readonly drawn: Int = 0,
  pub readonly supplied: Int = 0,
  pub readonly steps: List<Step> = [],
}

fn electric_part(use: Use) -> Int {
  if use.fuel == :electricity { use.amount } else { 0 }
}

// The kWh that still come from the grid.
pub fn Outcome.from_grid(self) -> Int { @left.sum(electric_part) + @drawn - @supplied }

// This goes by the energy that's left, and doesn't look at the steps' cuts.
pub fn Outcome.emissions(self, office: Office) -> Carbon {
  @left.sum(use => office.carbon(use.fuel, use.amount))
    + office.carbon(:electricity, @drawn)
    - office.carbon(:electricity, @supplied)
}

fn Outcome.step_for(self, measure: Measure) -> Step {
  // A measure never saves more of a use than is left of it.
  claim if result.use_at is some(at) { at < @left.size and result.saved <= @left[at].amount }

  // Money that buys no whole unit does nothing.
  claim if measure.money < measure.quote.price {
    result.saved == 0 and result.drawn == 0 and result.supplied == 0
  }

  units = measure.units()
  match measure.quote.effect {
    :use_less(saving) => {
      at = @left.find_where(use => use.id == saving.use_id) else return Step { measure }

      // A percentage has one decimal place, so its units are thousandths.
      saved = @left[at].amount * saving.percent.units * units / (1000 * measure.quote.max_units)
      Step { measure, use_at: at, saved }
    }
    :switch_fuel(switch) => {
      at = @left.find_where(use => use.id == switch.use_id) else return Step { measure }
      saved = min(@left[at].amount, switch.replaces * units)
      Step { measure, use_at: at, saved, drawn: (saved * switch.draws).ceil_div(switch.replaces) }
    }
    :clean_supply(supply) => Step { measure, supplied: min(@from_grid(), supply.supplies * units) }
  }
}

fn Outcome.apply(edit self, take step: Step) {
  if step.use_at is some(at) { @left[at].amount -= step.saved }
  @drawn += step.drawn
  @supplied += step.supplied
  @steps.push(step)
}

spec fn carbon(office: Office, fuel: Fuel, amount: Int) -> Int {
  amount * office.rate(fuel).factor.units
}

spec fn emitted(outcome: Outcome, office: Office) -> Int {
  outcome.left.sum(use => carbon(office, use.fuel, use.amount))
    + carbon(office, :electricity, outcome.drawn - outcome.supplied)
}

spec fn total_cut(steps: [Step], office: Office) -> Int { steps.sum(step => step.cut(office)) }

pub fn run(office: Office, plan: Plan) -> Outcome {
  // Every measure acts once, in the plan's order.
  claim result.steps.map(step => step.measure) == plan.measures

  // No energy is saved twice: what the measures save of a use, and what's left, make up that use.
  claim every at, use in office.uses {
    result.steps.sum(step => step.saved_from(at)) + result.left[at].amount == use.amount
  }

  // Clean power only counts against electricity that's still needed after every other measure.
  claim result.steps.sum(step => step.supplied)
    <= result.left.sum(electric_part) + result.steps.sum(step => step.drawn)

  // The measures' savings add up to the total cut.
  claim result.steps.sum(step => step.cut(office)) == office.emissions() - result.emissions(office)

  var outcome = Outcome { left: office.uses }
  for done, measure in plan.measures {
    invariant outcome.drawn == outcome.steps.sum(step => step.drawn)
    invariant outcome.supplied == outcome.steps.sum(step => step.supplied)
    invariant 0 <= outcome.supplied <= outcome.left.sum(electric_part) + outcome.drawn

    // Once clean power has been counted, no measure is left that could lower the demand.
    invariant outcome.supplied == 0
      or every i in done..plan.measures.size { plan.measures[i].quote.stage() == :clean_supply }
    invariant total_cut(outcome.steps, office) + emitted(outcome, office)
      == office.uses.sum(use => carbon(office, use.fuel, use.amount))

    outcome.apply(outcome.step_for(measure))
  }

  outcome
}

// What a measure would cut if it were the only one, which is what a supplier would promise.
pub fn cut_alone(office: Office, measure: Measure) -> Carbon {
  Outcome { left: office.uses }.step_for(measure).cut(office)
}
