// Applies the measures one after another. Each works on the energy that the earlier ones have left,
// which is how no saving is claimed twice.
import ./amounts { Carbon }
import ./office { Fuel, Office, Use }
import ./plan { Plan, funded }
import ./quote { Measure }

part proofs/sequence

// What one measure does in a year.
pub data Step {
  measure: Measure,
  // The position of the use that it works on, and how much of that use's fuel it does away with.
  use_at: Size? = none,
  saved: Size = 0,
  // The kWh that it needs in place of that fuel.
  drawn: Size = 0,
  // The kWh that it supplies in place of the grid.
  supplied: Size = 0,
}

pub fn Step.saved_from(self, at: Int) -> Int {
  if @use_at == at { @saved } else { 0 }
}

// This is negative for a switch to electricity that's dirtier than the fuel was.
pub fn Step.cut(self, office: Office) -> Carbon {
  from_fuel = if @use_at is some(at) { office.carbon(office.uses[at].fuel, @saved) } else { 0 }
  from_fuel + office.carbon(:electricity, @supplied) - office.carbon(:electricity, @drawn)
}

// The office's year with some measures in place. `left` has what remains of each use.
pub type Outcome {
  pub readonly left: List<Use>,
  pub readonly drawn: Int = 0,
  pub readonly supplied: Int = 0,
  pub readonly steps: List<Step> = [],
}

fn electric_part(use: Use) -> Int {
  if use.fuel == :electricity { use.amount } else { 0 }
}

// The kWh that still come from the grid.
pub fn Outcome.from_grid(self) -> Int { @left.sum(electric_part) + @drawn - @supplied }

// This goes by the energy that's left, and doesn't look at the steps' cuts.
pub fn Outcome.emissions(self, office: Office) -> Carbon {
  claim result == emitted(self, office)

  @left.sum(use => office.carbon(use.fuel, use.amount))
    + office.carbon(:electricity, @drawn)
    - office.carbon(:electricity, @supplied)
}

// A step works on the use that its quote names, and on none only if there's no such use.
spec fn has_quoted_use(step: Step, uses: [Use]) -> Bool {
  match step.use_at {
    some(at) => at < uses.size and uses[at].id == step.measure.offer.quote.use_id()
    none => every use in uses { use.id != step.measure.offer.quote.use_id() }
  }
}

// A step does what its whole units are quoted to do, with the energy that's `left` for it. A saving
// is rounded down, and a draw up.
spec fn has_quoted_size(step: Step, left: Int) -> Bool {
  opaque

  Step { measure, use_at, saved, drawn, supplied } = step
  units = measure.units()
  match measure.offer.quote.effect {
    :clean_supply(supply) =>
      supplied == min(left, supply.supplies * units) and saved == 0 and drawn == 0
    _ if use_at is none => saved == 0 and drawn == 0 and supplied == 0
    :use_less(saving) => saved
        == left * saving.percent.units * units / (1000 * measure.offer.quote.max_units)
      and drawn == 0
      and supplied == 0
    :switch_fuel(switch) => saved == min(left, switch.replaces * units)
      and (drawn - 1) * switch.replaces < saved * switch.draws <= drawn * switch.replaces
      and supplied == 0
  }
}

fn Outcome.step_for(self, measure: Measure) -> Step {
  claim result.measure == measure and has_quoted_use(result, @left)
  claim match result.use_at {
    some(at) => has_quoted_size(result, @left[at].amount)
    none => has_quoted_size(result, @left.sum(electric_part) + @drawn - @supplied)
  }

  // A measure never saves more of a use than is left of it.
  claim if result.use_at is some(at) { at < @left.size and result.saved <= @left[at].amount }

  // Money that buys no whole unit does nothing.
  claim if measure.money < measure.offer.quote.price {
    result.saved == 0 and result.drawn == 0 and result.supplied == 0
  }

  units = measure.units()
  match measure.offer.quote.effect {
    :use_less(saving) => {
      at = @left.find_where(use => use.id == saving.use_id) else return Step { measure }

      // A percentage has one decimal place, so its units are thousandths.
      saved =
        @left[at].amount * saving.percent.units * units / (1000 * measure.offer.quote.max_units)
      Step { measure, use_at: at, saved }
    }
    :switch_fuel(switch) => {
      at = @left.find_where(use => use.id == switch.use_id) else return Step { measure }
      saved = min(@left[at].amount, switch.replaces * units)
      Step { measure, use_at: at, saved, drawn: (saved * switch.draws).ceil_div(switch.replaces) }
    }
    :clean_supply(supply) => Step { measure, supplied: min(@from_grid(), supply.supplies * units) }
  }
}

fn Outcome.apply(edit self, take step: Step) {
  if step.use_at is some(at) { @left[at].amount -= step.saved }
  @drawn += step.drawn
  @supplied += step.supplied
  @steps.push(step)
}

spec fn carbon(office: Office, fuel: Fuel, amount: Int) -> Int {
  amount * office.rate(fuel).factor.units
}

spec fn emitted(outcome: Outcome, office: Office) -> Int {
  outcome.left.sum(use => carbon(office, use.fuel, use.amount))
    + carbon(office, :electricity, outcome.drawn - outcome.supplied)
}

spec fn total_cut(steps: [Step], office: Office) -> Int { steps.sum(step => step.cut(office)) }

// What these steps leave of one use.
spec fn use_after(steps: [Step], office: Office, at: Int) -> Int {
  office.uses[at].amount - steps.sum(step => step.saved_from(at))
}

// The kWh that the grid still supplies after these steps.
spec fn grid_after(steps: [Step], office: Office) -> Int {
  office.uses.sum(electric_part)
    + steps.sum(step => step.drawn - step.supplied - electricity_saved(step, office))
}

spec fn electricity_saved(step: Step, office: Office) -> Int {
  if step.use_at is some(at) and office.uses[at].fuel == :electricity { step.saved } else { 0 }
}

spec fn acts_as_quoted(step: Step, earlier: [Step], office: Office) -> Bool {
  has_quoted_use(step, office.uses) and match step.use_at {
    some(at) => has_quoted_size(step, use_after(earlier, office, at))
    none => has_quoted_size(step, grid_after(earlier, office))
  }
}

pub fn run(office: Office, plan: Plan) -> Outcome {
  // Every measure acts once, in the plan's order.
  claim result.steps.map(step => step.measure) == plan.measures

  // Each does just what its quote says, to the energy that the earlier ones have left.
  claim every i, step in result.steps { acts_as_quoted(step, result.steps[..i], office) }

  // Only a use's amount changes, so what's left is counted at its own fuel's factor and price.
  claim result.left.size == office.uses.size
  claim every at, use in office.uses {
    result.left[at] == Use { ..use, amount: result.left[at].amount }
  }

  claim result.drawn == result.steps.sum(step => step.drawn)
  claim result.supplied == result.steps.sum(step => step.supplied)

  // No energy is saved twice: what the measures save of a use, and what's left, make up that use.
  claim every at, use in office.uses {
    result.steps.sum(step => step.saved_from(at)) + result.left[at].amount == use.amount
  }

  // Clean power only counts against electricity that's still needed after every other measure.
  claim result.steps.sum(step => step.supplied)
    <= result.left.sum(electric_part) + result.steps.sum(step => step.drawn)

  // The measures' savings add up to the total cut.
  claim result.steps.sum(step => step.cut(office)) == office.emissions() - result.emissions(office)

  // However much is bought, a plan never cuts more than the office emits.
  claim result.emissions(office) >= 0

  var outcome = Outcome { left: office.uses }
  for done, measure in plan.measures {
    invariant outcome.drawn == outcome.steps.sum(step => step.drawn)
    invariant outcome.supplied == outcome.steps.sum(step => step.supplied)
    invariant 0 <= outcome.supplied <= outcome.left.sum(electric_part) + outcome.drawn

    // Once clean power has been counted, no measure is left that could lower the demand.
    invariant outcome.supplied == 0 or every i in done..plan.measures.size {
      plan.measures[i].offer.quote.stage() == :clean_supply
    }

    invariant total_cut(outcome.steps, office) + emitted(outcome, office)
      == office.uses.sum(use => carbon(office, use.fuel, use.amount))
    invariant every at, use in outcome.left { use.amount == use_after(outcome.steps, office, at) }
    invariant outcome.left.sum(electric_part) + outcome.drawn - outcome.supplied
      == grid_after(outcome.steps, office)
    invariant every i, step in outcome.steps { acts_as_quoted(step, outcome.steps[..i], office) }

    next = outcome.step_for(measure)
    prove acts_as_quoted(next, outcome.steps, office)
    spec earlier = outcome.steps
    outcome.apply(next)
    prove every i in 0..=earlier.size { identical(outcome.steps[..i], earlier[..i]) }
  }

  proof electricity_is_part_of_the_whole(office, outcome.left)
  outcome
}

// What a measure would cut if it were the only one, which is what a supplier would promise.
pub fn cut_alone(office: Office, measure: Measure) -> Carbon {
  claim any step: Step {
    step.measure == measure and acts_as_quoted(step, [], office) and result == step.cut(office)
  }

  Outcome { left: office.uses }.step_for(measure).cut(office)
}
