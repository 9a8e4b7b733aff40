// The figures that the page shows for a plan.
import ./amounts { Percent, Tons, tons }
import ./office { Office }
import ./plan { Plan }
import ./sequence { Outcome, Step }

// One stair of the chart. `from` and `to` are the yearly emissions before and after its measure.
// `overlap` is the further cut that it would make alone, which earlier measures have made already.
pub data Stair { step: Step, from: Tons, to: Tons, overlap: Tons }

pub fn Stair.cut(self) -> Tons { @from - @to }

// The costs are for a year's energy and upkeep, in whole units of money.
pub type Report {
  pub readonly today: Tons,
  pub readonly stairs: List<Stair>,
  pub readonly remaining: Tons,
  pub readonly target: Tons,
  pub readonly cost_today: Int,
  pub readonly cost: Int,
  pub readonly outcome: Outcome,
}
  // The savings add up to the total cut as they're shown, and not just before they're rounded.
  claim @stairs.sum(stair => stair.from - stair.to) == @today - @remaining

pub fn Report.cut(self) -> Tons { @today - @remaining }

pub fn Report.target_cut(self) -> Tons { @today - @target }

// How far the plan falls short of the target. It's negative if the plan goes beyond it.
pub fn Report.gap(self) -> Tons { @remaining - @target }

pub fn Report.overlap(self) -> Tons { @stairs.sum(stair => stair.overlap) }

pub fn Report.new(office: Office, plan: Plan, target_cut: Percent) -> Report {
  claim result.today == tons(office.emissions())
  claim result.remaining == tons(sequence.run(office, plan).emissions(office))

  outcome = sequence.run(office, plan)
  Report {
    today: tons(office.emissions()),
    stairs: stairs_for(office, outcome.steps),
    remaining: tons(outcome.emissions(office)),
    target: target_level(office, target_cut),
    cost_today: running_cost(office, sequence.run(office, Plan(0))),
    cost: running_cost(office, outcome),
    outcome,
  }
}

spec fn is_true_to_its_step(stair: Stair, office: Office) -> Bool {
  -1_000_000 < (stair.from.units - stair.to.units) * 1_000_000 - stair.step.cut(office) < 1_000_000
}

// This rounds the levels between the stairs. Cuts that were each rounded might not add up.
fn stairs_for(office: Office, steps: [Step]) -> List<Stair> {
  claim result.size == steps.size

  // Rounding never moves more than a hundredth of a ton from one measure to another.
  claim every at, stair in result {
    stair.step == steps[at] and is_true_to_its_step(stair, office)
  }

  var stairs = List<Stair>(), level = office.emissions()
  for step in steps {
    invariant stairs.sum(stair => stair.from - stair.to) == tons(office.emissions()) - tons(level)

    cut = step.cut(office)
    overlap = tons(max(sequence.cut_alone(office, step.measure) - cut, 0))
    stairs.push(Stair { step, from: tons(level), to: tons(level - cut), overlap })
    level -= cut
  }

  stairs
}

// The yearly emissions that would just meet the target.
pub fn target_level(office: Office, target_cut: Percent) -> Tons {
  tons(office.emissions() * (1000 - target_cut.units) / 1000)
}

pub fn running_cost(office: Office, outcome: Outcome) -> Int {
  // The sum is kept in the last place of a Tariff, which is a thousandth of a cent.
  var total = outcome.left.sum(use => i128(use.amount) * office.rate(use.fuel).tariff.units)
  total += i128(outcome.drawn - outcome.supplied) * office.rate(:electricity).tariff.units
  for step in outcome.steps {
    quote = step.measure.quote
    total += i128(quote.upkeep.units) * step.measure.units() * 1000
    if quote.effect is :clean_supply(supply) { total += i128(step.supplied) * supply.tariff.units }
  }

  Int((total + 50_000) / 100_000)
}
