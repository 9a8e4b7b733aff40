// The figures that the page shows for a plan.
import ./amounts { Percent, Share, Tons, Years, tons }
import ./office { Fuel, Office }
import ./plan { Plan, funded }
import ./sequence { Outcome, Step }

part proofs/report

// One stair of the chart. `from` and `to` are the yearly emissions before and after its measure.
// `overlap` is the further cut that it would make alone, which earlier measures have made already.
pub data Stair { step: Step, from: Tons, to: Tons, overlap: Tons }

pub fn Stair.cut(self) -> Tons {
  // A stair's label is its height, so the labels add up as Report claims that the heights do.
  claim @to + result == @from

  @from - @to
}

// The costs are for a year's energy and upkeep, in whole units of money.
pub type Report {
  pub readonly today: Tons,
  pub readonly stairs: List<Stair>,
  pub readonly remaining: Tons,
  pub readonly target: Tons,
  pub readonly cost_today: Int,
  pub readonly cost: Int,
  pub readonly outcome: Outcome,
}
  // The savings add up to the total cut as they're shown, and not just before they're rounded.
  claim @stairs.sum(stair => stair.from - stair.to) == @today - @remaining
  // The chart has no gaps: its stairs lead all the way from today's level to what remains.
  claim leads_from(@today, @stairs) and level_after(@today, @stairs) == @remaining

// The first stair starts at this level, and each other one where the last ended.
spec fn leads_from(start: Tons, stairs: [Stair]) -> Bool {
  every at, stair in stairs {
    stair.from == if at == 0 { start } else { stairs[at - 1].to }
  }
}

spec fn level_after(start: Tons, stairs: [Stair]) -> Tons { stairs.last()?.to else start }

pub fn Report.cut(self) -> Tons { @today - @remaining }

// The tons that are cut or added, as a percentage of today's. Both are taken as they're shown.
pub fn Report.share_of_today(self) -> Share {
  // It's the nearest tenth, and a half goes up. A percentage's units are thousandths.
  spec error = result.units * @today.units - (@today.units - @remaining.units).abs() * 1000
  claim if @today > 0 { -@today.units < 2 * error <= @today.units } else { result == 0 }

  // A plan that adds no carbon is never said to cut more than all of it, or less than none.
  claim if 0 <= @remaining <= @today { 0 <= result <= 100 }

  Share.units(ratio(i128(@cut().abs().units) * 1000, @today.units) else 0)
}

pub fn Report.target_cut(self) -> Tons {
  claim @target + result == @today

  @today - @target
}

// How far the plan falls short of the target. It's negative if the plan goes beyond it.
pub fn Report.gap(self) -> Tons { @remaining - @target }

pub fn Report.overlap(self) -> Tons { @stairs.sum(stair => stair.overlap) }

pub fn Report.new(office: Office, plan: Plan, target_cut: Percent) -> Report {
  claim result.today == tons(office.emissions())
  claim result.remaining == tons(sequence.run(office, plan).emissions(office))

  // The chart and the ledger show this plan's own steps, and each stair is as tall as its cut.
  claim result.outcome == sequence.run(office, plan)
  claim result.stairs.map(stair => stair.step) == result.outcome.steps
  claim every stair in result.stairs {
    is_true_to_its_step(stair, office) and has_true_overlap(stair, office)
  }

  claim result.target == target_level(office, target_cut)
  claim result.cost == running_cost(office, result.outcome)
  claim rounds_to(office.uses.sum(use => bill(office, use.fuel, use.amount)), result.cost_today)

  // A target never allows more than today's emissions, or asks for less than none.
  claim 0 <= result.target <= result.today

  outcome = sequence.run(office, plan)
  Report {
    today: tons(office.emissions()),
    stairs: stairs_for(office, outcome.steps),
    remaining: tons(outcome.emissions(office)),
    target: target_level(office, target_cut),
    cost_today: running_cost(office, sequence.run(office, Plan(0))),
    cost: running_cost(office, outcome),
    outcome,
  }
}

spec fn is_true_to_its_step(stair: Stair, office: Office) -> Bool {
  -1_000_000 < (stair.from.units - stair.to.units) * 1_000_000 - stair.step.cut(office) < 1_000_000
}

spec fn is_nearest(shown: Tons, carbon: Int) -> Bool {
  -500_000 < shown.units * 1_000_000 - carbon <= 500_000
}

spec fn has_true_overlap(stair: Stair, office: Office) -> Bool {
  lost = max(sequence.cut_alone(office, stair.step.measure) - stair.step.cut(office), 0)
  is_nearest(stair.overlap, lost)
}

// This rounds the levels between the stairs. Cuts that were each rounded might not add up.
fn stairs_for(office: Office, steps: [Step]) -> List<Stair> {
  claim result.size == steps.size
  claim leads_from(tons(office.emissions()), result)
  spec end = office.emissions() - steps.sum(step => step.cut(office))
  claim if result.last() is some(last) { is_nearest(last.to, end) }
  claim result.sum(stair => stair.from - stair.to)
    == tons(office.emissions()) - level_after(tons(office.emissions()), result)
  claim every stair in result { has_true_overlap(stair, office) }

  // Rounding never moves more than a hundredth of a ton from one measure to another.
  claim every at, stair in result {
    stair.step == steps[at] and is_true_to_its_step(stair, office)
  }

  var stairs = List<Stair>(), level = office.emissions()
  for done, step in steps {
    invariant stairs.sum(stair => stair.from - stair.to) == tons(office.emissions()) - tons(level)
    invariant level_after(tons(office.emissions()), stairs) == tons(level)
    invariant level == office.emissions() - steps[..done].sum(it => it.cut(office))

    cut = step.cut(office)
    overlap = tons(max(sequence.cut_alone(office, step.measure) - cut, 0))
    stairs.push(Stair { step, from: tons(level), to: tons(level - cut), overlap })
    level -= cut
  }

  stairs
}

// The yearly emissions that would just meet the target.
pub fn target_level(office: Office, target_cut: Percent) -> Tons {
  // It's today's emissions less the percentage, to the nearest hundredth of a ton. Both sides are
  // in thousandths of Carbon's unit, since a percentage's units are thousandths.
  spec exact = office.emissions() * 1000 - office.emissions() * target_cut.units
  claim (result.units * 1_000_000_000 - exact).abs() <= 500_000_000

  tons(office.emissions() * (1000 - target_cut.units) / 1000)
}

// These costs are in thousandths of a cent.
spec fn bill(office: Office, fuel: Fuel, amount: Int) -> Int {
  amount * office.rate(fuel).tariff.units
}

spec fn upkeep(step: Step) -> Int {
  step.measure.offer.quote.upkeep.units * step.measure.units() * 1000
}

spec fn clean_power_bill(step: Step) -> Int {
  match step.measure.offer.quote.effect {
    :clean_supply(supply) => step.supplied * supply.tariff.units
    else => 0
  }
}

spec fn rounds_to(cost: Int, whole_money: Int) -> Bool {
  -50_000 < whole_money * 100_000 - cost <= 50_000
}

// The bills for the energy that's left, with clean power at its own price, and the upkeep.
spec fn all_bills(office: Office, outcome: Outcome) -> Int {
  outcome.left.sum(use => bill(office, use.fuel, use.amount))
    + bill(office, :electricity, outcome.drawn - outcome.supplied)
    + outcome.steps.sum(step => upkeep(step) + clean_power_bill(step))
}

pub fn running_cost(office: Office, outcome: Outcome) -> Int {
  claim rounds_to(all_bills(office, outcome), result)

  Int((exact_cost(office, outcome) + 50_000).floor_div(100_000))
}

// The sum is kept in the last place of a Tariff, which is a thousandth of a cent.
fn exact_cost(office: Office, outcome: Outcome) -> i128 {
  claim result == all_bills(office, outcome)

  var total = outcome.left.sum(use => i128(use.amount) * office.rate(use.fuel).tariff.units)
  total += i128(outcome.drawn - outcome.supplied) * office.rate(:electricity).tariff.units
  for step in outcome.steps {
    quote = step.measure.offer.quote
    total += i128(quote.upkeep.units) * step.measure.units() * 1000
    if quote.effect is :clean_supply(supply) { total += i128(step.supplied) * supply.tariff.units }
  }

  total
}

// It's the nearest whole number to `cost / gain`, or none if nothing is gained.
spec fn is_ratio(shown: Int?, cost: Int, gain: Int) -> Bool {
  match shown {
    some(nearest) => gain > 0 and 2 * (nearest * gain - cost).abs() <= gain
    none => gain <= 0
  }
}

fn ratio(cost: i128, gain: i128) -> Int? {
  if gain > 0 { Int((cost + gain / 2) / gain) } else { none }
}

// What's spent for each ton of the yearly cut, in whole units of money.
pub fn Stair.cost_per_ton(self, office: Office) -> Int? {
  // A cent for each hundredth of a ton, which is a million of Carbon's units, comes to the same.
  claim is_ratio(result, @step.measure.spent().units * 1_000_000, @step.cut(office))

  ratio(@step.measure.spent().units * 1_000_000, @step.cut(office))
}

// How long the fall in running cost takes to repay what's spent.
pub fn payback(office: Office, plan: Plan) -> Years? {
  spec fall = office.uses.sum(use => bill(office, use.fuel, use.amount))
    - all_bills(office, sequence.run(office, plan))

  // The answer is in tenths of a year, and the fall in thousandths of a cent.
  claim is_ratio(result?.units, plan.spent().units * 10_000, fall)

  before = exact_cost(office, sequence.run(office, Plan(0)))
  after = exact_cost(office, sequence.run(office, plan))
  Years.units(try ratio(plan.spent().units * 10_000, before - after))
}
