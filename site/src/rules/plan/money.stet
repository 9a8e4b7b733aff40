// The budget rules: what's spent and unspent, and how money gets to a measure and back.
part of plan

// The money that hasn't been slid to any measure.
pub fn Plan.unassigned(self) -> Money { @budget - @measures.sum(measure => measure.money) }

pub fn Plan.leftovers(self) -> Money {
  claim result == total_money(@measures) - total_spent(@measures)

  @measures.sum(measure => measure.leftover())
}

pub fn Plan.spent(self) -> Money {
  // Spending never exceeds the budget.
  claim 0 <= result <= @budget
  claim result == @measures.sum(measure => measure.offer.quote.price * measure.units())

  @measures.sum(measure => measure.spent())
}

pub fn Plan.unspent(self) -> Money {
  // Every cent of the budget is either spent or shown as unspent.
  claim result >= 0 and @spent() + result == @budget

  @unassigned() + @leftovers()
}

// The most money that a measure can be given without costing another measure a unit.
pub fn Plan.reach(self, at: Size) -> Money {
  require at < @measures.size
  spec spent_by_others = total_spent(@measures) - @measures[at].spent()
  spec offer = @measures[at].offer.quote
  claim result == min(offer.price * offer.max_units, @budget - spent_by_others)

  measure = @measures[at]
  min(measure.offer.quote.full_cost(), measure.spent() + @unspent())
}

// Gives a measure the sum that's wanted, or as much of it as is in reach. Unassigned money goes
// first, and then the other measures' leftovers.
pub fn Plan.slide(edit self, at: Size, wanted: Money) {
  require at < @measures.size and wanted >= 0
  claim @budget == old @budget and @measures.size == old @measures.size and @rivals == old @rivals
  claim @measures[at].money == min(wanted, old @reach(at))
  claim @measures[at].offer == old @measures[at].offer
  claim every i, other in old @measures { i == at or buys_the_same(@measures[i], other) }

  // No other measure gains money, and they lose only what the unassigned money doesn't cover.
  claim every i, other in old @measures { i == at or @measures[i].money <= other.money }
  claim total_money(@measures)
    == min(@budget, total_money(old @measures) - old @measures[at].money + @measures[at].money)

  money = min(wanted, @reach(at))
  @measures[at].money = 0
  give_up_leftovers(edit @measures, @budget - money)
  @measures[at].money = money
}

// Gives a measure just the money for these units, or for as many whole ones as are in reach.
pub fn Plan.slide_units(edit self, at: Size, units: Int) {
  require at < @measures.size and units >= 0
  claim has_same_terms(self, old self)
  claim buys_up_to(self, at, min(units, @measures[at].offer.quote.max_units))
  claim every i, other in old @measures { i == at or buys_the_same(@measures[i], other) }
  claim every i, other in old @measures { i == at or @measures[i].money <= other.money }
  claim total_money(@measures)
    == min(@budget, total_money(old @measures) - old @measures[at].money + @measures[at].money)

  price = @measures[at].offer.quote.price
  count = min(units, @reach(at).units / price.units)
  @slide(at, price * count)
  prove @measures[at].money == price * count
  proof spend_the_same_elsewhere(@measures, old @measures, at)
}

// If the new budget is too small, leftovers are given up first, and then the last measures' units.
pub fn Plan.set_budget(edit self, budget: Funds) {
  claim @budget == budget and @measures.size == old @measures.size and @rivals == old @rivals
  claim if old @spent() <= budget {
    every i, measure in old @measures { buys_the_same(@measures[i], measure) }
  }

  // Not a cent more is taken back than the budget needs, and none is moved to another measure.
  claim total_money(@measures) == min(total_money(old @measures), budget)
  claim every i, measure in old @measures {
    @measures[i].offer == measure.offer and @measures[i].money <= measure.money
  }

  // Below what's spent, each measure keeps as much of its spending as those before it leave.
  claim if old @spent() > budget {
    every i, measure in old @measures {
      @measures[i].money == min(measure.spent(), budget - total_money(@measures[..i]))
    }
  }

  give_up_leftovers(edit @measures, budget)
  if @measures.sum(measure => measure.money) > budget { give_up_units(edit @measures, budget) }
  @budget = budget
}

// Takes leftovers back until the measures' money is within the limit, or there are none.
fn give_up_leftovers(edit measures: List<Measure>, limit: Money) {
  claim measures.size == old measures.size
  claim every i, measure in old measures { buys_the_same(measures[i], measure) }
  claim every i, measure in old measures { measures[i].money <= measure.money }
  claim total_money(measures)
    == min(total_money(old measures), max(limit, total_spent(old measures)))
  claim total_money(measures) <= limit
    or every i, measure in old measures { measures[i].money == measure.spent() }

  for at in reverse 0..measures.size {
    invariant total_money(measures) <= limit
      or every i in at..measures.size { measures[i].money == old measures[i].spent() }
    invariant min(total_money(old measures), limit)
      <= total_money(measures)
      <= total_money(old measures)

    excess = measures.sum(measure => measure.money) - limit
    if excess <= 0 { return }
    measures[at].give_up_leftover(excess)
  }
}

fn give_up_units(edit measures: List<Measure>, limit: Funds) {
  claim measures.size == old measures.size
  claim every i, measure in old measures { measures[i].offer == measure.offer }
  claim total_money(measures) == min(total_money(old measures), limit)
  claim every i, measure in old measures {
    measures[i].money == min(measure.money, limit - total_money(measures[..i]))
  }

  var available: Money = limit
  for at in 0..measures.size {
    invariant available >= 0 and total_money(measures[..at]) + available == limit
    invariant available == max(limit - total_money((old measures)[..at]), 0)

    measures[at].money = min(measures[at].money, available)
    available -= measures[at].money
  }
}

// The spec functions below define the terms that the claims use.

pub spec fn total_money(measures: [Measure]) -> Money { measures.sum(measure => measure.money) }

spec fn total_spent(measures: [Measure]) -> Money { measures.sum(measure => measure.spent()) }

pub spec fn funded(measures: [Measure]) -> [Measure] {
  measures.filter(measure => measure.money > 0)
}

// The measure has no odd money, and has these units unless the budget wouldn't cover another.
spec fn buys_up_to(pot: Plan, at: Size, units: Int) -> Bool {
  measure = pot.measures[at]
  measure.money == measure.spent()
    and measure.units() <= units
    and (measure.units() == units
      or total_spent(pot.measures) + measure.offer.quote.price > pot.budget)
}
