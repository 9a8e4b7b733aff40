// One pot of money, divided among the measures. Only this file can change a plan.
import json { Json }
import ./amounts { Capacity, Funds, Money }
import ./quote { Measure, Offer, Quote, Stage }

// Each job has one measure, which is its chosen quote. Its other quotes are among the rivals, which
// are in no order and can hold no money.
pub type Plan {
  pub readonly budget: Funds,
  pub readonly measures: List<Measure>,
  pub readonly rivals: List<Offer> = [],
}
  claim total_money(@measures) <= @budget
  // The measures are in the order in which they act.
  // allow(slow-guard): an office has a few dozen quotes at most.
  claim every later in 0..@measures.size {
    every earlier in 0..later {
      stage_rank(@measures[earlier]) <= stage_rank(@measures[later])
    }
  }
  // An id names one measure, so an edit or an order can't land on another.
  // allow(slow-guard): an office has a few dozen quotes at most.
  claim every later in 0..@measures.size {
    every earlier in 0..later { @measures[earlier].id != @measures[later].id }
  }
  // No plan buys from two quotes of one job.
  // allow(slow-guard): an office has a few dozen quotes at most.
  claim every later in 0..@measures.size {
    every earlier in 0..later { @measures[earlier].job() != @measures[later].job() }
  }
  // A rival has an id of its own too.
  // allow(slow-guard): an office has a few dozen quotes at most.
  claim every later in 0..@rivals.size {
    every earlier in 0..later { @rivals[earlier].id != @rivals[later].id }
  }
  // allow(slow-guard): an office has a few dozen quotes at most.
  claim every rival in @rivals {
    every measure in @measures { measure.id != rival.id }
  }
  // Every job has a chosen quote, and none mixes stages.
  // allow(slow-guard): an office has a few dozen quotes at most.
  claim every rival in @rivals { has_job(@measures, rival.job, rival.quote.stage()) }

// Saved text that breaks those claims doesn't read as a Plan.
pub Plan is Json { omits_defaults = true }

pub fn has_job(measures: [Measure], job: Int, stage: Stage) -> Bool {
  measures.any(measure => measure.job() == job and measure.quote.stage() == stage)
}

pub spec fn total_money(measures: [Measure]) -> Money { measures.sum(measure => measure.money) }

spec fn total_spent(measures: [Measure]) -> Money { measures.sum(measure => measure.spent()) }

pub spec fn funded(measures: [Measure]) -> [Measure] {
  measures.filter(measure => measure.money > 0)
}

fn stage_rank(measure: Measure) -> Int { Int(measure.quote.stage()) }

// Plan's claim would hold for any order of the stages, so this spells out the one that's meant.
pub proof fn acts_in_sequence(pot: Plan, earlier: Size, later: Size) {
  require earlier < later < pot.measures.size

  spec first = pot.measures[earlier].quote.effect
  spec second = pot.measures[later].quote.effect
  claim if second is :use_less(_) { first is :use_less(_) }
  claim if first is :clean_supply(_) { second is :clean_supply(_) }
}

pub spec fn has_same_quote(a: Measure, b: Measure) -> Bool {
  a.id == b.id and a.job_id == b.job_id and a.quote == b.quote
}

pub spec fn buys_the_same(a: Measure, b: Measure) -> Bool {
  has_same_quote(a, b) and a.units() == b.units()
}

// These plans differ only in how the money is divided.
pub spec fn has_same_terms(a: Plan, b: Plan) -> Bool {
  a.budget == b.budget
    and a.rivals == b.rivals
    and a.measures.size == b.measures.size
    and every at, measure in a.measures { has_same_quote(measure, b.measures[at]) }
}

// Apart from the one with this id, no measure has come, gone, changed or passed another.
spec fn keeps_others(now: [Measure], was: [Measure], id: Int) -> Bool {
  (every measure in was { measure.id == id or now.has(measure) })
    and (every measure in now { measure.id == id or was.has(measure) })
    and every j, later in now {
      every i in 0..j {
        now[i].id == id or later.id == id or appears_before(was, now[i], later)
      }
    }
}

pub fn Plan.new(budget: Funds) -> Plan { Plan { budget, measures: [] } }

pub fn Plan.position_of(self, id: Int) -> Size? {
  @measures.find_where(measure => measure.id == id)
}

// Every quote: the chosen ones in their order, and then the rivals.
pub fn Plan.offers(self) -> List<Offer> { @measures.map(measure => measure.offer()) + @rivals }

pub fn Plan.holds(self, offer: Offer) -> Bool {
  @rivals.has(offer) or @measures.any(measure => measure.offer() == offer)
}

// The oldest comes first.
pub fn Plan.rivals_for(self, job: Int) -> List<Offer> {
  claim every rival: Offer {
    result.has(rival) == (@rivals.has(rival) and rival.job == job)
  }

  claim every at in 1..result.size { result[at - 1].id <= result[at].id }

  @rivals.filter(rival => rival.job == job).sorted_by(rival => rival.id)
}

// The money that hasn't been slid to any measure.
pub fn Plan.unassigned(self) -> Money { @budget - @measures.sum(measure => measure.money) }

pub fn Plan.leftovers(self) -> Money {
  claim result == total_money(@measures) - total_spent(@measures)

  @measures.sum(measure => measure.leftover())
}

pub fn Plan.spent(self) -> Money {
  // Spending never exceeds the budget.
  claim 0 <= result <= @budget
  claim result == @measures.sum(measure => measure.quote.price * measure.units())

  @measures.sum(measure => measure.spent())
}

pub fn Plan.unspent(self) -> Money {
  // Every cent of the budget is either spent or shown as unspent.
  claim result >= 0 and @spent() + result == @budget

  @unassigned() + @leftovers()
}

// The most money that a measure can be given without costing another measure a unit.
pub fn Plan.reach(self, at: Size) -> Money {
  require at < @measures.size
  spec spent_by_others = total_spent(@measures) - @measures[at].spent()
  spec offer = @measures[at].quote
  claim result == min(offer.price * offer.max_units, @budget - spent_by_others)

  measure = @measures[at]
  min(measure.quote.full_cost(), measure.spent() + @unspent())
}

// Gives a measure the sum that's wanted, or as much of it as is in reach. Unassigned money goes
// first, and then the other measures' leftovers.
pub fn Plan.slide(edit self, at: Size, wanted: Money) {
  require at < @measures.size and wanted >= 0
  claim @budget == old @budget and @measures.size == old @measures.size and @rivals == old @rivals
  claim @measures[at].money == min(wanted, old @reach(at))
  claim has_same_quote(@measures[at], old @measures[at])
  claim every i, other in old @measures { i == at or buys_the_same(@measures[i], other) }

  // No other measure gains money, and they lose only what the unassigned money doesn't cover.
  claim every i, other in old @measures { i == at or @measures[i].money <= other.money }
  claim total_money(@measures)
    == min(@budget, total_money(old @measures) - old @measures[at].money + @measures[at].money)

  money = min(wanted, @reach(at))
  @measures[at].money = 0
  give_up_leftovers(edit @measures, @budget - money)
  @measures[at].money = money
}

// If the new budget is too small, leftovers are given up first, and then the last measures' units.
pub fn Plan.set_budget(edit self, budget: Funds) {
  claim @budget == budget and @measures.size == old @measures.size and @rivals == old @rivals
  claim if old @spent() <= budget {
    every i, measure in old @measures { buys_the_same(@measures[i], measure) }
  }

  // Not a cent more is taken back than the budget needs, and none is moved to another measure.
  claim total_money(@measures) == min(total_money(old @measures), budget)
  claim every i, measure in old @measures {
    has_same_quote(@measures[i], measure) and @measures[i].money <= measure.money
  }

  // Below what's spent, each measure keeps as much of its spending as those before it leave.
  claim if old @spent() > budget {
    every i, measure in old @measures {
      @measures[i].money == min(measure.spent(), budget - total_money(@measures[..i]))
    }
  }

  give_up_leftovers(edit @measures, budget)
  if @measures.sum(measure => measure.money) > budget { give_up_units(edit @measures, budget) }
  @budget = budget
}

// Takes leftovers back until the measures' money is within the limit, or there are none.
fn give_up_leftovers(edit measures: List<Measure>, limit: Money) {
  claim measures.size == old measures.size
  claim every i, measure in old measures { buys_the_same(measures[i], measure) }
  claim every i, measure in old measures { measures[i].money <= measure.money }
  claim total_money(measures)
    == min(total_money(old measures), max(limit, total_spent(old measures)))
  claim total_money(measures) <= limit
    or every i, measure in old measures { measures[i].money == measure.spent() }

  for at in reverse 0..measures.size {
    invariant total_money(measures) <= limit
      or every i in at..measures.size { measures[i].money == old measures[i].spent() }
    invariant min(total_money(old measures), limit)
      <= total_money(measures)
      <= total_money(old measures)

    excess = measures.sum(measure => measure.money) - limit
    if excess <= 0 { return }
    measures[at].give_up_leftover(excess)
  }
}

fn give_up_units(edit measures: List<Measure>, limit: Funds) {
  claim measures.size == old measures.size
  claim every i, measure in old measures { has_same_quote(measures[i], measure) }
  claim total_money(measures) == min(total_money(old measures), limit)
  claim every i, measure in old measures {
    measures[i].money == min(measure.money, limit - total_money(measures[..i]))
  }

  var available: Money = limit
  for at in 0..measures.size {
    invariant available >= 0 and total_money(measures[..at]) + available == limit
    invariant available == max(limit - total_money((old measures)[..at]), 0)

    measures[at].money = min(measures[at].money, available)
    available -= measures[at].money
  }
}

// Changes the chosen quote that has this id, which keeps its money, up to the cost of all its
// units. If there's none, this adds a job with no money yet, which may be given an id of its own.
pub fn Plan.put_quote(edit self, id: Int, quote: Quote, job_id: Int? = none) {
  proved require job_id != id and @rivals.all(rival => rival.id != id)
  proved require match @position_of(id) {
    some(at) =>
      @rivals.all(it => it.job != @measures[at].job() or it.quote.stage() == quote.stage())
    none => @measures.all(measure => measure.job() != (job_id else id))
  }

  claim @budget == old @budget and keeps_others(@measures, old @measures, id)
  claim @rivals == old @rivals
  spec had = (old @measures).first_where(measure => measure.id == id)?.money else 0
  claim any measure in @measures {
    measure.id == id and measure.quote == quote and measure.money == min(had, quote.full_cost())
  }

  claim total_money(@measures) == total_money(old @measures) - had + min(had, quote.full_cost())

  // A new quote comes last in its stage, and one that stays in its stage keeps its place.
  claim if old @position_of(id) is none {
    @measures.has(Measure { id, quote, job_id }) and is_placed(@measures, id, none)
  }

  claim every at, measure in old @measures {
    if measure.id == id and measure.quote.stage() == quote.stage() {
      @measures[at].id == id and has_same_places(self, old self)
    }
  }

  if @position_of(id) is some(at) {
    money = min(@measures[at].money, quote.full_cost())
    @measures[at] = Measure { ..@measures[at], quote, money }
  } else {
    @measures.push(Measure { id, quote, job_id })
  }

  prove keeps_others(@measures, old @measures, id)
  spec unsorted = @measures
  sort_by_stage(edit @measures)
  proof sorting_keeps_others(@measures, unsorted, old @measures, id)
  prove if old @position_of(id) is none { is_placed(@measures, id, none) } by {
    sorting_keeps_place(@measures, unsorted, id, none)
  }
}

// Sets how much fuel each unit of a switch replaces.
pub fn Plan.set_capacity(edit self, at: Size, replaces: Capacity) {
  require at < @measures.size

  if edit @measures[at].quote.effect is :switch_fuel(switch) { switch.replaces = replaces }
}

pub fn Plan.set_rival_capacity(edit self, at: Size, replaces: Capacity) {
  require at < @rivals.size

  if edit @rivals[at].quote.effect is :switch_fuel(switch) { switch.replaces = replaces }
}

// The plan has this quote in place of any with its id. It has gained and lost no other, and the
// other chosen quotes are still chosen, with their money.
pub spec fn has_taken(now: Plan, was: Plan, offer: Offer) -> Bool {
  now.budget == was.budget
    and now.holds(offer)
    and (every measure in was.measures { measure.id == offer.id or now.measures.has(measure) })
    and every other: Offer {
      now.holds(other) == if other.id == offer.id { other == offer } else { was.holds(other) }
    }
}

// Adds a rival, or if there's no such job, a job at the end of its stage.
pub fn Plan.add(edit self, offer: Offer) {
  proved require @position_of(offer.id) is none and @rivals.all(rival => rival.id != offer.id)
  proved require @measures.all(
    it => it.job() != offer.job or it.quote.stage() == offer.quote.stage()
  )
  claim has_taken(self, old self, offer) and keeps_others(@measures, old @measures, offer.id)
  claim if has_job(old @measures, offer.job, offer.quote.stage()) {
    @measures == old @measures and @rivals == old @rivals + [offer]
  } else {
    @rivals == old @rivals
      and @measures.has(offer.as_chosen())
      and is_placed(@measures, offer.id, none)
  }

  if has_job(@measures, offer.job, offer.quote.stage()) {
    @rivals.push(offer)
  } else {
    @put_quote(offer.id, offer.quote, job_id: offer.as_chosen().job_id)
  }
}

// Changes a quote where it is, whether it's chosen or a rival.
pub fn Plan.change_quote(edit self, offer: Offer, quote: Quote) {
  proved require @holds(offer)
  proved require quote.stage() == offer.quote.stage()
    or @rivals.all(rival => rival.job != offer.job)
  claim has_taken(self, old self, Offer { ..offer, quote })
  claim every was in old @measures {
    was.id != offer.id
      or @measures.has(Measure { ..was, quote, money: min(was.money, quote.full_cost()) })
  }

  claim if (old @rivals).has(offer) { @measures == old @measures }

  if @rivals.find(offer) is some(at) {
    @rivals[at].quote = quote
  } else {
    @put_quote(offer.id, quote)
  }
}

// The measure has this quote, and just the money for the units that it had, as far as its room and
// the budget allow. The others lose only leftovers, and only once nothing is unassigned.
pub spec fn is_repriced(now: Plan, was: Plan, had: Measure, quote: Quote) -> Bool {
  now.budget == was.budget
    and now.rivals == was.rivals
    and (quote.stage() != had.quote.stage() or has_same_places(now, was))
    and (any at, measure in now.measures {
      has_same_quote(measure, Measure { ..had, quote, money: 0 })
        and buys_up_to(now, at, min(had.units(), quote.max_units))
        and total_money(now.measures)
          == min(was.budget, total_money(was.measures) - had.money + measure.money)
    })
    and every other in was.measures {
      other.id == had.id
        or any it in now.measures { buys_the_same(it, other) and it.money <= other.money }
    }
}

pub spec fn buys_no_more(now: Plan, was: Plan) -> Bool {
  every measure in now.measures {
    measure.units() == 0 or any had in was.measures {
      had.job() == measure.job() and measure.units() <= had.units()
    }
  }
}

// Changes a chosen quote, and gives it just the money for the units that it had, as far as its room
// and the money in reach allow.
pub fn Plan.reprice(edit self, was: Measure, quote: Quote) {
  proved require @measures.has(was)
  proved require quote.stage() == was.quote.stage() or @rivals.all(rival => rival.job != was.job())
  claim is_repriced(self, old self, was, quote)
  claim buys_no_more(self, old self)
  claim every offer: Offer {
    @holds(offer)
      == if offer.id == was.id {
        offer == Offer { ..was.offer(), quote }
      } else {
        (old self).holds(offer)
      }
  }

  @put_quote(was.id, quote)
  at = @position_of(was.id) else panic("a changed quote is still chosen")
  spec edited = self
  @slide_units(at, min(was.units(), quote.max_units))
  proof sliding_keeps_offers(self, edited)
}

// The position of this rival's job among the measures.
pub fn Plan.place_for(self, rival_at: Size) -> Size {
  require rival_at < @rivals.size
  claim result < @measures.size and @measures[result].job() == @rivals[rival_at].job

  job = @rivals[rival_at].job
  @measures.find_where(measure => measure.job() == job) else panic("every job has a chosen quote")
}

// A rival takes its job's place with no money, and the quote that was there becomes a rival.
pub fn Plan.swap_in(edit self, at: Size, rival_at: Size) {
  require at < @measures.size and rival_at < @rivals.size
  require @measures[at].job() == @rivals[rival_at].job
  claim has_same_offers(self, old self) and has_same_places(self, old self)

  displaced = @measures[at].offer()
  @measures[at] = @rivals[rival_at].as_chosen()
  @rivals[rival_at] = displaced
}

// These plans have the same quotes in the same jobs, whichever are chosen.
pub spec fn has_same_offers(a: Plan, b: Plan) -> Bool {
  a.budget == b.budget and every offer: Offer { a.holds(offer) == b.holds(offer) }
}

pub spec fn has_same_places(a: Plan, b: Plan) -> Bool {
  a.measures.size == b.measures.size
    and every at, measure in a.measures { measure.job() == b.measures[at].job() }
}

// How many of a rival's units make up the share of its job that's now bought, rounded up.
pub fn Plan.share_for(self, rival_at: Size) -> Int {
  require rival_at < @rivals.size
  spec now = @measures[@place_for(rival_at)]
  claim (result - 1) * now.quote.max_units
    < now.units() * @rivals[rival_at].quote.max_units
    <= result * now.quote.max_units

  chosen = @measures[@place_for(rival_at)]
  (chosen.units() * @rivals[rival_at].quote.max_units).ceil_div(chosen.quote.max_units)
}

// The plan in which this rival is chosen, and buys its share as far as money is in reach.
pub fn Plan.choosing(self, rival_at: Size) -> Plan {
  require rival_at < @rivals.size
  claim has_same_offers(result, self) and has_same_places(result, self)
  spec job_at = @place_for(rival_at)
  claim result.measures[job_at].offer() == @rivals[rival_at]
  claim buys_up_to(result, job_at, @share_for(rival_at))

  // No other job loses a unit, and its leftover goes only once nothing is unassigned.
  claim every at, other in @measures { at == job_at or buys_the_same(result.measures[at], other) }
  claim total_money(result.measures) == min(
    @budget,
    total_money(@measures) - @measures[job_at].money + result.measures[job_at].money,
  )

  place = @place_for(rival_at)
  var chosen = copy self
  chosen.swap_in(place, rival_at)
  spec freed = chosen
  chosen.slide_units(place, @share_for(rival_at))
  proof sliding_keeps_offers(chosen, freed)
  chosen
}

// The measure has no odd money, and has these units unless the budget wouldn't cover another.
spec fn buys_up_to(pot: Plan, at: Size, units: Int) -> Bool {
  measure = pot.measures[at]
  measure.money == measure.spent()
    and measure.units() <= units
    and (measure.units() == units or total_spent(pot.measures) + measure.quote.price > pot.budget)
}

// Takes the money for these units, or for as many whole ones as are in reach.
fn Plan.slide_units(edit self, at: Size, units: Int) {
  require at < @measures.size and 0 <= units <= @measures[at].quote.max_units
  claim has_same_terms(self, old self) and buys_up_to(self, at, units)
  claim every i, other in old @measures { i == at or buys_the_same(@measures[i], other) }
  claim every i, other in old @measures { i == at or @measures[i].money <= other.money }
  claim total_money(@measures)
    == min(@budget, total_money(old @measures) - old @measures[at].money + @measures[at].money)

  price = @measures[at].quote.price
  count = min(units, @reach(at).units / price.units)
  @slide(at, price * count)
  prove @measures[at].money == price * count
  proof spend_the_same_elsewhere(@measures, old @measures, at)
}

proof fn spend_the_same_elsewhere(a: [Measure], b: [Measure], at: Size) {
  require a.size == b.size and every i in 0..a.size { i == at or a[i].spent() == b[i].spent() }
  claim total_spent(a) - total_spent(b)
    == if at < a.size { a[at].spent() - b[at].spent() } else { 0 }

  if a.size > 0 {
    spend_the_same_elsewhere(a[..a.size - 1], b[..b.size - 1], at)
  }
}

pub proof fn sliding_keeps_offers(now: Plan, was: Plan) {
  require has_same_terms(now, was)
  claim has_same_offers(now, was) and has_same_places(now, was)
}

// An id that isn't in the list comes after all that are.
fn rank(id: Int, ids: [Int]) -> Size { ids.find(id) else ids.size }

// Each job that has any of these quotes has chosen the first of them.
pub spec fn prefers(pot: Plan, ids: [Int]) -> Bool {
  every measure in pot.measures {
    every rival in pot.rivals {
      if rival.job == measure.job() and ids.find(rival.id) is some(rival_at) {
        ids.find(measure.id) is some(at) and at < rival_at
      }
    }
  }
}

// Chooses these quotes, or the first where several share a job. The other jobs keep their choice.
pub fn Plan.prefer(edit self, ids: [Int]) {
  claim has_same_offers(self, old self) and has_same_places(self, old self) and prefers(self, ids)
  claim every at, measure in @measures { ids.has(measure.id) or measure == old @measures[at] }

  for rival_at in 0..@rivals.size {
    invariant every i in 0..rival_at {
      every measure in @measures {
        measure.job() != @rivals[i].job or rank(measure.id, ids) <= rank(@rivals[i].id, ids)
      }
    }

    at = @place_for(rival_at)
    if rank(@rivals[rival_at].id, ids) < rank(@measures[at].id, ids) { @swap_in(at, rival_at) }
  }
}

// Each job that's left keeps its order and its measure. If that measure's quote has gone, the job
// has its oldest quote instead, with no money.
pub spec fn closes_ranks(now: Plan, was: Plan) -> Bool {
  now.budget == was.budget
    and (every measure in was.measures { now.measures.has(measure) == now.holds(measure.offer()) })
    and (every measure in now.measures {
      was.measures.has(measure) or is_heir(measure, now.rivals)
    })
    and keeps_job_order(now.measures, was.measures)
}

spec fn is_heir(measure: Measure, rivals: [Offer]) -> Bool {
  measure.money == 0
    and every rival in rivals { rival.job != measure.job() or measure.id < rival.id }
}

spec fn keeps_job_order(now: [Measure], was: [Measure]) -> Bool {
  every j, later in now {
    every i in 0..j {
      appears_before(was.map(it => it.job()), now[i].job(), later.job())
    }
  }
}

fn Plan.remove_all(edit self, ids: [Int]) {
  claim every offer: Offer {
    @holds(offer) == ((old self).holds(offer) and not ids.has(offer.id))
  }

  claim closes_ranks(self, old self)

  @choose_heirs(ids)
  spec passed_on = self
  @rivals.retain(rival => not ids.has(rival.id))
  @measures.retain(measure => not ids.has(measure.id))
  prove every measure in passed_on.measures { ids.has(measure.id) or @measures.has(measure) }
  prove keeps_job_order(@measures, passed_on.measures)
  prove passed_on.measures.map(it => it.job()) == (old @measures).map(it => it.job())
}

// If any of the job's quotes is to stay, the oldest of those is chosen, and has no money.
spec fn is_passed_on(measure: Measure, rivals: [Offer], leaving: [Int]) -> Bool {
  (leaving.has(measure.id) or measure.money == 0) and every rival in rivals {
    if is_staying(rival, measure.job(), leaving) {
      not leaving.has(measure.id) and measure.id < rival.id
    }
  }
}

fn is_staying(rival: Offer, job: Int, leaving: [Int]) -> Bool {
  rival.job == job and not leaving.has(rival.id)
}

fn Plan.choose_heirs(edit self, leaving: [Int]) {
  claim has_same_offers(self, old self) and has_same_places(self, old self)
  claim every at, was in old @measures {
    if leaving.has(was.id) {
      is_passed_on(@measures[at], @rivals, leaving)
    } else {
      @measures[at] == was
    }
  }

  for at in 0..@measures.size {
    invariant has_same_offers(self, old self) and has_same_places(self, old self)
    invariant every i, was in old @measures {
      if i < at and leaving.has(was.id) {
        is_passed_on(@measures[i], @rivals, leaving)
      } else {
        @measures[i] == was
      }
    }

    if not leaving.has(@measures[at].id) { continue }
    if oldest_staying(@rivals, @measures[at].job(), leaving) is some(heir) { @swap_in(at, heir) }
  }
}

fn oldest_staying(rivals: [Offer], job: Int, leaving: [Int]) -> Size? {
  claim if result is some(at) { at < rivals.size and is_staying(rivals[at], job, leaving) }
  claim every rival in rivals {
    if is_staying(rival, job, leaving) { result is some(at) and rivals[at].id <= rival.id }
  }

  var oldest: Size? = none
  for at, rival in rivals {
    if is_staying(rival, job, leaving) and rival.id <= rivals[oldest else at].id { oldest = at }
  }

  oldest
}

pub fn Plan.remove(edit self, id: Int) {
  claim every offer: Offer {
    @holds(offer) == ((old self).holds(offer) and offer.id != id)
  }

  claim closes_ranks(self, old self)

  @remove_all([id])
}

// A quote leaves its job, and its money with it, as if it were removed and then added to another.
pub fn Plan.move_quote(edit self, offer: Offer) {
  proved require @measures.all(
    it => it.job() != offer.job or (it.id != offer.id and it.quote.stage() == offer.quote.stage())
  )
  claim has_taken(self, old self, offer)
  claim every measure in @measures {
    measure.money == 0 or (measure.id != offer.id and (old @measures).has(measure))
  }

  claim if has_job(old @measures, offer.job, offer.quote.stage()) {
    @rivals.has(offer)
  } else {
    @measures.has(offer.as_chosen()) and is_placed(@measures, offer.id, none)
  }

  @remove(offer.id)
  prove every measure in @measures { (old self).holds(measure.offer()) }
  prove every rival in @rivals { @holds(rival) }
  prove every measure in @measures { has_job(old @measures, measure.job(), measure.quote.stage()) }
  @add(offer)
}

pub spec fn is_left_by_use(now: Plan, was: Plan, use_id: Int) -> Bool {
  closes_ranks(now, was) and every offer: Offer {
    now.holds(offer) == (was.holds(offer) and offer.quote.use_id() != use_id)
  }
}

pub fn Plan.remove_quotes_for(edit self, use_id: Int) {
  claim is_left_by_use(self, old self, use_id)

  @remove_all(@offers().filter(offer => offer.quote.use_id() == use_id).map(offer => offer.id))
}

// Within its stage, the measure with this id is just before that one, or last if that's none.
spec fn is_placed(measures: [Measure], id: Int, before: Int?) -> Bool {
  every at, moved in measures {
    every other_at, other in measures {
      if moved.id == id and other_at != at and stage_rank(other) == stage_rank(moved) {
        if before is none {
          other_at < at
        } else if other.id == before {
          at < other_at
            and every i in at + 1..other_at { stage_rank(measures[i]) != stage_rank(moved) }
        }
      }
    }
  }
}

// Puts a measure just before another one, or else last. It never leaves its own stage.
pub fn Plan.reorder(edit self, id: Int, before: Int?) {
  claim @budget == old @budget and is_permutation(@measures, old @measures)
  claim keeps_others(@measures, old @measures, id)
  claim is_placed(@measures, id, before)

  from = @position_of(id) else return
  moved = @measures.remove(from)
  to = @measures.find_where(measure => measure.id == before) else @measures.size
  @measures.insert(to, moved)
  prove keeps_others(@measures, old @measures, id)
  spec unsorted = @measures
  sort_by_stage(edit @measures)
  proof sorting_keeps_others(@measures, unsorted, old @measures, id)
  proof sorting_keeps_place(@measures, unsorted, id, before)
}

// Both are in the list and in one stage, and the list has `second` ahead of `first`.
fn is_out_of_order(first: Measure, second: Measure, ids: [Int]) -> Bool {
  stage_rank(first) == stage_rank(second)
    and ids.find(first.id) is some(first_at)
    and ids.find(second.id) is some(second_at)
    and second_at < first_at
}

spec fn is_arranged_up_to(measures: [Measure], end: Int, ids: [Int]) -> Bool {
  every j in 0..end {
    every i in 0..j { not is_out_of_order(measures[i], measures[j], ids) }
  }
}

// Within each stage, the measures that have these ids are in that order.
pub spec fn follows(measures: [Measure], ids: [Int]) -> Bool {
  every j, later in measures {
    every i in 0..j {
      if stage_rank(measures[i]) == stage_rank(later)
          and ids.has(measures[i].id)
          and ids.has(later.id) {
        appears_before(ids, measures[i].id, later.id)
      }
    }
  }
}

// Within each stage, these measures take the places that they hold between them, in this order.
pub fn Plan.arrange(edit self, ids: [Int]) {
  claim @budget == old @budget and is_permutation(@measures, old @measures)
  claim @rivals == old @rivals and has_same_offers(self, old self)
  claim follows(@measures, ids)
  claim every at, other in old @measures { ids.has(other.id) or @measures[at] == other }

  for later in 0..@measures.size {
    invariant is_arranged_up_to(@measures, later, ids)

    for earlier in 0..later {
      invariant is_arranged_up_to(@measures, later, ids)
      invariant every i in 0..earlier { not is_out_of_order(@measures[i], @measures[later], ids) }

      if is_out_of_order(@measures[earlier], @measures[later], ids) {
        @measures.swap(earlier, later)
      }
    }
  }
}

pub spec fn is_in_stages(measures: [Measure]) -> Bool {
  every j, later in measures {
    every i in 0..j { stage_rank(measures[i]) <= stage_rank(later) }
  }
}

// These are the same measures, now in stages, and each stage is in the order that it had.
spec fn is_sorted_from(now: [Measure], unsorted: [Measure]) -> Bool {
  is_permutation(now, unsorted) and is_in_stages(now) and every j, later in now {
    every i in 0..j {
      stage_rank(now[i]) != stage_rank(later) or appears_before(unsorted, now[i], later)
    }
  }
}

fn sort_by_stage(edit measures: List<Measure>) {
  claim is_sorted_from(measures, old measures)
  claim if is_in_stages(old measures) { measures == old measures }

  measures.sort_by(stage_rank)
}

proof fn sorting_keeps_others(now: [Measure], unsorted: [Measure], was: [Measure], id: Int) {
  require is_in_stages(was) and keeps_others(unsorted, was, id) and is_sorted_from(now, unsorted)
  claim keeps_others(now, was, id)
}

proof fn sorting_keeps_place(now: [Measure], unsorted: [Measure], id: Int, before: Int?) {
  require unsorted.all_distinct(measure => measure.id)
  require is_placed(unsorted, id, before) and is_sorted_from(now, unsorted)
  claim is_placed(now, id, before)
}
