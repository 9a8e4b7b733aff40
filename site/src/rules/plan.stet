// One pot of money, divided among the measures. Only this file and its parts can change a plan, and
// each part has one subject. The budget rules are in plan/money.stet.
import json { Json }
import ./amounts { Capacity, Funds, Money }
import ./quote { Measure, Offer, Quote, Stage }

part plan/money, plan/editing, plan/rivals, plan/removal, plan/order, proofs/plan

// Each job has one measure, which is its chosen quote. Its other quotes are among the rivals, which
// are in no order and can hold no money.
pub type Plan {
  pub readonly budget: Funds,
  pub readonly measures: List<Measure>,
  pub readonly rivals: List<Offer> = [],
}
  claim total_money(@measures) <= @budget
  // The measures are in the order in which they act.
  // allow(slow-guard): an office has a few dozen quotes at most.
  claim every later in 0..@measures.size {
    every earlier in 0..later {
      stage_rank(@measures[earlier]) <= stage_rank(@measures[later])
    }
  }
  // An id names one measure, so an edit or an order can't land on another.
  // allow(slow-guard): an office has a few dozen quotes at most.
  claim every later in 0..@measures.size {
    every earlier in 0..later { @measures[earlier].offer.id != @measures[later].offer.id }
  }
  // No plan buys from two quotes of one job.
  // allow(slow-guard): an office has a few dozen quotes at most.
  claim every later in 0..@measures.size {
    every earlier in 0..later { @measures[earlier].offer.job != @measures[later].offer.job }
  }
  // A rival has an id of its own too.
  // allow(slow-guard): an office has a few dozen quotes at most.
  claim every later in 0..@rivals.size {
    every earlier in 0..later { @rivals[earlier].id != @rivals[later].id }
  }
  // allow(slow-guard): an office has a few dozen quotes at most.
  claim every rival in @rivals {
    every measure in @measures { measure.offer.id != rival.id }
  }
  // Every job has a chosen quote, and none mixes stages.
  // allow(slow-guard): an office has a few dozen quotes at most.
  claim every rival in @rivals { has_job(@measures, rival.job, rival.quote.stage()) }

// Saved text that breaks those claims doesn't read as a Plan.
pub Plan is Json { omits_defaults = true }

pub fn Plan.new(budget: Funds) -> Plan { Plan { budget, measures: [] } }

pub fn Plan.position_of(self, id: Int) -> Size? {
  @measures.find_where(measure => measure.offer.id == id)
}

// Every quote: the chosen ones in their order, and then the rivals.
pub fn Plan.offers(self) -> List<Offer> { @measures.map(measure => measure.offer) + copy @rivals }

pub fn Plan.holds(self, offer: Offer) -> Bool {
  @rivals.has(offer) or @measures.any(measure => measure.offer == offer)
}

pub fn has_job(measures: [Measure], job: Int, stage: Stage) -> Bool {
  measures.any(measure => measure.offer.job == job and measure.offer.quote.stage() == stage)
}

// The spec functions below define the terms that claims on every subject use.

pub spec fn buys_the_same(a: Measure, b: Measure) -> Bool {
  a.offer == b.offer and a.units() == b.units()
}

// This is what `offers` lists, for a claim that mustn't depend on there being room for the list.
pub spec fn all_offers(pot: Plan) -> [Offer] {
  pot.measures.map(measure => measure.offer) + pot.rivals
}

// These plans differ only in how the money is divided.
pub spec fn has_same_terms(a: Plan, b: Plan) -> Bool {
  a.budget == b.budget
    and a.rivals == b.rivals
    and a.measures.size == b.measures.size
    and every at, measure in a.measures { measure.offer == b.measures[at].offer }
}

// These plans have the same quotes in the same jobs, whichever are chosen.
pub spec fn has_same_offers(a: Plan, b: Plan) -> Bool {
  a.budget == b.budget and every offer: Offer { a.holds(offer) == b.holds(offer) }
}

pub spec fn has_same_places(a: Plan, b: Plan) -> Bool {
  a.measures.size == b.measures.size
    and every at, measure in a.measures { measure.offer.job == b.measures[at].offer.job }
}
