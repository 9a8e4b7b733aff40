// Choosing among a job's quotes.
part of plan

// The oldest comes first.
pub fn Plan.rivals_for(self, job: Int) -> List<Offer> {
  claim every rival: Offer {
    result.has(rival) == (@rivals.has(rival) and rival.job == job)
  }

  claim every at in 1..result.size { result[at - 1].id <= result[at].id }

  @rivals.filter(rival => rival.job == job).sorted_by(rival => rival.id)
}

// The position of this rival's job among the measures.
pub fn Plan.place_for(self, rival_at: Size) -> Size {
  require rival_at < @rivals.size
  claim result < @measures.size and @measures[result].offer.job == @rivals[rival_at].job

  job = @rivals[rival_at].job
  @measures.find_where(measure => measure.offer.job == job)
    else panic("every job has a chosen quote")
}

// How many of a rival's units make up the share of its job that's now bought, rounded up.
pub fn Plan.share_for(self, rival_at: Size) -> Int {
  require rival_at < @rivals.size
  spec now = @measures[@place_for(rival_at)]
  claim (result - 1) * now.offer.quote.max_units
    < now.units() * @rivals[rival_at].quote.max_units
    <= result * now.offer.quote.max_units

  chosen = @measures[@place_for(rival_at)]
  (chosen.units() * @rivals[rival_at].quote.max_units).ceil_div(chosen.offer.quote.max_units)
}

// The plan in which this rival is chosen, and buys its share as far as money is in reach.
pub fn Plan.choosing(self, rival_at: Size) -> Plan {
  require rival_at < @rivals.size
  claim has_same_offers(result, self) and has_same_places(result, self)
  spec job_at = @place_for(rival_at)
  claim result.measures[job_at].offer == @rivals[rival_at]
  claim buys_up_to(result, job_at, @share_for(rival_at))

  // No other job loses a unit, and its leftover goes only once nothing is unassigned.
  claim every at, other in @measures { at == job_at or buys_the_same(result.measures[at], other) }
  claim total_money(result.measures) == min(
    @budget,
    total_money(@measures) - @measures[job_at].money + result.measures[job_at].money,
  )

  place = @place_for(rival_at)
  var chosen = copy self
  chosen.swap_in(place, rival_at)
  chosen.slide_units(place, @share_for(rival_at))
  chosen
}

// A rival takes its job's place with no money, and the quote that was there becomes a rival.
pub fn Plan.swap_in(edit self, at: Size, rival_at: Size) {
  require at < @measures.size and rival_at < @rivals.size
  require @measures[at].offer.job == @rivals[rival_at].job
  claim has_same_offers(self, old self) and has_same_places(self, old self)

  displaced = @measures[at].offer
  @measures[at] = Measure { offer: @rivals[rival_at] }
  @rivals[rival_at] = displaced
}

// Chooses these quotes, or the first where several share a job. The other jobs keep their choice.
pub fn Plan.prefer(edit self, ids: [Int]) {
  claim has_same_offers(self, old self) and has_same_places(self, old self) and prefers(self, ids)
  claim every at, measure in @measures { ids.has(measure.offer.id) or measure == old @measures[at] }

  for rival_at in 0..@rivals.size {
    invariant every i in 0..rival_at {
      every measure in @measures {
        measure.offer.job != @rivals[i].job
          or rank(measure.offer.id, ids) <= rank(@rivals[i].id, ids)
      }
    }

    at = @place_for(rival_at)
    if rank(@rivals[rival_at].id, ids) < rank(@measures[at].offer.id, ids) {
      @swap_in(at, rival_at)
    }
  }
}

// An id that isn't in the list comes after all that are.
fn rank(id: Int, ids: [Int]) -> Size { ids.find(id) else ids.size }

// The spec functions below define the terms that the claims use.

// Each job that has any of these quotes has chosen the first of them.
pub spec fn prefers(pot: Plan, ids: [Int]) -> Bool {
  every measure in pot.measures {
    every rival in pot.rivals {
      if rival.job == measure.offer.job and ids.find(rival.id) is some(rival_at) {
        ids.find(measure.offer.id) is some(at) and at < rival_at
      }
    }
  }
}
