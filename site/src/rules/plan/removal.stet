// Removing quotes, and passing each job on to its oldest rival.
part of plan

pub fn Plan.remove(edit self, id: Int) {
  claim every offer: Offer {
    @holds(offer) == ((old self).holds(offer) and offer.id != id)
  }

  claim closes_ranks(self, old self)

  @remove_all([id])
}

pub fn Plan.remove_quotes_for(edit self, use_id: Int) {
  claim is_left_by_use(self, old self, use_id)

  @remove_all(@offers().filter(offer => offer.quote.use_id() == use_id).map(offer => offer.id))
}

fn Plan.remove_all(edit self, ids: [Int]) {
  claim every offer: Offer {
    @holds(offer) == ((old self).holds(offer) and not ids.has(offer.id))
  }

  claim closes_ranks(self, old self)

  @choose_heirs(ids)
  spec passed_on = self
  @rivals.retain(rival => not ids.has(rival.id))
  @measures.retain(measure => not ids.has(measure.offer.id))
  prove every measure in passed_on.measures { ids.has(measure.offer.id) or @measures.has(measure) }
  prove keeps_job_order(@measures, passed_on.measures)
  prove passed_on.measures.map(it => it.offer.job) == (old @measures).map(it => it.offer.job)
}

fn Plan.choose_heirs(edit self, leaving: [Int]) {
  claim has_same_offers(self, old self) and has_same_places(self, old self)
  claim every at, was in old @measures {
    if leaving.has(was.offer.id) {
      is_passed_on(@measures[at], @rivals, leaving)
    } else {
      @measures[at] == was
    }
  }

  for at in 0..@measures.size {
    invariant has_same_offers(self, old self) and has_same_places(self, old self)
    invariant every i, was in old @measures {
      if i < at and leaving.has(was.offer.id) {
        is_passed_on(@measures[i], @rivals, leaving)
      } else {
        @measures[i] == was
      }
    }

    if not leaving.has(@measures[at].offer.id) { continue }
    if oldest_staying(@rivals, @measures[at].offer.job, leaving) is some(heir) {
      @swap_in(at, heir)
    }
  }
}

fn oldest_staying(rivals: [Offer], job: Int, leaving: [Int]) -> Size? {
  claim if result is some(at) { at < rivals.size and is_staying(rivals[at], job, leaving) }
  claim every rival in rivals {
    if is_staying(rival, job, leaving) { result is some(at) and rivals[at].id <= rival.id }
  }

  var oldest: Size? = none
  for at, rival in rivals {
    if is_staying(rival, job, leaving) and rival.id <= rivals[oldest else at].id { oldest = at }
  }

  oldest
}

fn is_staying(rival: Offer, job: Int, leaving: [Int]) -> Bool {
  rival.job == job and not leaving.has(rival.id)
}

// The spec functions below define the terms that the claims use.

pub spec fn is_left_by_use(now: Plan, was: Plan, use_id: Int) -> Bool {
  closes_ranks(now, was) and every offer: Offer {
    now.holds(offer) == (was.holds(offer) and offer.quote.use_id() != use_id)
  }
}

// Each job that's left keeps its order and its measure. If that measure's quote has gone, the job
// has its oldest quote instead, with no money.
pub spec fn closes_ranks(now: Plan, was: Plan) -> Bool {
  now.budget == was.budget
    and (every measure in was.measures { now.measures.has(measure) == now.holds(measure.offer) })
    and (every measure in now.measures {
      was.measures.has(measure) or is_heir(measure, now.rivals)
    })
    and keeps_job_order(now.measures, was.measures)
}

spec fn is_heir(measure: Measure, rivals: [Offer]) -> Bool {
  measure.money == 0 and every rival in rivals {
    rival.job != measure.offer.job or measure.offer.id < rival.id
  }
}

spec fn keeps_job_order(now: [Measure], was: [Measure]) -> Bool {
  every j, later in now {
    every i in 0..j {
      appears_before(was.map(it => it.offer.job), now[i].offer.job, later.offer.job)
    }
  }
}

// If any of the job's quotes is to stay, the oldest of those is chosen, and has no money.
spec fn is_passed_on(measure: Measure, rivals: [Offer], leaving: [Int]) -> Bool {
  (leaving.has(measure.offer.id) or measure.money == 0) and every rival in rivals {
    if is_staying(rival, measure.offer.job, leaving) {
      not leaving.has(measure.offer.id) and measure.offer.id < rival.id
    }
  }
}
