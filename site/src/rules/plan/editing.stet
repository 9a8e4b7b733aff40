// Adding a quote, changing one, giving it a new price, and moving it to another job.
part of plan

// Adds a rival, or if there's no such job, a job at the end of its stage.
pub fn Plan.add(edit self, offer: Offer) {
  proved require @position_of(offer.id) is none and @rivals.all(rival => rival.id != offer.id)
  proved require @measures.all(
    it => it.offer.job != offer.job or it.offer.quote.stage() == offer.quote.stage()
  )
  claim has_taken(self, old self, offer) and keeps_others(@measures, old @measures, offer.id)
  claim total_money(@measures) == total_money(old @measures)
  claim if has_job(old @measures, offer.job, offer.quote.stage()) {
    @measures == old @measures and @rivals == old @rivals + [offer]
  } else {
    @rivals == old @rivals
      and @measures.has(Measure { offer })
      and is_placed(@measures, offer.id, none)
  }

  if has_job(@measures, offer.job, offer.quote.stage()) {
    @rivals.push(offer)
    return
  }

  @measures.push(Measure { offer })
  spec unsorted = @measures
  sort_by_stage(edit @measures)
  proof sorting_keeps_others(@measures, unsorted, old @measures, offer.id)
  proof sorting_keeps_place(@measures, unsorted, offer.id, none)
}

// Changes a quote in the job that it has, whether it's chosen or a rival.
pub fn Plan.change_quote(edit self, offer: Offer, quote: Quote) {
  proved require @holds(offer)
  proved require quote.stage() == offer.quote.stage()
    or @rivals.all(rival => rival.job != offer.job)
  claim has_taken(self, old self, Offer { ..offer, quote })
  claim keeps_others(@measures, old @measures, offer.id)
  claim if (old @rivals).has(offer) { @measures == old @measures } else { @rivals == old @rivals }

  // A chosen quote keeps its money, up to the cost of all its units.
  claim every was in old @measures {
    if was.offer.id == offer.id {
      money = min(was.money, quote.full_cost())
      @measures.has(Measure { offer: Offer { ..offer, quote }, money })
        and total_money(@measures) == total_money(old @measures) - was.money + money
    }
  }

  // One that stays in its stage keeps its place.
  claim every at, was in old @measures {
    if was.offer.id == offer.id and quote.stage() == offer.quote.stage() {
      @measures[at].offer.id == offer.id and has_same_places(self, old self)
    }
  }

  changed = Offer { ..offer, quote }
  if @rivals.find(offer) is some(rival_at) {
    @rivals[rival_at] = changed
    return
  }

  place = @position_of(offer.id) else panic("a quote that isn't a rival is chosen")
  @measures[place] = Measure {
    offer: changed,
    money: min(@measures[place].money, quote.full_cost()),
  }

  spec unsorted = @measures
  sort_by_stage(edit @measures)
  proof sorting_keeps_others(@measures, unsorted, old @measures, offer.id)
}

// Changes a chosen quote, and gives it just the money for the units that it had, as far as its room
// and the money in reach allow.
pub fn Plan.reprice(edit self, was: Measure, quote: Quote) {
  proved require @measures.has(was)
  proved require quote.stage() == was.offer.quote.stage()
    or @rivals.all(rival => rival.job != was.offer.job)
  claim is_repriced(self, old self, was, quote)
  claim buys_no_more(self, old self)
  claim every offer: Offer {
    @holds(offer)
      == if offer.id == was.offer.id {
        offer == Offer { ..was.offer, quote }
      } else {
        (old self).holds(offer)
      }
  }

  @change_quote(was.offer, quote)
  at = @position_of(was.offer.id) else panic("a changed quote is still chosen")
  spec edited = self
  @slide_units(at, was.units())
  prove every other in edited.measures {
    other.offer.id == was.offer.id
      or any it in @measures { buys_the_same(it, other) and it.money <= other.money }
  }

  proof sliding_keeps_offers(self, edited)
}

// A quote leaves its job, and its money with it, as if it were removed and then added to another.
pub fn Plan.move_quote(edit self, offer: Offer) {
  proved require @measures.all(
    it => it.offer.job != offer.job
      or (it.offer.id != offer.id and it.offer.quote.stage() == offer.quote.stage())
  )
  claim has_taken(self, old self, offer)
  claim every measure in @measures {
    measure.money == 0 or (measure.offer.id != offer.id and (old @measures).has(measure))
  }

  claim if has_job(old @measures, offer.job, offer.quote.stage()) {
    @rivals.has(offer)
  } else {
    @measures.has(Measure { offer }) and is_placed(@measures, offer.id, none)
  }

  @remove(offer.id)
  prove every measure in @measures {
    has_job(old @measures, measure.offer.job, measure.offer.quote.stage())
  }

  @add(offer)
}

// Sets how much fuel each unit of a switch replaces. `at` is its position in `offers`.
pub fn Plan.set_capacity(edit self, at: Size, replaces: Capacity) {
  require at < @measures.size + @rivals.size

  if at < @measures.size {
    @measures[at].offer = @measures[at].offer.with_capacity(replaces)
  } else {
    @rivals[at - @measures.size] = @rivals[at - @measures.size].with_capacity(replaces)
  }
}

// The spec functions below define the terms that the claims use.

// The plan has this quote in place of any with its id. It has gained and lost no other, and the
// other chosen quotes are still chosen, with their money.
pub spec fn has_taken(now: Plan, was: Plan, offer: Offer) -> Bool {
  now.budget == was.budget
    and now.holds(offer)
    and (every measure in was.measures {
      measure.offer.id == offer.id or now.measures.has(measure)
    })
    and every other: Offer {
      now.holds(other) == if other.id == offer.id { other == offer } else { was.holds(other) }
    }
}

// The measure has this quote, and just the money for the units that it had, as far as its room and
// the budget allow. The others lose only leftovers, and only once nothing is unassigned.
pub spec fn is_repriced(now: Plan, was: Plan, had: Measure, quote: Quote) -> Bool {
  now.budget == was.budget
    and now.rivals == was.rivals
    and (quote.stage() != had.offer.quote.stage() or has_same_places(now, was))
    and (any at, measure in now.measures {
      measure.offer == Offer { ..had.offer, quote }
        and buys_up_to(now, at, min(had.units(), quote.max_units))
        and total_money(now.measures)
          == min(was.budget, total_money(was.measures) - had.money + measure.money)
    })
    and every other in was.measures {
      other.offer.id == had.offer.id
        or any it in now.measures { buys_the_same(it, other) and it.money <= other.money }
    }
}

pub spec fn buys_no_more(now: Plan, was: Plan) -> Bool {
  every measure in now.measures {
    measure.units() == 0 or any had in was.measures {
      had.offer.job == measure.offer.job and measure.units() <= had.units()
    }
  }
}
