// The order in which the measures act: stage by stage, and within a stage as a person puts them.
part of plan

// Puts a measure just before another one, or else last. It never leaves its own stage.
pub fn Plan.reorder(edit self, id: Int, before: Int?) {
  claim @budget == old @budget and is_permutation(@measures, old @measures)
  claim keeps_others(@measures, old @measures, id)
  claim is_placed(@measures, id, before)

  from = @position_of(id) else return
  moved = @measures.remove(from)
  to = @measures.find_where(measure => measure.offer.id == before) else @measures.size
  @measures.insert(to, moved)
  prove keeps_others(@measures, old @measures, id)
  spec unsorted = @measures
  sort_by_stage(edit @measures)
  proof sorting_keeps_others(@measures, unsorted, old @measures, id)
  proof sorting_keeps_place(@measures, unsorted, id, before)
}

// Within each stage, these measures take the places that they hold between them, in this order.
pub fn Plan.arrange(edit self, ids: [Int]) {
  claim @budget == old @budget and is_permutation(@measures, old @measures)
  claim @rivals == old @rivals and has_same_offers(self, old self)
  claim follows(@measures, ids)
  claim every at, other in old @measures { ids.has(other.offer.id) or @measures[at] == other }

  for later in 0..@measures.size {
    invariant is_arranged_up_to(@measures, later, ids)

    for earlier in 0..later {
      invariant is_arranged_up_to(@measures, later, ids)
      invariant every i in 0..earlier { not is_out_of_order(@measures[i], @measures[later], ids) }

      if is_out_of_order(@measures[earlier], @measures[later], ids) {
        @measures.swap(earlier, later)
      }
    }
  }
}

// Both are in the list and in one stage, and the list has `second` ahead of `first`.
fn is_out_of_order(first: Measure, second: Measure, ids: [Int]) -> Bool {
  stage_rank(first) == stage_rank(second)
    and ids.find(first.offer.id) is some(first_at)
    and ids.find(second.offer.id) is some(second_at)
    and second_at < first_at
}

fn sort_by_stage(edit measures: List<Measure>) {
  claim is_sorted_from(measures, old measures)
  claim if is_in_stages(old measures) { measures == old measures }

  measures.sort_by(stage_rank)
}

fn stage_rank(measure: Measure) -> Int { Int(measure.offer.quote.stage()) }

// The spec functions below define the terms that the claims use.

pub spec fn is_in_stages(measures: [Measure]) -> Bool {
  every j, later in measures {
    every i in 0..j { stage_rank(measures[i]) <= stage_rank(later) }
  }
}

// These are the same measures, now in stages, and each stage is in the order that it had.
spec fn is_sorted_from(now: [Measure], unsorted: [Measure]) -> Bool {
  is_permutation(now, unsorted) and is_in_stages(now) and every j, later in now {
    every i in 0..j {
      stage_rank(now[i]) != stage_rank(later) or appears_before(unsorted, now[i], later)
    }
  }
}

// Within its stage, the measure with this id is just before that one, or last if that's none.
spec fn is_placed(measures: [Measure], id: Int, before: Int?) -> Bool {
  every at, moved in measures {
    every other_at, other in measures {
      if moved.offer.id == id and other_at != at and stage_rank(other) == stage_rank(moved) {
        if before is none {
          other_at < at
        } else if other.offer.id == before {
          at < other_at
            and every i in at + 1..other_at { stage_rank(measures[i]) != stage_rank(moved) }
        }
      }
    }
  }
}

// Apart from the one with this id, no measure has come, gone, changed or passed another.
spec fn keeps_others(now: [Measure], was: [Measure], id: Int) -> Bool {
  (every measure in was { measure.offer.id == id or now.has(measure) })
    and (every measure in now { measure.offer.id == id or was.has(measure) })
    and every j, later in now {
      every i in 0..j {
        now[i].offer.id == id or later.offer.id == id or appears_before(was, now[i], later)
      }
    }
}

// Within each stage, the measures that have these ids are in that order.
pub spec fn follows(measures: [Measure], ids: [Int]) -> Bool {
  every j, later in measures {
    every i in 0..j {
      if stage_rank(measures[i]) == stage_rank(later)
          and ids.has(measures[i].offer.id)
          and ids.has(later.offer.id) {
        appears_before(ids, measures[i].offer.id, later.offer.id)
      }
    }
  }
}

spec fn is_arranged_up_to(measures: [Measure], end: Int, ids: [Int]) -> Bool {
  every j in 0..end {
    every i in 0..j { not is_out_of_order(measures[i], measures[j], ids) }
  }
}
