// The lemmas about a plan's order and its money.
part of plan

// Plan's claim would hold for any order of the stages, so this spells out the one that's meant.
pub proof fn acts_in_sequence(pot: Plan, earlier: Size, later: Size) {
  require earlier < later < pot.measures.size

  spec first = pot.measures[earlier].offer.quote.effect
  spec second = pot.measures[later].offer.quote.effect
  claim if second is :use_less(_) { first is :use_less(_) }
  claim if first is :clean_supply(_) { second is :clean_supply(_) }
}

pub proof fn sliding_keeps_offers(now: Plan, was: Plan) {
  require has_same_terms(now, was)
  claim has_same_offers(now, was) and has_same_places(now, was)
}

proof fn spend_the_same_elsewhere(a: [Measure], b: [Measure], at: Size) {
  require a.size == b.size and every i in 0..a.size { i == at or a[i].spent() == b[i].spent() }
  claim total_spent(a) - total_spent(b)
    == if at < a.size { a[at].spent() - b[at].spent() } else { 0 }

  if a.size > 0 {
    spend_the_same_elsewhere(a[..a.size - 1], b[..b.size - 1], at)
  }
}

proof fn sorting_keeps_others(now: [Measure], unsorted: [Measure], was: [Measure], id: Int) {
  require is_in_stages(was) and keeps_others(unsorted, was, id) and is_sorted_from(now, unsorted)
  claim keeps_others(now, was, id)
}

proof fn sorting_keeps_place(now: [Measure], unsorted: [Measure], id: Int, before: Int?) {
  require unsorted.all_distinct(measure => measure.offer.id)
  require is_placed(unsorted, id, before) and is_sorted_from(now, unsorted)
  claim is_placed(now, id, before)
}
