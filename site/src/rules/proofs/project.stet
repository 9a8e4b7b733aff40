// The steps that show that a change of plan keeps a project's claims.
part of project

spec fn is_sound(offer: Offer, uses: [Use], plans: [SavedPlan], next_id: Int) -> Bool {
  is_free_for_quote(offer.id, uses, plans, next_id)
    and 1 <= offer.job < next_id
    and has_use_for(uses, offer.quote)
}

// Project's claims treat the chosen quotes and the rivals apart, but say the same of both.
proof fn has_sound_offers(was: Project) {
  claim every offer: Offer {
    if was.plan.holds(offer) {
      is_sound(offer, was.office.uses, was.saved_plans, was.next_id)
    }
  }

  claim has_sound_ids(was.office.uses, [], was.saved_plans, was.next_id)
}

proof fn sound_offers_suffice(now: Plan, uses: [Use], plans: [SavedPlan], next_id: Int) {
  require has_sound_ids(uses, [], plans, next_id)
  require every offer: Offer {
    if now.holds(offer) { is_sound(offer, uses, plans, next_id) }
  }

  claim has_sound_ids(uses, now.measures, plans, next_id)
  claim every measure in now.measures { is_sound(measure.offer, uses, plans, next_id) }
  claim every rival in now.rivals { is_sound(rival, uses, plans, next_id) }

  prove every measure in now.measures { now.holds(measure.offer) }
}
