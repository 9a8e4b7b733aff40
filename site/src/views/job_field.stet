// The field of a quote's form that says which job it's for.
import ../rules/plan { Plan }
import ../rules/quote { Offer, Quote, Stage }
import ../state

// Undo or another project gives a job's id out again, so a form knows a job by its quotes too.
pub type Placement = own_job | joins(job: Int, seen: List<Offer>) | lost_job

pub fn Placement.of(job: Int?, current: Plan) -> Placement {
  named = job else return :own_job
  :joins(named, current.offers().filter(offer => offer.job == named))
}

// Takes in what another tab has done. `edited` is the quote that the form began with.
pub fn Placement.updated(self, current: Plan, edited: Offer?) -> Placement {
  :joins(job, seen) = self else return self
  if edited is some(own) and seen == [own] and not current.holds(own) { return :own_job }
  is_there = current.offers().any(now => seen.any(was => is_version_of(now, was)))
  if is_there { Placement.of(job, current) } else { :lost_job }
}

// It's still in its job, and has kept its name or else its terms.
fn is_version_of(now: Offer, was: Offer) -> Bool {
  now.id == was.id
    and now.job == was.job
    and (now.quote.name == was.quote.name
      or now.quote == Quote { ..was.quote, name: now.quote.name })
}

pub view JobField(stage: Stage, edited: Offer?, edit placement: Placement) {
  live current = state.current.plan
  live jobs = @current.measures.filter(
    measure => measure.offer.quote.stage() == stage
      and (edited != measure.offer or @current.rivals.any(rival => rival.job == measure.offer.job))
  )

  // No job has the id 0. The edited quote's job isn't listed if it has no other quote.
  live selected: Int? = match @placement {
    :joins(job, _) if @jobs.any(measure => measure.offer.job == job) => job
    :lost_job => 0
    else => none
  }

  task follow_other_tabs {
    restart on @current, edited

    @placement = @placement.updated(@current, edited)
  }

  <label>
    "Same job as"
    // Only a field with a name makes the page ask before it's left.
    <select
      name="job"
      aria-invalid={@placement is :lost_job}
      value={@selected}
      on.change={@placement = Placement.of(value, @current)}
    >
      if @placement is :lost_job { <option value="0" disabled>"Choose another job"</option> }
      for measure in @jobs key measure.offer.id {
        <option value={measure.offer.job}>{measure.offer.quote.name}</option>
      }
      <option value="">"A job of its own"</option>
    </select>
  </label>
  if @placement is :lost_job {
    <small class="field-error" role="alert">"Another tab has removed that job."</small>
  }
}
