// The form for a new quote, or for changing one.
import widgets/dialog { AlertDialog }
import widgets/toasts
import ../rules/amounts { Funds, Name, Price, UnitLimit }
import ../rules/project
import ../rules/quote { Effect, Measure, Offer, Quote, Saving, Stage, Supply, Switch }
import ../state
import ./effect_fields { EffectFields }
import ./job_field { JobField, Placement }
import ./leaving { AskBeforeLosing }
import ./number_field { NumberField }
import ./wording

// The fields that every stage's quotes have.
data Terms { name: Name, price: Price, max_units: UnitLimit, upkeep: Funds? }

pub type Purpose = new_quote | rival_of(Offer) | change(Offer)

table title_for(purpose: Purpose) -> Str {
  :new_quote   => "New quote"
  :rival_of(_) => "New rival"
  :change(_)   => "Edit quote"
}

// The quote that the form is filled in from.
fn Purpose.source(self) -> Offer? {
  match self {
    :new_quote => none
    :rival_of(offer) | :change(offer) => offer
  }
}

// A click outside doesn't close this, so no typing is lost.
pub view QuoteDialog(stage: Stage, purpose: Purpose, on.close) {
  var placement = Placement.of(purpose.source()?.job, state.current.plan)
  var seen_units = state.current.units()

  live title = title_for(purpose)
  live given = purpose.source()?.quote
  live edited: Offer? = if purpose is :change(offer) { offer } else { none }

  fn save(terms: Terms, effect: Effect) {
    Terms { name, price, max_units, upkeep } = terms
    entered = Quote { name, price, max_units, upkeep: upkeep else 0, effect }
    state.catch_up()
    job: Int? = match @placement.updated(state.current.plan, @edited) {
      :own_job => none
      :joins(named, _) => named
      :lost_job => return ask_for_another("job")
    }

    way = state.save_quote(@edited, entered, job, @seen_units) catch problem {
      match problem {
        project.UnknownUse(_) => ask_for_another("use")
        project.UnknownJob(_) => ask_for_another("job")
        project.UnitChanged(_) => {
          toasts.show(
            "This fuel’s unit has changed, so nothing was saved. Open the form again.",
            kind: :error,
          )
          on.close()
        }
      }

      return
    }

    match way {
      :add_instead =>
        toasts.show("Another tab changed this quote, so yours was added as a new one.")
      :reprice(was) => say_what_is_kept(was)
      :add | :change(_) | :move(_) => {}
    }

    on.close()
  }

  fn save_saving(terms: Terms, saving: Saving) { save(terms, :use_less(saving)) }
  fn save_switch(terms: Terms, switch: Switch) { save(terms, :switch_fuel(switch)) }
  fn save_supply(terms: Terms, supply: Supply) { save(terms, :clean_supply(supply)) }

  fn remove(removed: Offer) {
    state.remove_quote(removed) catch project.OutOfDate(_) {
      toasts.show("Another tab changed this quote, so nothing was removed.", kind: :error)
      on.close()
      return
    }

    toasts.show("Removed “{removed.quote.name}”. Undo brings it back.")
    on.close()
  }

  <AlertDialog class="roomy" aria-label={@title} on.close={on.close()}>
    // allow(unchecked-edit): `save_quote` only replaces the quote that this form began with.
    <form
      id="quote"
      class="quote"
      on.submit={match stage {
        :use_less => save_saving(form)
        :switch_fuel => save_switch(form)
        :clean_supply => save_supply(form)
      }}
    >
      <hgroup><h2>{@title}</h2><p>{examples(stage)}</p></hgroup>
      <TermsFields name={@edited?.quote.name else ""} given={@given}/>
      <EffectFields stage={stage} given={@given} seen_units={@seen_units}/>
      <JobField stage={stage} edited={@edited} placement={edit @placement}/>
      <footer>
        if @edited is some(existing) {
          <button type="button" class="ghost danger remove" on.click={remove(existing)}>
            "Remove quote"
          </button>
        }
        <button type="button" on.click={on.close()}>"Cancel"</button>
        <button class="primary">"Save quote"</button>
      </footer>
    </form>
    <AskBeforeLosing form_id="quote"/>
  </AlertDialog>
}

fn say_what_is_kept(was: Measure) {
  if was.units() == 0 { return }
  now = state.current.plan.measures.first_where(measure => measure.offer.id == was.offer.id)
    else panic("a quote with a new price is still chosen")
  (name, units) = (now.offer.quote.name, now.units())
  if units == 0 {
    toasts.show("Money ran short, so “{name}” no longer buys any units.", kind: :warning)
    return
  }

  cost = "{if units == 1 { "costs" } else { "cost" }} {wording.money(now.money)}"
  kept = "“{name}” keeps {units.with_noun("unit", "units")}, which now {cost}."
  missing = min(was.units(), now.offer.quote.max_units) - units
  if missing == 0 {
    toasts.show(kept)
  } else {
    toasts.show("{kept} Money ran short for {missing.with_commas()} more.", kind: :warning)
  }
}

fn ask_for_another(missing: Str) {
  toasts.show("That {missing} has just been removed. Choose another.", kind: :error)
}

pub table examples(stage: Stage) -> Str {
  :use_less     => "Something that lowers demand, such as insulation or LED lighting."
  :switch_fuel  => "Something that runs on electricity instead, such as a heat pump or a car."
  :clean_supply => "A source of carbon-free electricity, such as solar panels."
}

view TermsFields(name: Str, given: Quote?) {
  <label>"Name" <input name="name" autocomplete="off" value={name}/></label>
  <div class="entries">
    <NumberField
      name="price"
      label="Price per unit"
      shown={given.map(it => wording.plain(it.price)) else ""}
      unit={wording.currency_code()}
    />
    <NumberField name="max_units" label="Room for" shown="{given?.max_units else 1}" unit="units"/>
    <NumberField
      name="upkeep"
      label="Upkeep per unit"
      shown={given.map(it => wording.plain(it.upkeep)) else "0"}
      unit="{wording.currency_code()}/year"
    />
  </div>
}
