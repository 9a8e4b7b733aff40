// The form for a new quote, or for changing one.
import widgets/dialog { AlertDialog }
import widgets/toasts
import ../rules/amounts { Funds, Name, Price, UnitLimit }
import ../rules/project
import ../rules/quote { Effect, Measure, Quote, Saving, Stage, Supply, Switch }
import ../state
import ./effect_fields { EffectFields }
import ./number_field { NumberField }
import ./wording

// The fields that every stage's quotes have.
data Terms { name: Name, price: Price, max_units: UnitLimit, upkeep: Funds? }

// `measure` is none for a new quote. A click outside doesn't close this, so no typing is lost.
pub view QuoteDialog(stage: Stage, measure: Measure?, on.close) {
  live title = if measure is none { "New quote" } else { "Edit quote" }

  fn save(terms: Terms, effect: Effect) {
    Terms { name, price, max_units, upkeep } = terms
    entered = Quote { name, price, max_units, upkeep: upkeep else 0, effect }
    is_out_of_date = measure is some(seen) and not state.current.plan.holds(seen.offer())
    state.save_quote(measure?.offer(), entered, none) catch problem {
      missing = match problem {
        project.UnknownUse(_) => "use"
        project.UnknownJob(_) => "job"
      }

      toasts.show("That {missing} has just been removed. Choose another.", kind: :error)
      return
    }

    if is_out_of_date {
      toasts.show("Another tab changed this quote, so yours was added as a new one.")
    }

    on.close()
  }

  fn save_saving(terms: Terms, saving: Saving) { save(terms, :use_less(saving)) }
  fn save_switch(terms: Terms, switch: Switch) { save(terms, :switch_fuel(switch)) }
  fn save_supply(terms: Terms, supply: Supply) { save(terms, :clean_supply(supply)) }

  fn remove(removed: Measure) {
    state.remove_quote(removed.offer()) catch project.OutOfDate(_) {
      toasts.show("Another tab changed this quote, so nothing was removed.", kind: :error)
      on.close()
      return
    }

    toasts.show("Removed “{removed.quote.name}”. Undo brings it back.")
    on.close()
  }

  <AlertDialog class="roomy" aria-label={@title} on.close={on.close()}>
    // allow(unchecked-edit): `save_quote` only replaces the quote that this form began with.
    <form
      id="quote"
      class="quote"
      on.submit={match stage {
        :use_less => save_saving(form)
        :switch_fuel => save_switch(form)
        :clean_supply => save_supply(form)
      }}
    >
      <hgroup><h2>{@title}</h2><p>{examples(stage)}</p></hgroup>
      <TermsFields given={measure?.quote}/>
      <EffectFields stage={stage} given={measure?.quote}/>
      <footer>
        if measure is some(existing) {
          <button type="button" class="ghost danger remove" on.click={remove(existing)}>
            "Remove quote"
          </button>
        }
        <button type="button" on.click={on.close()}>"Cancel"</button>
        <button class="primary">"Save quote"</button>
      </footer>
    </form>
  </AlertDialog>
}

pub table examples(stage: Stage) -> Str {
  :use_less     => "Something that lowers demand, such as insulation or LED lighting."
  :switch_fuel  => "Something that runs on electricity instead, such as a heat pump or a car."
  :clean_supply => "A source of carbon-free electricity, such as solar panels."
}

view TermsFields(given: Quote?) {
  <label>"Name" <input name="name" autocomplete="off" value={given?.name else ""}/></label>
  <div class="entries">
    <NumberField
      name="price"
      label="Price per unit"
      shown={given.map(it => wording.plain(it.price)) else ""}
      unit={wording.currency_code()}
    />
    <NumberField name="max_units" label="Room for" shown="{given?.max_units else 1}" unit="units"/>
    <NumberField
      name="upkeep"
      label="Upkeep per unit"
      shown={given.map(it => wording.plain(it.upkeep)) else "0"}
      unit="{wording.currency_code()}/year"
    />
  </div>
}
