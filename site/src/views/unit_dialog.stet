// The form that gives a fuel another unit, with the factor and the price for that unit.
import locale
import widgets/dialog { AlertDialog }
import widgets/toasts
import ../rules/amounts { Factor, Tariff }
import ../rules/conversion { OutOfRange }
import ../rules/office { Fuel, Rate, Unit }
import ../rules/project { OutOfDate }
import ../state
import ./leaving { AskBeforeLosing }
import ./number_field { NumberField }
import ./wording

// `seen` is the fuel's rate as it was when `unit` was chosen.
pub view UnitDialog(fuel: Fuel, seen: Rate, unit: Unit, on.close) {
  var refusal: OutOfRange? = none

  live title = "{fuel.label} in {unit.plural}"
  live known = conversion.between(seen.unit, unit)

  fn save(factor: Factor, tariff: Tariff, converts_amounts: Bool = false) {
    state.change_unit(fuel, seen, Rate { unit, factor, tariff }, converts_amounts) catch problem {
      match problem {
        OutOfRange(amount) => {
          @refusal = amount
          return
        }
        OutOfDate(_) =>
          toasts.show("Another tab changed this fuel, so nothing was saved.", kind: :error)
      }
    }

    on.close()
  }

  <AlertDialog aria-label={@title} on.close={on.close()}>
    // allow(unchecked-edit): `change_unit` only replaces the rate that this form began with.
    <form
      id="unit"
      on.submit={
        @refusal = none
        save(form)
      }
    >
      <hgroup>
        <h2>{@title}</h2>
        <p>
          if @known is none {
            "Enter the factor and the price for one {unit.singular}."
          } else {
            "These are converted from {seen.unit.plural}. Change them if you have your own."
          }
        </p>
      </hgroup>
      <NumberField
        name="factor"
        label="New factor"
        shown={@known.map(it => wording.plain(it.per_unit(seen.factor))) else ""}
        unit="kg/{unit.singular}"
      />
      <NumberField
        name="tariff"
        label="New price"
        shown={@known.map(it => wording.plain(it.per_unit(seen.tariff))) else ""}
        unit="{wording.currency_code()}/{unit.singular}"
      />
      if @known is none {
        <p class="warning">
          "The amounts stay as entered, so check this fuel’s yearly uses and what its switches replace."
        </p>
      } else {
        <label>
          <input type="checkbox" name="converts_amounts" checked/>"Convert the amounts too"
        </label>
        <small class="muted">
          "Those are this fuel’s yearly uses, and what each switch on them replaces."
        </small>
      }
      if @refusal is some(refusal) {
        <p class="alert danger" role="alert">{explain(refusal, unit)}</p>
      }
      <footer>
        <button type="button" on.click={on.close()}>"Cancel"</button>
        <button class="primary">"Change unit"</button>
      </footer>
    </form>
    <AskBeforeLosing form_id="unit"/>
  </AlertDialog>
}

fn explain(refusal: OutOfRange, unit: Unit) -> Text {
  match refusal {
    :use(name, amount) => "“{name}” would be {locale.number(amount)} {unit.plural}, and a use can’t be over 100,000,000."
    :quote(name, replaces) => "“{name}” would replace {locale.number(replaces)} {unit.plural}, and that has to be from 1 to 100,000,000."
  }
}
