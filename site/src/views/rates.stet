// The emission factor and the price of each fuel that's in use.
import fields
import extra/data_table { column }
import widgets/toasts
import ../rules/amounts { Factor, Tariff }
import ../rules/office { Fuel, Unit }
import ../rules/project { Currency }
import ../state
import ./number_field { NumberField }
import ./wording

data Row is fields.Fields { fuel: Fuel }

pub view Rates() {
  live columns = [
    column("fuel", "Fuel", sortable: false),
    column("unit", "Unit", has_data: false),
    column("factor", "Emission factor", has_data: false),
    column("tariff", "Price", has_data: false),
  ]
  live rows = Fuel.all.filter(fuel => is_needed(fuel)).map(fuel => Row { fuel })
  live table = data_table.table(@rows, row => row.fuel.name, @columns)

  <section class="card stack rates">
    <hgroup>
      <h2>"Emission factors and prices"</h2>
      <p>
        "These start as rough figures. Replace them with your supplier’s or your government’s, in kilograms of CO₂e."
      </p>
    </hgroup>
    <data_table.Table table={@table} label="Emission factors and prices">
      view cell(row, field) { <RateCell fuel={row.fuel} field={field}/> }
    </data_table.Table>
    <label class="row">
      "Currency"
      <select value={state.current.currency} on.change={state.set_currency(value)}>
        for choice in Currency.all {
          <option value={choice.name}>{choice.name.upper_ascii()}</option>
        }
      </select>
    </label>
  </section>
}

// Electricity is always listed, since a switch of fuel can start to use it.
fn is_needed(fuel: Fuel) -> Bool {
  fuel == :electricity or state.current.office.uses.any(use => use.fuel == fuel)
}

view RateCell(fuel: Fuel, field: Str) {
  live rate = state.current.office.rate(fuel)

  match field {
    "fuel" => "{fuel.label}"
    "unit" if fuel == :electricity => "kWh"
    "unit" => <select
      aria-label="{fuel.label} unit"
      value={@rate.unit}
      on.change={set_unit(fuel, value)}
    >
      for unit in Unit.all { <option value={unit.name}>{unit.plural}</option> }
    </select>
    // allow(form-timing): this form has just one field.
    "factor" => <form
      on.change={form.submit()}
      on.submit={
        set_factor(fuel, form)
        form.reset()
      }
    >
      <NumberField
        name="factor"
        label="{fuel.label} factor"
        shown={wording.plain(@rate.factor)}
        unit="kg/{@rate.unit.singular}"
        hides_label
      />
    </form>
    // allow(form-timing): this form has just one field.
    else => <form
      on.change={form.submit()}
      on.submit={
        set_tariff(fuel, form)
        form.reset()
      }
    >
      <NumberField
        name="tariff"
        label="{fuel.label} price"
        shown={wording.plain(@rate.tariff)}
        unit="{wording.currency_code()}/{@rate.unit.singular}"
        hides_label
      />
    </form>
  }
}

fn set_unit(fuel: Fuel, unit: Unit) {
  state.change_rate(fuel, rate => rate.unit = unit)
  toasts.show("No numbers were converted. Check this fuel’s amounts, factor, price and quotes.")
}

fn set_factor(fuel: Fuel, factor: Factor) { state.change_rate(fuel, rate => rate.factor = factor) }

fn set_tariff(fuel: Fuel, tariff: Tariff) { state.change_rate(fuel, rate => rate.tariff = tariff) }
