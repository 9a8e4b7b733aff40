// The emission factor and the price of each fuel that's in use.
import fields
import extra/data_table { column }
import ../rules/office { Fuel, Rate, Unit }
import ../rules/project { Currency }
import ../state
import ./saved_field { SavedField }
import ./unit_dialog { UnitDialog }

data Row is fields.Fields { fuel: Fuel }

// What the unit dialog is open for.
data Choosing { fuel: Fuel, seen: Rate, unit: Unit }

pub view Rates() {
  var choosing: Choosing? = none

  live columns = [
    column("fuel", "Fuel", sortable: false),
    column("unit", "Unit", has_data: false),
    column("factor", "Emission factor", has_data: false),
    column("tariff", "Price", has_data: false),
  ]
  live rows = Fuel.all.filter(fuel => is_needed(fuel)).map(fuel => Row { fuel })
  live table = data_table.table(@rows, row => row.fuel.name, @columns)

  <section class="card stack rates">
    <hgroup>
      <h2>"Emission factors and prices"</h2>
      <p>
        "These start as rough figures. Replace them with your supplier’s or your government’s, in kilograms of CO₂e."
      </p>
    </hgroup>
    <data_table.Table table={@table} label="Emission factors and prices">
      view cell(row, field) {
        <RateCell fuel={row.fuel} field={field} on.choose={@choosing = value}/>
      }
    </data_table.Table>
    <label class="row">
      "Currency"
      <select value={state.current.currency} on.change={state.set_currency(value)}>
        for choice in Currency.all {
          <option value={choice.name}>{choice.name.upper_ascii()}</option>
        }
      </select>
    </label>
  </section>
  if @choosing is some(choosing) {
    <UnitDialog
      fuel={choosing.fuel}
      seen={choosing.seen}
      unit={choosing.unit}
      on.close={@choosing = none}
    />
  }
}

// Electricity is always listed, since a switch of fuel can start to use it.
fn is_needed(fuel: Fuel) -> Bool {
  fuel == :electricity or state.current.office.uses.any(use => use.fuel == fuel)
}

view RateCell(fuel: Fuel, field: Str, on.choose: Choosing) {
  live rate = state.current.office.rate(fuel)

  match field {
    "fuel" => "{fuel.label}"
    "unit" if fuel == :electricity => "kWh"
    "unit" => <select
      aria-label="{fuel.label} unit"
      value={@rate.unit}
      on.change={if value != @rate.unit { on.choose(Choosing { fuel, seen: @rate, unit: value }) }}
    >
      for unit in Unit.all { <option value={unit.name}>{unit.plural}</option> }
    </select>
    "factor" => <SavedField field={:factor(fuel)} hides_label/>
    else => <SavedField field={:tariff(fuel)} hides_label/>
  }
}
