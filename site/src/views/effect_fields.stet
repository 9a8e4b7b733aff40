// The fields of a quote's form that say what it does, which differ from stage to stage.
import unicode
import ../rules/office { Use }
import ../rules/quote { Effect, Quote, Stage }
import ../rules/units { Units }
import ../state
import ./number_field { NumberField }
import ./wording

// The form keeps `seen_units`, which are those that it opened with.
pub view EffectFields(stage: Stage, given: Quote?, seen_units: Units) {
  var use_id: Int? = if given is some(existing) {
    existing.use_id()
  } else {
    state.current.office.uses.first()?.id
  }

  live chosen = state.current.office.uses.first_where(use => use.id == @use_id)

  if stage != :clean_supply {
    <label>
      "Works on"
      <select name="use_id" value={edit @use_id}>
        for use in state.current.office.uses { <option value={use.id}>{choice(use)}</option> }
      </select>
    </label>
  }
  match stage {
    :use_less => <SavingFields given={given?.effect}/>
    :switch_fuel => <SwitchFields given={given?.effect} use={@chosen} seen_units={seen_units}/>
    :clean_supply => <SupplyFields given={given?.effect}/>
  }
}

// Uses that share a name are told apart by their fuel and amount.
fn choice(use: Use) -> Text {
  name = unicode.name_key(use.name)
  if state.current.office.uses.count(it => unicode.name_key(it.name) == name) < 2 {
    return use.name
  }

  "{use.name} ({use.fuel.label}, {wording.energy(use.amount, use.fuel)} a year)"
}

view SavingFields(given: Effect?) {
  percent = if given is some(:use_less(saving)) { wording.plain(saving.percent) } else { "" }

  <NumberField name="percent" label="All the units together save" shown={percent} unit="%"/>
  <small class="muted">
    "Give the saving as if this were the only measure. Half of the units save half as much."
  </small>
}

view SwitchFields(given: Effect?, use: Use?, seen_units: Units) {
  (replaces, draws) = if given is some(:switch_fuel(switch)) {
    ("{switch.replaces}", "{switch.draws}")
  } else {
    ("", "")
  }

  unit = seen_units.office.rate(use?.fuel else :electricity).unit

  <div class="entries">
    <NumberField
      name="replaces"
      label="One unit replaces up to"
      shown={replaces}
      unit="{unit.plural}/year"
    />
    <NumberField name="draws" label="And for that it draws" shown={draws} unit="kWh/year"/>
  </div>
  <small class="muted">
    if use is some(it) {
      "“{it.name}” takes {wording.energy(it.amount, it.fuel)} today. "
    }
    "A unit that has less left to replace also draws less."
  </small>
}

view SupplyFields(given: Effect?) {
  (supplies, tariff) = if given is some(:clean_supply(supply)) {
    ("{supply.supplies}", wording.plain(supply.tariff))
  } else {
    ("", "0")
  }

  <div class="entries">
    <NumberField name="supplies" label="One unit supplies" shown={supplies} unit="kWh/year"/>
    <NumberField
      name="tariff"
      label="Its power costs"
      shown={tariff}
      unit="{wording.currency_code()}/kWh"
    />
  </div>
  <small class="muted">
    "Power beyond what the office still needs in a year counts for nothing. "
    "Seasons aren’t matched, so enter only the output that the office expects to use."
  </small>
}
