// The values that are saved without a button: what each stands for, and how it's saved.
import locale
import widgets/toasts
import ../rules/amounts { Energy, Factor, Funds, Name, Percent, Tariff }
import ../rules/office { Fuel }
import ../rules/units { Quantity }
import ../state
import ./wording

pub type Field =
  | target
  | budget
  | money(measure_id: Int)
  | use_name(use_id: Int)
  | amount(use_id: Int)
  | factor(Fuel)
  | tariff(Fuel)

pub fn Field.quantity(self) -> Quantity? {
  match self {
    :target | :use_name(_) => none
    :budget | :money(_) => :money
    :amount(use_id) => :yearly_use(use_id)
    :factor(fuel) => :of_fuel(fuel)
    :tariff(fuel) => :tariff(fuel)
  }
}

// What a field stands for now. `plain` is its value as it would be typed, and `in_words` as a
// message gives it.
pub data Setting { label: Text, unit: Text, plain: Text, in_words: Text }

fn Setting.of<D: Decimal>(label: Str, number: D, unit: Str) -> Setting {
  in_words = "{locale.number(number, max_decimals: 5)}{if unit == "%" { "" } else { " " }}{unit}"
  Setting { label, unit, plain: wording.plain(number), in_words }
}

// Returns none if the field's measure or use has gone.
pub fn Field.setting(self) -> Setting? {
  (office, plan, currency) = (state.current.office, state.current.plan, wording.currency_code())
  match self {
    :target => Setting.of("Target cut", state.current.target_cut, "%")
    :budget => Setting.of("Budget", plan.budget, currency)
    :money(id) => {
      measure = try plan.measures.first_where(it => it.offer.id == id)
      Setting.of("Money for {measure.offer.quote.name}", measure.money, currency)
    }
    :use_name(id) => {
      name = (try office.uses.first_where(it => it.id == id)).name
      Setting { label: "Name of {name}", unit: "", plain: name, in_words: "“{name}”" }
    }
    :amount(id) => {
      use = try office.uses.first_where(it => it.id == id)
      Setting {
        label: "Yearly use for {use.name}",
        unit: office.rate(use.fuel).unit.plural,
        plain: "{use.amount}",
        in_words: wording.energy(use.amount, use.fuel),
      }
    }
    :factor(fuel) => {
      rate = office.rate(fuel)
      Setting.of("{fuel.label} factor", rate.factor, "kg/{rate.unit.singular}")
    }
    :tariff(fuel) => {
      rate = office.rate(fuel)
      Setting.of("{fuel.label} price", rate.tariff, "{currency}/{rate.unit.singular}")
    }
  }
}

// A form fills each of these functions' `entry`, and refuses text that doesn't fit its type.

pub fn save_target(entry: Percent) { state.set_target(entry) }

pub fn save_budget(entry: Funds) {
  if entry < state.current.plan.spent() {
    toasts.show("The last measures were cut back to fit the smaller budget.")
  }

  state.set_budget(entry)
}

pub fn save_money(id: Int, entry: Funds) {
  state.slide(id, entry)
  if state.current.plan.measures.first_where(it => it.offer.id == id) is some(now)
      and now.money < entry {
    kept = "“{now.offer.quote.name}” has {wording.money(now.money)}"
    toasts.show("{kept}, which is all that its room and the budget allow.", kind: :warning)
  }
}

pub fn save_name(id: Int, entry: Name) { state.rename_use(id, entry) }

pub fn save_amount(id: Int, entry: Energy) { state.set_amount(id, entry) }

pub fn save_factor(fuel: Fuel, entry: Factor) { state.set_factor(fuel, entry) }

pub fn save_tariff(fuel: Fuel, entry: Tariff) { state.set_tariff(fuel, entry) }
