// How the page writes its amounts, and what it calls the stages.
import locale
import ../rules/amounts { Money, Tons }
import ../rules/office { Fuel }
import ../rules/quote { Stage }
import ../state

pub table stage_title(stage: Stage) -> Str {
  :use_less     => "Use less"
  :switch_fuel  => "Switch fuels"
  :clean_supply => "Clean the supply"
}

pub fn tons(amount: Tons) -> Text { "{locale.number(amount, decimals: 2)} t" }

// A cut, as the change in emissions that it makes.
pub fn change(cut: Tons) -> Text {
  sign = if cut > 0 { "−" } else if cut < 0 { "+" } else { "" }
  "{sign}{tons(cut.abs())}"
}

pub fn distance(gap: Tons) -> Text {
  if gap > 0 {
    "{tons(gap)} short"
  } else if gap < 0 {
    "{tons(-gap)} to spare"
  } else {
    "On target"
  }
}

pub fn currency_code() -> Text { state.current.currency.name.upper_ascii() }

// Cents are shown only if there are some.
pub fn money(amount: Money) -> Text {
  locale.money(amount, currency_code(), decimals: if amount.units % 100 == 0 { 0 } else { 2 })
}

pub fn whole_money(amount: Int) -> Text { locale.money(amount, currency_code(), decimals: 0) }

pub fn energy(amount: Int, fuel: Fuel) -> Text {
  unit = state.current.office.rate(fuel).unit
  "{locale.number(amount)} {if amount == 1 { unit.singular } else { unit.plural }}"
}

// A number as it would be typed in a field.
pub fn plain<D: Decimal>(number: D) -> Text { number.text().without_trailing_zeros() }
