// A number is saved in the unit that it was entered in, or not at all. So a form notes the `Units`
// when it's begun, and asks `has_changed` before it saves.
import ./office { Fuel, Office }
import ./project { Currency }

pub data Units { currency: Currency, office: Office }

// What a number measures.
pub type Quantity =
  | money
  // An amount of this fuel, or its factor.
  | of_fuel(Fuel)
  | tariff(Fuel)
  | yearly_use(use_id: Int)
  | replaced_by_switch(use_id: Int)

pub fn has_changed(quantity: Quantity, seen: Units, now: Units) -> Bool {
  match quantity {
    :money => seen.currency != now.currency
    :of_fuel(fuel) => has_new_fuel_unit(fuel, seen.office, now.office)
    :tariff(fuel) =>
      seen.currency != now.currency or has_new_fuel_unit(fuel, seen.office, now.office)
    :yearly_use(id) => has_new_use_unit(id, seen.office, now.office)
    // A switch's form may be given a use that has been added since it opened.
    :replaced_by_switch(id) => has_new_use_unit(id, seen.office, now.office)
      or now.office.uses.any(
        use => use.id == id and has_new_fuel_unit(use.fuel, seen.office, now.office)
      )
  }
}

fn has_new_fuel_unit(fuel: Fuel, seen: Office, now: Office) -> Bool {
  seen.rate(fuel).unit != now.rate(fuel).unit
}

// Another project may have given the id to a use of another fuel.
fn has_new_use_unit(id: Int, seen: Office, now: Office) -> Bool {
  now.uses.any(
    use => use.id == id
      and seen.uses.any(was => was.id == id and seen.rate(was.fuel).unit != now.rate(use.fuel).unit)
  )
}
