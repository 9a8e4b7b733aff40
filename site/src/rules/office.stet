// The energy that an office uses in a year, before any measure.
import fields { Fields }
import json { Json }
import ./amounts { Carbon, Energy, Factor, Name, Tariff }

pub table Unit | singular: Str | plural: Str {
  kwh          | "kWh"         | "kWh"
  therm        | "therm"       | "therms"
  cubic_meter  | "m³"          | "m³"
  liter        | "liter"       | "liters"
  gallon       | "gallon"      | "gallons"
  kilogram     | "kg"          | "kg"
}

// The factors and tariffs are rough figures to start from, until a person enters their own.
pub table Fuel  | label: Str      | unit: Unit | factor: Factor | tariff: Tariff {
  electricity   | "Electricity"   | :kwh       | 0.3            | 0.16
  natural_gas   | "Natural gas"   | :therm     | 5.3            | 1.5
  heating_oil   | "Heating oil"   | :gallon    | 10.2           | 3.8
  propane       | "Propane"       | :gallon    | 5.7            | 2.7
  gasoline      | "Gasoline"      | :gallon    | 8.8            | 3.4
  diesel        | "Diesel"        | :gallon    | 10.2           | 3.9
  district_heat | "District heat" | :kwh       | 0.2            | 0.1
  other         | "Other fuel"    | :kilogram  | 0              | 0
}

pub Unit is Json
pub Fuel is Json

pub data Rate is Json { unit: Unit, factor: Factor, tariff: Tariff }

// One thing that the office uses energy for, such as heating or lighting.
pub data Use is Json, Fields { key id: Int, name: Name, fuel: Fuel, amount: Energy }

pub data Office is Json { uses: List<Use> = [], rates: Map<Fuel, Rate> = Map() }

pub fn Office.rate(self, fuel: Fuel) -> Rate {
  // A person's own figures are always the ones that count.
  claim if @rates.get(fuel) is some(own) { result == own }

  @rates.get(fuel) else Rate { unit: fuel.unit, factor: fuel.factor, tariff: fuel.tariff }
}

pub fn Office.carbon(self, fuel: Fuel, amount: Int) -> Carbon {
  i128(amount) * @rate(fuel).factor.units
}

pub fn Office.emissions(self) -> Carbon {
  claim result == @uses.sum(use => use.amount * @rate(use.fuel).factor.units)

  @uses.sum(use => @carbon(use.fuel, use.amount))
}
