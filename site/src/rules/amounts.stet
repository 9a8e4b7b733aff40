// The numbers and names that a person enters. The upper limits are far beyond any office, and are
// there so that every sum can be exact.

pub type Money = Decimal(2)
pub type Funds = Money where 0 <= it <= 1_000_000_000, "Enter a sum from 0 to 1,000,000,000."

pub type Price = Money
  where 0.01 <= it <= 1_000_000_000, "Enter a price from 0.01 to 1,000,000,000."

// A year's energy, in whole units of its fuel, such as kWh or gallons.
pub type Energy = Int where 0 <= it <= 100_000_000, "Enter a whole number from 0 to 100,000,000."
pub type Capacity = Int where 1 <= it <= 100_000_000, "Enter a whole number from 1 to 100,000,000."

// Kilograms of CO₂e for each unit of a fuel. Published factors have up to five places.
pub type Factor = Decimal(5) where 0 <= it <= 100, "Enter a factor from 0 to 100 kg."

// The price of one unit of a fuel.
pub type Tariff = Decimal(5) where 0 <= it <= 10_000, "Enter a price from 0 to 10,000."

pub type Percent = Decimal(1) where 0 <= it <= 100, "Enter a percentage from 0 to 100."
pub type UnitLimit = Int where 1 <= it <= 10_000, "Enter a whole number from 1 to 10,000."
pub type Name = Text where not it.is_blank(), "Enter a name."

// CO₂e in the last place of a Factor, which is 0.00001 kg, so that nothing has to be rounded.
pub type Carbon = i128

// Metric tons of CO₂e, as they're shown.
pub type Tons = Decimal(2)

// A percentage that's worked out. Unlike a Percent, it can be over 100.
pub type Share = Decimal(1)

pub type Years = Decimal(1)

// Rounds to the nearest hundredth of a ton, which is a million of Carbon's units.
pub fn tons(carbon: Carbon) -> Tons {
  claim -500_000 < result.units * 1_000_000 - carbon <= 500_000

  Tons.units(Int((carbon + 500_000).floor_div(1_000_000)))
}

expect tons(499_999) == 0 and tons(500_000) == 0.01 and tons(123_456_789) == 1.23
