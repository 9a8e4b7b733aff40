// A supplier's quote for an improvement, and what a sum of money buys of it.
import json { Json }
import ./amounts { Capacity, Energy, Funds, Money, Name, Percent, Price, Tariff, UnitLimit }

part proofs/quote

// Measures act in this order.
pub type Stage = use_less | switch_fuel | clean_supply

pub type Effect = use_less(Saving) | switch_fuel(Switch) | clean_supply(Supply)
pub Effect is Json { tag = :member("stage") }

// All of the quote's units together save this percentage of what's left of one use of energy.
pub data Saving is Json { use_id: Int, percent: Percent }

// Each unit replaces up to this much of one use's fuel, and draws this many kWh at that full load.
pub data Switch is Json { use_id: Int, replaces: Capacity, draws: Energy }

// Each unit supplies up to this many kWh without carbon, and the tariff is paid on those used.
pub data Supply is Json { supplies: Capacity, tariff: Tariff = 0 }

// The price and the yearly upkeep are for one unit.
pub data Quote is Json {
  name: Name,
  price: Price,
  max_units: UnitLimit,
  upkeep: Funds = 0,
  effect: Effect,
}

pub fn Quote.stage(self) -> Stage {
  match @effect {
    :use_less(_) => :use_less
    :switch_fuel(_) => :switch_fuel
    :clean_supply(_) => :clean_supply
  }
}

// The use of energy that it works on. A clean supply serves them all.
pub fn Quote.use_id(self) -> Int? {
  match @effect {
    :use_less(saving) => saving.use_id
    :switch_fuel(switch) => switch.use_id
    :clean_supply(_) => none
  }
}

pub fn Quote.full_cost(self) -> Money { @price * @max_units }

// A quote that has been entered, whether it's chosen or a rival, and the id of the job that it's
// for. An older quote has a lower id. A job starts with the id of its first quote, and keeps that
// whichever is chosen.
pub data Offer is Json { key id: Int, job: Int, quote: Quote }

// An offer is replaced whole, and never edited in place, so that a page's copies of a plan can
// share it. Suggest makes thousands of those.
pub fn Offer.with_capacity(self, replaces: Capacity) -> Offer {
  :switch_fuel(switch) = @quote.effect else return self
  Offer { ..self, quote: Quote { ..@quote, effect: :switch_fuel(Switch { ..switch, replaces }) } }
}

// A job's chosen quote, and the money that has been slid to it.
pub data Measure { offer: Offer, money: Funds = 0 } where money <= offer.quote.full_cost()

// A measure as it's saved. It has `job_id` only if that differs from its own id.
pub data SavedMeasure is Json { id: Int, quote: Quote, money: Funds = 0, job_id: Int? = none }
  where money <= quote.full_cost() and job_id != id

pub Measure is StandIn {
  fn stand_in(self) -> SavedMeasure {
    Offer { id, job, quote } = @offer
    SavedMeasure { id, quote, money: @money, job_id: if job == id { none } else { job } }
  }

  fn from_stand_in(take saved: SavedMeasure) -> Measure? {
    SavedMeasure { id, quote, money, job_id } = take saved
    Measure { offer: Offer { id, job: job_id else id, quote }, money }
  }
}

pub fn Measure.units(self) -> Int {
  // The money covers the units that are bought, and wouldn't cover another.
  claim @offer.quote.price * result <= @money < @offer.quote.price * (result + 1)
  claim 0 <= result <= @offer.quote.max_units

  @money.units / @offer.quote.price.units
}

pub fn Measure.spent(self) -> Money { @offer.quote.price * @units() }

// The money that's too small for another unit.
pub fn Measure.leftover(self) -> Money {
  claim 0 <= result < @offer.quote.price
  claim @spent() + result == @money

  Money.units(@money.units % @offer.quote.price.units)
}

pub fn Measure.give_up_leftover(edit self, wanted: Money) {
  require wanted >= 0
  claim @money == old @money - min(wanted, old @leftover())
  claim @offer == old @offer and @units() == old @units()

  @money -= min(wanted, @leftover())
}
