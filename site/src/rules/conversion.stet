// Turns a fuel's numbers from one unit into another.
import ./amounts { Capacity, Energy, Name }
import ./office { Fuel, Unit, Use }
import ./plan { Plan, all_offers }
import ./quote { Measure, Offer, Quote, Switch }

type Count = Int where 1 <= it <= 1_000_000

// This many of the old unit are exactly that many of the new.
pub data Conversion { of_old: Count, of_new: Count }

// In the new unit, this use or this quote would have an amount that's outside its limits.
pub type OutOfRange = use(name: Name, amount: Int) | quote(name: Name, replaces: Int)

// A therm is 29.3071 kWh, and a US gallon is 3.78541 liters.
pub table between(from: Unit, to: Unit) -> Conversion? {
  :therm  | :kwh    => Conversion { of_old: 10_000, of_new: 293_071 }
  :kwh    | :therm  => Conversion { of_old: 293_071, of_new: 10_000 }
  :gallon | :liter  => Conversion { of_old: 100_000, of_new: 378_541 }
  :liter  | :gallon => Conversion { of_old: 378_541, of_new: 100_000 }
  _       | _       => none
}

// It's the whole number that's nearest to `top / bottom`, with a half going up.
spec fn is_nearest(whole: Int, top: Int, bottom: Int) -> Bool {
  -bottom < 2 * (whole * bottom - top) <= bottom
}

fn nearest(top: Int, bottom: Count) -> Int { (2 * top + bottom).floor_div(2 * bottom) }

// The result may be outside an amount's limits.
pub fn Conversion.amount(self, amount: Energy) -> Int {
  claim is_nearest(result, amount * @of_new, @of_old)

  nearest(amount * @of_new, @of_old)
}

// Converts a factor or a price, to its last place. A smaller unit has less of either.
pub fn Conversion.per_unit<D: Decimal>(self, figure: D) -> D {
  claim is_nearest(result.units, figure.units * @of_old, @of_new)

  D.units(nearest(figure.units * @of_old, @of_new))
}

pub spec fn Conversion.suits_uses(self, uses: [Use], fuel: Fuel) -> Bool {
  every use in uses { use.fuel != fuel or @amount(use.amount) <= 100_000_000 }
}

// Each use of this fuel has its amount converted, and nothing else differs.
pub spec fn Conversion.gives_uses(self, now: [Use], was: [Use], fuel: Fuel) -> Bool {
  now.size == was.size and every at, use in was {
    now[at] == Use { ..use, amount: now[at].amount }
      and now[at].amount == if use.fuel == fuel { @amount(use.amount) } else { use.amount }
  }
}

pub fn Conversion.of_uses(self, uses: [Use], fuel: Fuel) -> List<Use> {
  claim succeeds == @suits_uses(uses, fuel)
  claim if succeeds { @gives_uses(result, uses, fuel) }

  var converted = List<Use>()
  for use in uses {
    wanted = if use.fuel == fuel { @amount(use.amount) } else { use.amount }
    amount = Energy.of(wanted) else fail OutOfRange.use(use.name, wanted)
    converted.push(Use { ..use, amount })
  }

  converted
}

fn replaces_fuel(switch: Switch, uses: [Use], fuel: Fuel) -> Bool {
  uses.any(use => use.id == switch.use_id and use.fuel == fuel)
}

spec fn Conversion.suits_quote(self, quote: Quote, uses: [Use], fuel: Fuel) -> Bool {
  if quote.effect is :switch_fuel(switch) and replaces_fuel(switch, uses, fuel) {
    1 <= @amount(switch.replaces) <= 100_000_000
  }
}

pub spec fn Conversion.suits_switches(self, pot: Plan, uses: [Use], fuel: Fuel) -> Bool {
  every offer in all_offers(pot) { @suits_quote(offer.quote, uses, fuel) }
}

spec fn Conversion.gives_quote(self, now: Quote, was: Quote, uses: [Use], fuel: Fuel) -> Bool {
  if was.effect is :switch_fuel(switch) and replaces_fuel(switch, uses, fuel) {
    now == Quote { ..was, effect: now.effect }
      and now.effect is :switch_fuel(converted)
      and converted == Switch { ..switch, replaces: converted.replaces }
      and converted.replaces == @amount(switch.replaces)
  } else {
    now == was
  }
}

spec fn Conversion.gives_offer(self, now: Offer, was: Offer, uses: [Use], fuel: Fuel) -> Bool {
  now.id == was.id and now.job == was.job and @gives_quote(now.quote, was.quote, uses, fuel)
}

// Each switch from this fuel, chosen or not, has what it replaces converted. Nothing else differs.
pub spec fn Conversion.gives_plan(self, now: Plan, was: Plan, uses: [Use], fuel: Fuel) -> Bool {
  now.budget == was.budget
    and now.measures.size == was.measures.size
    and now.rivals.size == was.rivals.size
    and (every at, it in was.measures { now.measures[at].money == it.money })
    and every at, it in all_offers(was) { @gives_offer(all_offers(now)[at], it, uses, fuel) }
}

// What a switch from this fuel replaces in the new unit. It's none for any other quote.
fn Conversion.capacity(self, quote: Quote, uses: [Use], fuel: Fuel) -> Capacity? {
  :switch_fuel(switch) = quote.effect else return none
  if not replaces_fuel(switch, uses, fuel) { return none }
  wanted = @amount(switch.replaces)
  Capacity.of(wanted) else fail OutOfRange.quote(quote.name, wanted)
}

pub fn Conversion.of_switches(self, pot: Plan, uses: [Use], fuel: Fuel) -> Plan {
  claim succeeds == @suits_switches(pot, uses, fuel)
  claim if succeeds { @gives_plan(result, pot, uses, fuel) }

  var converted = copy pot
  for at, offer in pot.offers() {
    invariant every i, was in all_offers(pot) {
      now = all_offers(converted)[i]
      if i < at { @gives_offer(now, was, uses, fuel) } else { now == was }
    }

    if @capacity(offer.quote, uses, fuel) is some(replaces) { converted.set_capacity(at, replaces) }
  }

  converted
}
