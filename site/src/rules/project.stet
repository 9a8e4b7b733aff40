// Everything that a person has entered, as one value that can be saved or undone. Only this file
// can change a project.
import json { Json }
import unicode
import ./amounts { Energy, Factor, Funds, Money, Name, Percent, Tariff }
import ./choice { Prospect }
import ./conversion
import ./office { Fuel, Office, Rate, Use }
import ./plan { Plan, has_job }
import ./quote { Measure, Offer, Quote }
import ./saved_plan { Order, SavedPlan }
import ./units { Units }

pub type Currency = usd | eur | gbp | cad | aud | nzd | chf | sek | inr | zar
pub Currency is Json

// Every change is proved to keep these claims, and text that breaks one doesn't read as a Project.
pub type Project {
  pub currency: Currency = :usd,
  pub target_cut: Percent,
  pub readonly office: Office,
  pub readonly plan: Plan,
  pub readonly saved_plans: List<SavedPlan> = [],
  next_id: Int,
}
  // Uses, quotes and saved plans get their ids from `next_id`, so no two of them share one. But
  // Undo or another project gives the same ids out again, so a change that waits in a dialog takes
  // the record that was `seen`, and not just its id.
  // allow(slow-guard): an office has a few dozen of each at most.
  claim @next_id >= 1 and has_sound_ids(@office.uses, @saved_plans, @next_id)
  // That goes for every quote and its job too, whether it's chosen or not. And no quote is left
  // with nothing to work on, so no money can go to one that is.
  // allow(slow-guard): an office has a few dozen quotes at most.
  claim every offer in plan.all_offers(@plan) {
    is_sound(offer, @office.uses, @saved_plans, @next_id)
  }
  claim every saved in @saved_plans { has_sound_orders(saved.orders, @next_id) }
  // Switches and supplies are quoted in kWh, so electricity can't have another unit.
  claim if @office.rates.get(:electricity) is some(rate) { rate.unit == :kwh }

pub Project is Json

// A quote works on a use that the office doesn't have.
pub type UnknownUse {}

// A quote is to join a job that its stage doesn't have.
pub type UnknownJob {}

// A switch was entered in a unit that its fuel no longer has.
pub type UnitChanged {}

// What was to be removed, converted or chosen has changed, or gone, since it was seen.
pub type OutOfDate {}

// Each of these has been given out already, and appears once.
spec fn are_issued(ids: [Int], next_id: Int) -> Bool {
  every at, id in ids {
    1 <= id < next_id and every earlier in 0..at { ids[earlier] != id }
  }
}

spec fn are_apart(ids: [Int], others: [Int]) -> Bool {
  every id in ids { not others.has(id) }
}

spec fn has_sound_ids(uses: [Use], plans: [SavedPlan], next_id: Int) -> Bool {
  (of_uses, of_plans) = (uses.map(it => it.id), plans.map(it => it.id))
  are_issued(of_uses, next_id) and are_issued(of_plans, next_id) and are_apart(of_uses, of_plans)
}

// It's a claim of Plan that no two quotes share an id.
spec fn is_sound(offer: Offer, uses: [Use], plans: [SavedPlan], next_id: Int) -> Bool {
  1 <= offer.id < next_id
    and 1 <= offer.job < next_id
    and (every use in uses { use.id != offer.id })
    and (every saved in plans { saved.id != offer.id })
    and has_use_for(uses, offer.quote)
}

fn has_use_for(uses: [Use], quote: Quote) -> Bool {
  id = quote.use_id() else return true
  uses.any(use => use.id == id)
}

// A measure has one order at most. It may have been removed since, but can't be one that's to come.
spec fn has_sound_orders(orders: [Order], next_id: Int) -> Bool {
  are_issued(orders.map(order => order.measure_id), next_id)
}

pub fn Project.blank() -> Project {
  Project { target_cut: 30, office: Office {}, plan: Plan(50_000), next_id: 1 }
}

pub fn Project.units(self) -> Units { Units { currency: @currency, office: @office } }

fn Project.new_id(edit self) -> Int {
  @next_id += 1
  @next_id - 1
}

pub fn Project.add_use(edit self, name: Name, fuel: Fuel, amount: Energy) -> ignorable Int {
  id = @new_id()
  @office.uses.push(Use { id, name, fuel, amount })
  id
}

pub fn Project.rename_use(edit self, id: Int, name: Name) {
  if @office.uses.find_where(use => use.id == id) is some(at) { @office.uses[at].name = name }
}

pub fn Project.set_amount(edit self, id: Int, amount: Energy) {
  if @office.uses.find_where(use => use.id == id) is some(at) { @office.uses[at].amount = amount }
}

pub fn Project.set_factor(edit self, fuel: Fuel, factor: Factor) {
  @office.rates[fuel] = Rate { ..@office.rate(fuel), factor }
}

pub fn Project.set_tariff(edit self, fuel: Fuel, tariff: Tariff) {
  @office.rates[fuel] = Rate { ..@office.rate(fuel), tariff }
}

// Replaces the rate that was seen with one in another unit. If another tab has changed it
// meanwhile, this is refused, so that nothing is converted twice.
pub fn Project.change_unit(edit self, fuel: Fuel, seen: Rate, rate: Rate, converts_amounts: Bool) {
  require fuel != :electricity
  spec wanted = if converts_amounts { conversion.between(seen.unit, rate.unit) } else { none }
  claim succeeds
    == (old @office.rate(fuel) == seen
      and if wanted is some(change) {
        change.suits_uses(old @office.uses, fuel)
          and change.suits_switches(old @plan, old @office.uses, fuel)
      })

  // It happens whole or not at all.
  claim if fails { identical(self, old self) } else { @office.rate(fuel) == rate }
  claim if succeeds and wanted is some(change) {
    change.gives_uses(@office.uses, old @office.uses, fuel)
      and change.gives_plan(@plan, old @plan, old @office.uses, fuel)
  }

  claim if wanted is none { @office.uses == old @office.uses and @plan == old @plan }

  // It changes no other fuel, no money on a slider and no plan's purchases.
  claim every other: Fuel {
    other == fuel or @office.rate(other) == (old @office).rate(other)
  }

  claim every use in old @office.uses {
    use.fuel == fuel
      or (@office.uses.has(use) and every at, was in old @plan.measures {
        was.offer.quote.use_id() != use.id or @plan.measures[at] == was
      })
  }

  claim identical(self, Project { ..old self, office: @office, plan: @plan })
  claim @plan.budget == old @plan.budget
  claim every at, was in old @plan.measures {
    now = @plan.measures[at]
    now.offer.id == was.offer.id and now.money == was.money and now.units() == was.units()
  }

  if @office.rate(fuel) != seen { fail OutOfDate {} }
  if converts_amounts and conversion.between(seen.unit, rate.unit) is some(change) {
    uses = change.of_uses(@office.uses, fuel)
    @plan = change.of_switches(@plan, @office.uses, fuel)
    @office.uses = uses
  }

  @office.rates[fuel] = rate
}

pub fn Project.quotes_for(self, use: Use) -> List<Quote> {
  @plan.offers().map(offer => offer.quote).filter(quote => quote.use_id() == use.id)
}

// The quotes that work on this use go with it.
pub fn Project.remove_use(edit self, seen: Use, seen_quotes: [Quote]) {
  claim succeeds == ((old @office.uses).has(seen) and old @quotes_for(seen) == seen_quotes)
  claim if fails { identical(self, old self) }
  claim if succeeds {
    @office.uses == (old @office.uses).filter(use => use.id != seen.id)
      and plan.is_left_by_use(@plan, old @plan, seen.id)
  }

  claim @saved_plans == old @saved_plans and @office.rates == old @office.rates
  claim @plan.budget == old @plan.budget

  // Nothing is lost that the person wasn't shown.
  claim every use in old @office.uses { use == seen or @office.uses.has(use) }
  claim every other in old @plan.measures {
    seen_quotes.has(other.offer.quote) or @plan.measures.has(other)
  }

  claim every other in old @plan.rivals { seen_quotes.has(other.quote) or @plan.holds(other) }

  if not @office.uses.has(seen) or @quotes_for(seen) != seen_quotes { fail OutOfDate {} }
  @office.uses.retain(use => use.id != seen.id)
  @plan.remove_quotes_for(seen.id)
}

// No measure or rival is lost or changed, but for the one that the person was shown.
spec fn keeps_unseen(now: Plan, was: Plan, seen: Offer?) -> Bool {
  (every measure in was.measures { now.measures.has(measure) or seen == measure.offer })
    and every rival in was.rivals { now.holds(rival) or seen == rival }
}

// What saving a quote does. The last three hold that quote as it was.
pub type WayToSave =
  | add
  // Another tab has changed, moved or removed the quote that this was to replace.
  | add_instead
  // It stays in its job, and is a rival or has the same price.
  | change(Offer)
  // It's chosen and stays in its job, so it's to keep its units.
  | reprice(Measure)
  | move(Offer)

// Replaces the quote that was seen, or adds this one, and returns the way that it took. Another tab
// may have removed its use or its job meanwhile. `job` is none for a job of its own, and
// `seen_units` are those that the quote was entered in.
pub fn Project.save_quote(
  edit self,
  seen: Offer?,
  quote: Quote,
  job: Int?,
  seen_units: Units,
) -> ignorable WayToSave {
  claim succeeds
    == (has_use_for(old @office.uses, quote)
      and not has_new_unit(quote, seen_units, old @units())
      and if job is some(named) { has_job(old @plan.measures, named, quote.stage()) })
  claim if fails { identical(self, old self) } else { @plan.offers().any(it => it.quote == quote) }
  claim @office == old @office and @saved_plans == old @saved_plans

  // What a switch replaces is never taken into another unit.
  claim if succeeds and quote.effect is :switch_fuel(switch) {
    every use in @office.uses {
      use.id != switch.use_id
        or @office.rate(use.fuel).unit == seen_units.office.rate(use.fuel).unit
    }
  }

  // The quote is in the job that was named, or else in one that has no other.
  claim if succeeds {
    any offer: Offer {
      @plan.holds(offer) and offer.quote == quote and stays_put(offer, job, @plan.rivals)
    }
  }

  // An edited quote that stays in its job keeps the id by which saved plans know it. It keeps its
  // money too, or at a new price, its units.
  claim every was in old @plan.measures {
    if succeeds and seen == was.offer and stays_put(was.offer, job, old @plan.rivals) {
      if quote.price == was.offer.quote.price {
        any now in @plan.measures {
          now.offer.id == was.offer.id
            and now.offer.quote == quote
            and now.money == min(was.money, quote.full_cost())
        }
      } else {
        plan.is_repriced(@plan, old @plan, was, quote)
      }
    }
  }

  // The page chooses its message by the result, which is true to what has happened.
  claim if succeeds {
    (result is :add_instead) == (seen is some(shown) and not (old @plan).holds(shown))
  }

  claim if succeeds and result is :reprice(was) {
    (old @plan.measures).has(was) and plan.is_repriced(@plan, old @plan, was, quote)
  }

  // No other save touches the rest of the plan, even its leftovers.
  claim keeps_unseen(@plan, old @plan, seen) or any was in old @plan.measures {
    seen == was.offer
      and stays_put(was.offer, job, old @plan.rivals)
      and quote.price != was.offer.quote.price
  }

  // Whatever is saved, it never changes what another job buys, and no job buys more than it did.
  claim every was in old @plan.measures {
    seen == was.offer or any now in @plan.measures { plan.buys_the_same(now, was) }
  }

  claim plan.buys_no_more(@plan, old @plan)

  if not has_use_for(@office.uses, quote) { fail UnknownUse {} }
  if has_new_unit(quote, seen_units, @units()) { fail UnitChanged {} }
  if job is some(named) and not has_job(@plan.measures, named, quote.stage()) { fail UnknownJob {} }

  way = way_to_save(@plan, seen, quote, job)
  prove every offer: Offer {
    if @plan.holds(offer) { is_sound(offer, @office.uses, @saved_plans, @next_id) }
  }

  match way {
    :add | :add_instead => {
      id = @new_id()
      @plan.add(Offer { id, job: job else id, quote })
    }
    :change(was) => {
      @plan.change_quote(was, quote)
      prove stays_put(Offer { ..was, quote }, job, @plan.rivals)
    }
    :reprice(was) => @plan.reprice(was, quote)
    :move(was) => {
      moved = Offer { id: was.id, job: job else @new_id(), quote }
      @plan.move_quote(moved)
      prove stays_put(moved, job, @plan.rivals)
    }
  }

  prove every offer: Offer {
    if @plan.holds(offer) { is_sound(offer, @office.uses, @saved_plans, @next_id) }
  }

  way
}

fn way_to_save(current: Plan, seen: Offer?, quote: Quote, job: Int?) -> WayToSave {
  shown = seen else return :add
  if not current.holds(shown) { return :add_instead }
  if not stays_put(shown, job, current.rivals) { return :move(shown) }
  if quote.price == shown.quote.price { return :change(shown) }

  // A rival has no units to keep.
  chosen =
    current.measures.first_where(measure => measure.offer == shown) else return :change(shown)
  :reprice(chosen)
}

// A quote that has no rival already has a job of its own.
fn stays_put(offer: Offer, job: Int?, rivals: [Offer]) -> Bool {
  match job {
    some(named) => named == offer.job
    none => rivals.all(rival => rival.job != offer.job)
  }
}

// Whether what a switch replaces has another unit than it was entered in.
fn has_new_unit(quote: Quote, seen: Units, now: Units) -> Bool {
  claim if result { quote.stage() == :switch_fuel }
  claim if result {
    any use in now.office.uses {
      quote.use_id() == use.id
        and (seen.office.rate(use.fuel).unit != now.office.rate(use.fuel).unit
          or any was in seen.office.uses { was.id == use.id and was.fuel != use.fuel })
    }
  }

  :switch_fuel(switch) = quote.effect else return false
  units.has_changed(:replaced_by_switch(switch.use_id), seen, now)
}

pub fn Project.remove_quote(edit self, seen: Offer) {
  claim succeeds == (old @plan).holds(seen)
  claim if succeeds { plan.closes_ranks(@plan, old @plan) }
  claim if succeeds {
    every offer in @plan.offers() { offer.id != seen.id }
  }

  claim keeps_unseen(@plan, old @plan, seen)
  claim @office == old @office and @saved_plans == old @saved_plans

  if not @plan.holds(seen) { fail OutOfDate {} }
  @plan.remove(seen.id)
}

pub fn Project.reorder(edit self, id: Int, before: Int?) {
  // This is all that `comparison.keeps_saved_figures` needs.
  claim identical(self, Project { ..old self, plan: @plan })
  claim plan.has_same_offers(@plan, old @plan)
  claim is_permutation(@plan.measures, old @plan.measures)

  @plan.reorder(id, before)
}

pub fn Project.set_budget(edit self, budget: Funds) { @plan.set_budget(budget) }

pub fn Project.slide(edit self, id: Int, money: Money) {
  if @plan.position_of(id) is some(at) { @plan.slide(at, max(money, 0)) }
}

// Chooses a rival, unless another tab has changed what that gives since it was seen.
pub fn Project.choose(edit self, seen: Prospect) {
  claim every at in 0..old @plan.rivals.size {
    if choice.prospect(old @office, old @plan, at) returns shown { shown != seen or succeeds }
  }

  claim if fails { identical(self, old self) } else { choice.is_met(seen, @office, @plan) }

  // This is all that `comparison.keeps_saved_figures` needs.
  claim identical(self, Project { ..old self, plan: @plan })
  claim plan.has_same_offers(@plan, old @plan)

  rival_at = @plan.rivals.find(seen.rival) else fail OutOfDate {}
  if choice.prospect(@office, @plan, rival_at) != seen { fail OutOfDate {} }
  @plan = @plan.choosing(rival_at)
}

// Sets the sliders to buy just these, and leaves the jobs where they are.
pub fn Project.buy(edit self, orders: [Order]) {
  claim identical(self, Project { ..old self, plan: saved_plan.ordered(old @plan, orders) })

  @plan = saved_plan.ordered(@plan, orders)
}

pub fn Project.open_plan(edit self, saved: SavedPlan) {
  // Compare has the figures of this very plan, and nothing else that they depend on changes.
  claim identical(self, Project { ..old self, plan: saved.opened(old @plan) })

  @plan = saved.opened(@plan)
}

pub fn Project.position_of_saved(self, name: Str) -> Size? {
  @saved_plans.find_where(saved => unicode.name_key(saved.name) == unicode.name_key(name))
}

spec fn is_named(saved: SavedPlan, name: Str) -> Bool {
  unicode.name_key(saved.name) == unicode.name_key(name)
}

// Keeps what the plan buys now, in place of any saved plan with that name.
pub fn Project.save_plan(edit self, name: Name) {
  claim identical(self, Project { ..old self, saved_plans: @saved_plans, next_id: @next_id })
  claim any saved in @saved_plans {
    is_named(saved, name) and saved.orders == saved_plan.orders_of(@plan)
  }

  // A name that's taken doesn't get a second plan.
  spec is_taken = (old @saved_plans).any(saved => is_named(saved, name))
  claim @saved_plans.size == old @saved_plans.size + (if is_taken { 0 } else { 1 })

  // No plan with another name is lost or changed.
  claim every at, saved in old @saved_plans { is_named(saved, name) or @saved_plans[at] == saved }

  orders = saved_plan.orders_of(@plan)
  if @position_of_saved(name) is some(at) {
    @saved_plans[at].orders = orders
  } else {
    id = @new_id()
    @saved_plans.push(SavedPlan { id, name, orders })
  }
}

pub fn Project.delete_plan(edit self, id: Int) {
  claim @saved_plans == (old @saved_plans).filter(saved => saved.id != id)

  @saved_plans.retain(saved => saved.id != id)
}

// Returns none for text that isn't a project, has a name that a project doesn't, or breaks a claim
// of Project or of its parts.
pub fn read_project(text: Str) -> Project? {
  json.decode_strict<Project>(text) catch json.Error(_) { return none }
}
