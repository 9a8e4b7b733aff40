// Everything that a person has entered, as one value that can be saved or undone. Only this file
// can change a project.
import json { Json }
import unicode
import ./amounts { Energy, Funds, Money, Name, Percent }
import ./office { Fuel, Office, Rate, Use }
import ./plan { Plan }
import ./quote { Quote }
import ./saved_plan { Order, SavedPlan }

pub type Currency = usd | eur | gbp | cad | aud | nzd | chf | sek | inr | zar
pub Currency is Json

// Uses, measures and saved plans get their ids from `next_id`, so an id is never given out twice.
pub type Project {
  pub currency: Currency = :usd,
  pub target_cut: Percent,
  pub readonly office: Office,
  pub readonly plan: Plan,
  pub readonly saved_plans: List<SavedPlan> = [],
  next_id: Int,
}

pub Project is Json

pub fn Project.blank() -> Project {
  Project { target_cut: 30, office: Office {}, plan: Plan(50_000), next_id: 1 }
}

fn Project.new_id(edit self) -> Int {
  @next_id += 1
  @next_id - 1
}

pub fn Project.add_use(edit self, name: Name, fuel: Fuel, amount: Energy) -> ignorable Int {
  id = @new_id()
  @office.uses.push(Use { id, name, fuel, amount })
  id
}

pub fn Project.rename_use(edit self, id: Int, name: Name) {
  if @office.uses.find_where(use => use.id == id) is some(at) { @office.uses[at].name = name }
}

pub fn Project.set_amount(edit self, id: Int, amount: Energy) {
  if @office.uses.find_where(use => use.id == id) is some(at) { @office.uses[at].amount = amount }
}

pub fn Project.set_rate(edit self, fuel: Fuel, rate: Rate) { @office.rates[fuel] = rate }

// The quotes that work on this use go with it.
pub fn Project.remove_use(edit self, id: Int) {
  @office.uses.retain(use => use.id != id)
  for measure in @plan.measures.filter(it => it.quote.use_id() == id) { @plan.remove(measure.id) }
}

pub fn Project.add_quote(edit self, quote: Quote) -> ignorable Int {
  id = @new_id()
  @plan.put_quote(id, quote)
  id
}

// Adds the quote if it has no id yet, or if another tab has removed it meanwhile.
pub fn Project.save_quote(edit self, id: Int?, quote: Quote) {
  if id is some(known) and @plan.position_of(known) is not none {
    @plan.put_quote(known, quote)
  } else {
    @add_quote(quote)
  }
}

pub fn Project.remove_quote(edit self, id: Int) { @plan.remove(id) }

pub fn Project.reorder(edit self, id: Int, before: Int?) { @plan.reorder(id, before) }

pub fn Project.set_budget(edit self, budget: Funds) { @plan.set_budget(budget) }

pub fn Project.slide(edit self, id: Int, money: Money) {
  if @plan.position_of(id) is some(at) { @plan.slide(at, max(money, 0)) }
}

// Sets the sliders to buy just these.
pub fn Project.buy(edit self, orders: [Order]) { @plan = saved_plan.filled(@plan, orders) }

pub fn Project.position_of_saved(self, name: Str) -> Size? {
  @saved_plans.find_where(saved => unicode.name_key(saved.name) == unicode.name_key(name))
}

// Keeps what the plan buys now, in place of any saved plan with that name.
pub fn Project.save_plan(edit self, name: Name) {
  orders = saved_plan.orders_of(@plan)
  if @position_of_saved(name) is some(at) {
    @saved_plans[at].orders = orders
  } else {
    id = @new_id()
    @saved_plans.push(SavedPlan { id, name, orders })
  }
}

pub fn Project.delete_plan(edit self, id: Int) { @saved_plans.retain(saved => saved.id != id) }

// Returns none for text that isn't a project, or is one that this page couldn't have made.
pub fn read_project(text: Str) -> Project? {
  project = try json.try_decode<Project>(text)
  if project.has_sound_ids() { project } else { none }
}

fn Project.has_sound_ids(self) -> Bool {
  ids = @office.uses.map(use => use.id)
    + @plan.measures.map(measure => measure.id)
    + @saved_plans.map(saved => saved.id)
  Set.of(ids).size == ids.size and ids.all(id => id < @next_id)
}
