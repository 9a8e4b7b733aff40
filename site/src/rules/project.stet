// Everything that a person has entered, as one value that can be saved or undone.
import json { Json }
import unicode
import ./amounts { Energy, Money, Name, Percent }
import ./office { Fuel, Office, Use }
import ./plan { Plan }
import ./quote { Quote }
import ./saved_plan { SavedPlan }

pub type Currency = usd | eur | gbp | cad | aud | nzd | chf | sek | inr | zar
pub Currency is Json

// Uses, measures and saved plans get their ids from `next_id`, so an id is never given out twice.
pub data Project {
  currency: Currency = :usd,
  target_cut: Percent,
  office: Office,
  plan: Plan,
  saved_plans: List<SavedPlan> = [],
  next_id: Int,
}

pub Project is Json

pub fn Project.blank() -> Project {
  Project { target_cut: 30, office: Office {}, plan: Plan(50_000), next_id: 1 }
}

fn Project.new_id(edit self) -> Int {
  @next_id += 1
  @next_id - 1
}

pub fn Project.add_use(edit self, name: Name, fuel: Fuel, amount: Energy) -> ignorable Int {
  id = @new_id()
  @office.uses.push(Use { id, name, fuel, amount })
  id
}

// The quotes that work on this use go with it.
pub fn Project.remove_use(edit self, id: Int) {
  @office.uses.retain(use => use.id != id)
  for measure in @plan.measures.filter(it => it.quote.use_id() == id) { @plan.remove(measure.id) }
}

pub fn Project.add_quote(edit self, quote: Quote) -> ignorable Int {
  id = @new_id()
  @plan.put_quote(id, quote)
  id
}

pub fn Project.slide(edit self, id: Int, money: Money) {
  if @plan.position_of(id) is some(at) { @plan.slide(at, max(money, 0)) }
}

pub fn Project.position_of_saved(self, name: Str) -> Size? {
  @saved_plans.find_where(saved => unicode.name_key(saved.name) == unicode.name_key(name))
}

// Keeps what the plan buys now, in place of any saved plan with that name.
pub fn Project.save_plan(edit self, name: Name) {
  orders = saved_plan.orders_of(@plan)
  if @position_of_saved(name) is some(at) {
    @saved_plans[at].orders = orders
  } else {
    id = @new_id()
    @saved_plans.push(SavedPlan { id, name, orders })
  }
}

// Returns none for text that isn't a project, or is one that this page couldn't have made.
pub fn read_project(text: Str) -> Project? {
  project = try json.try_decode<Project>(text)
  if project.has_sound_ids() { project } else { none }
}

fn Project.has_sound_ids(self) -> Bool {
  ids = @office.uses.map(use => use.id)
    + @plan.measures.map(measure => measure.id)
    + @saved_plans.map(saved => saved.id)
  Set.of(ids).size == ids.size and ids.all(id => id < @next_id)
}
