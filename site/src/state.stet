// The open project, which is kept in the browser. Every change goes through this file, and can be
// undone.
import storage
import extra/undo { History }
import ./rules/amounts { Energy, Factor, Funds, Money, Name, Percent, Tariff }
import ./rules/choice { Prospect }
import ./rules/example { example_project }
import ./rules/office { Fuel, Rate, Use }
import ./rules/project { Currency, Project, WayToSave, read_project }
import ./rules/quote { Offer, Quote }
import ./rules/report { Report }
import ./rules/saved_plan { Order, SavedPlan }
import ./rules/units { Quantity, Units }

const storage_key = "project"

live slot = storage.slot(
  storage_key,
  example_project(),
  from_text: read_project,
  on.outside_change: forget_history(),
)

var history = History<Project>.new(max_steps: 200)

// The measure whose slider is being dragged. A whole drag is one step to undo.
var dragged_id: Int? = none

pub live current = @slot.value
pub live figures = Report(@current.office, @current.plan, @current.target_cut)
pub live is_example = @current.office == example_project().office
pub live is_unreadable = @slot.is_unreadable
pub live is_unsaved = @slot.has_failed
pub live can_undo = @history.can_undo()
pub live can_redo = @history.can_redo()

// A tab that's frozen, or waits behind the Back button, doesn't hear what other tabs save.
pub fn catch_up() { @slot.read_again() }

task catch_up_on_return {
  loop {
    await Window.wait_for(["pageshow", "visibilitychange"])
    catch_up()
  }
}

pub fn has_changed_unit(quantity: Quantity, seen: Units) -> Bool {
  units.has_changed(quantity, seen, @current.units())
}

// Every stored text that didn't read as a project. The slot sets one aside before saving over it.
pub var unreadable_texts = List<Text>()

task find_unreadable_texts {
  restart on @is_unreadable

  var keys = Storage.keys(:local).filter(key => key.starts_with("{storage_key}.unread"))
  if @is_unreadable { keys.push(storage_key) }
  @unreadable_texts = keys.filter_map(key => Storage.get(:local, key))
}

fn change<R: Owned, E>(make_change: pure fn(edit Project) -> R fails E, drags: Int? = none) -> R
    fails E {
  catch_up()
  before = copy @slot.value
  answer = @slot.change(make_change)
  if @slot.value == before { return answer }
  if drags is none or drags != @dragged_id { @history.record(before) }
  @dragged_id = drags
  answer
}

// Otherwise Undo would erase what another tab has done.
fn forget_history() {
  @history.clear()
  end_drag()
}

pub fn step_back() {
  catch_up()
  var restored = copy @slot.value
  if @history.undo(edit restored) { restore(restored) }
  end_drag()
}

pub fn step_forward() {
  catch_up()
  var restored = copy @slot.value
  if @history.redo(edit restored) { restore(restored) }
  end_drag()
}

// A slot whose save has failed hears nothing more of other tabs, so the history may be older than
// what's stored. `set` would save over that, and `change` won't.
fn restore(restored: Project) { @slot.change(it => it = copy restored) }

pub fn slide(id: Int, money: Money) { change(it => it.slide(id, money)) }

pub fn drag(id: Int, money: Money) { change(it => it.slide(id, money), drags: id) }

pub fn end_drag() { @dragged_id = none }

pub fn set_budget(budget: Funds) { change(it => it.set_budget(budget)) }

pub fn set_target(cut: Percent) { change(it => it.target_cut = cut) }

pub fn set_currency(currency: Currency) { change(it => it.currency = currency) }

pub fn add_use(name: Name, fuel: Fuel, amount: Energy) {
  _ = change(it => it.add_use(name, fuel, amount))
}

pub fn rename_use(id: Int, name: Name) { change(it => it.rename_use(id, name)) }

pub fn set_amount(id: Int, amount: Energy) { change(it => it.set_amount(id, amount)) }

pub fn remove_use(seen: Use, seen_quotes: [Quote]) {
  change(it => it.remove_use(seen, seen_quotes))
}

pub fn set_factor(fuel: Fuel, factor: Factor) { change(it => it.set_factor(fuel, factor)) }

pub fn set_tariff(fuel: Fuel, tariff: Tariff) { change(it => it.set_tariff(fuel, tariff)) }

pub fn change_unit(fuel: Fuel, seen: Rate, rate: Rate, converts_amounts: Bool) {
  change(it => it.change_unit(fuel, seen, rate, converts_amounts))
}

pub fn save_quote(seen: Offer?, quote: Quote, job: Int?, seen_units: Units) -> WayToSave {
  change(it => it.save_quote(seen, quote, job, seen_units))
}

pub fn remove_quote(seen: Offer) { change(it => it.remove_quote(seen)) }

pub fn choose(seen: Prospect) { change(it => it.choose(seen)) }

pub fn reorder(id: Int, before: Int?) { change(it => it.reorder(id, before)) }

pub fn save_plan(name: Name) { change(it => it.save_plan(name)) }

pub fn open_plan(saved: SavedPlan) { change(it => it.open_plan(saved)) }

pub fn delete_plan(id: Int) { change(it => it.delete_plan(id)) }

pub fn buy(orders: [Order]) { change(it => it.buy(orders)) }

pub fn open_project(opened: Project) { change(it => it = copy opened) }
