// The open project, which is kept in the browser. Every change goes through this file, and can be
// undone.
import storage
import extra/undo { History }
import ./rules/amounts { Energy, Funds, Money, Name, Percent }
import ./rules/example { example_project }
import ./rules/office { Fuel, Rate, Use }
import ./rules/project { Currency, Project, read_project }
import ./rules/quote { Quote }
import ./rules/report { Report }
import ./rules/saved_plan { Order }

live slot = storage.slot(
  "project",
  example_project(),
  from_text: read_project,
  on.outside_change: forget_history(),
)

var history = History<Project>.new(max_steps: 200)

// The measure whose slider is being dragged. A whole drag is one step to undo.
var dragged_id: Int? = none

pub live current = @slot.value
pub live figures = Report(@current.office, @current.plan, @current.target_cut)
pub live is_example = @current.office == example_project().office
pub live is_unreadable = @slot.is_unreadable
pub live can_undo = @history.can_undo()
pub live can_redo = @history.can_redo()

fn change(make_change: pure fn(edit Project), drags: Int? = none) {
  before = copy @slot.value
  @slot.change(make_change)
  if @slot.value == before { return }
  if drags is none or drags != @dragged_id { @history.record(before) }
  @dragged_id = drags
}

// Otherwise Undo would erase what another tab has done.
fn forget_history() {
  @history.clear()
  end_drag()
}

pub fn step_back() {
  var restored = copy @slot.value
  if @history.undo(edit restored) { @slot.set(restored) }
  end_drag()
}

pub fn step_forward() {
  var restored = copy @slot.value
  if @history.redo(edit restored) { @slot.set(restored) }
  end_drag()
}

pub fn slide(id: Int, money: Money) { change(it => it.slide(id, money)) }

pub fn drag(id: Int, money: Money) { change(it => it.slide(id, money), drags: id) }

pub fn end_drag() { @dragged_id = none }

pub fn set_budget(budget: Funds) { change(it => it.plan.set_budget(budget)) }

pub fn set_target(cut: Percent) { change(it => it.target_cut = cut) }

pub fn set_currency(currency: Currency) { change(it => it.currency = currency) }

pub fn add_use(name: Name, fuel: Fuel, amount: Energy) {
  change(it => it.add_use(name, fuel, amount))
}

pub fn change_use(id: Int, make_change: pure fn(edit Use)) {
  change(it => {
    if edit it.office.uses.first_where(use => use.id == id) is some(use) { make_change(edit use) }
  })
}

pub fn remove_use(id: Int) { change(it => it.remove_use(id)) }

pub fn change_rate(fuel: Fuel, make_change: pure fn(edit Rate)) {
  change(it => {
    var rate = it.office.rate(fuel)
    make_change(edit rate)
    it.office.rates[fuel] = rate
  })
}

// Adds the quote if it has no id yet, or if another tab has removed it meanwhile.
pub fn save_quote(id: Int?, quote: Quote) {
  change(it => {
    if id is some(known) and it.plan.position_of(known) is not none {
      it.plan.put_quote(known, quote)
    } else {
      it.add_quote(quote)
    }
  })
}

pub fn remove_quote(id: Int) { change(it => it.plan.remove(id)) }

pub fn reorder(id: Int, before: Int?) { change(it => it.plan.reorder(id, before)) }

pub fn save_plan(name: Name) { change(it => it.save_plan(name)) }

pub fn delete_plan(id: Int) { change(it => it.saved_plans.retain(saved => saved.id != id)) }

// Sets the sliders to buy just these.
pub fn buy(orders: [Order]) { change(it => it.plan = saved_plan.filled(it.plan, orders)) }

pub fn open_project(opened: Project) { change(it => it = copy opened) }
