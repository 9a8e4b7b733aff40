// The open project, which is kept in the browser. Every change goes through this file, and can be
// undone.
import storage
import extra/undo { History }
import ./rules/amounts { Funds, Money, Percent }
import ./rules/example { example_project }
import ./rules/project { Project, read_project }
import ./rules/report { Report }

live slot = storage.slot(
  "project",
  example_project(),
  from_text: read_project,
  on.outside_change: forget_history(),
)

var history = History<Project>.new(max_steps: 200)

// The measure whose slider is being dragged. A whole drag is one step to undo.
var dragged_id: Int? = none

pub live current = @slot.value
pub live figures = Report(@current.office, @current.plan, @current.target_cut)
pub live can_undo = @history.can_undo()
pub live can_redo = @history.can_redo()

fn change(make_change: pure fn(edit Project), drags: Int? = none) {
  before = copy @slot.value
  @slot.change(make_change)
  if @slot.value == before { return }
  if drags is none or drags != @dragged_id { @history.record(before) }
  @dragged_id = drags
}

// Otherwise Undo would erase what another tab has done.
fn forget_history() {
  @history.clear()
  end_drag()
}

pub fn step_back() {
  var restored = copy @slot.value
  if @history.undo(edit restored) { @slot.set(restored) }
  end_drag()
}

pub fn step_forward() {
  var restored = copy @slot.value
  if @history.redo(edit restored) { @slot.set(restored) }
  end_drag()
}

pub fn slide(id: Int, money: Money) { change(it => it.slide(id, money)) }

pub fn drag(id: Int, money: Money) { change(it => it.slide(id, money), drags: id) }

pub fn end_drag() { @dragged_id = none }

pub fn set_budget(budget: Funds) { change(it => it.plan.set_budget(budget)) }

pub fn set_target(cut: Percent) { change(it => it.target_cut = cut) }
