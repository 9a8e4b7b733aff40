// The open project, which is kept in the browser. Every change goes through this file.
import storage
import ./rules/amounts { Funds, Money, Percent }
import ./rules/example { example_project }
import ./rules/project { Project, read_project }
import ./rules/report { Report }

live slot = storage.slot("project", example_project(), from_text: read_project)

pub live current = @slot.value
pub live figures = Report(@current.office, @current.plan, @current.target_cut)

fn change(make_change: pure fn(edit Project)) { @slot.change(make_change) }

pub fn slide(id: Int, money: Money) { change(it => it.slide(id, money)) }

pub fn set_budget(budget: Funds) { change(it => it.plan.set_budget(budget)) }

pub fn set_target(cut: Percent) { change(it => it.target_cut = cut) }
