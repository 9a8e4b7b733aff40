// The plan on the sliders and the saved plans, side by side.
import fields { Fields }
import ./amounts { Money, Tons, Years }
import ./plan { Plan, funded }
import ./project { Project }
import ./report { Report }
import ./saved_plan { Order, SavedPlan }

pub data Row is Fields {
  // This is none for the plan on the sliders.
  saved_id: Int?,
  name: Text,
  purchases: Text,
  is_cut_back: Bool,
  cut: Tons,
  gap: Tons,
  running_cost: Int,
  spent: Money,
  // This is none for a plan that doesn't lower the running cost.
  payback_years: Years?,
}

// The row has this plan's figures, by the current energy use, rates and target.
spec fn has_figures_of(row: Row, bought: Plan, current: Project) -> Bool {
  figures = Report(current.office, bought, current.target_cut)
  row.cut == figures.today - figures.remaining
    and row.gap == figures.remaining - figures.target
    and row.running_cost == figures.cost
    and row.spent == bought.spent()
    and row.payback_years == report.payback(current.office, bought)
}

spec fn shows_saved(row: Row, saved: SavedPlan, current: Project) -> Bool {
  bought = saved.opened(current.plan)
  row.saved_id == saved.id
    and row.name == saved.name
    and has_figures_of(row, bought, current)
    and row.is_cut_back == any order in saved.orders { not saved_plan.is_bought(order, bought) }
}

pub fn rows(current: Project) -> List<Row> {
  claim result.size == 1 + current.saved_plans.size
  claim result[0].saved_id is none and has_figures_of(result[0], current.plan, current)
  claim every at, saved in current.saved_plans { shows_saved(result[at + 1], saved, current) }

  // No plan looks better by spending money that isn't there.
  claim every row in result { row.spent <= current.plan.budget }

  var all: List<Row> = [row_for(current, current.plan, none)]
  for saved in current.saved_plans {
    all.push(row_for(current, saved.opened(current.plan), saved))
  }

  all
}

// Dragging and choosing leave every quote in its job, so they change none of a saved plan's
// figures.
pub proof fn keeps_saved_figures(
  before: Project,
  after: Project,
  saved: SavedPlan,
  was: Row,
  now: Row,
) {
  require identical(after.office, before.office) and after.target_cut == before.target_cut
  require plan.has_same_offers(after.plan, before.plan)
  require before.saved_plans.has(saved)
  claim if shows_saved(was, saved, before) and shows_saved(now, saved, after) {
    now == Row { ..was, purchases: now.purchases }
  }

  saved_plan.keeps_its_purchases(saved, before.plan, after.plan)
  if saved.opened(before.plan) returns a and saved.opened(after.plan) returns b {
    report.ignores_unfunded(before.office, a, b, before.target_cut)
    fill_the_same_orders(a, b, saved.orders)
    fill_the_same_orders(b, a, saved.orders)
  }
}

proof fn fill_the_same_orders(a: Plan, b: Plan, orders: [Order]) {
  require funded(a.measures) == funded(b.measures)
  claim every order in orders {
    if saved_plan.is_bought(order, a) { saved_plan.is_bought(order, b) }
  }
}

fn row_for(current: Project, bought: Plan, saved: read SavedPlan?) -> Row {
  figures = Report(current.office, bought, current.target_cut)
  funded = bought.measures.filter(measure => measure.units() > 0)
  Row {
    saved_id: saved?.id,
    name: saved?.name else "On the sliders now",
    purchases: funded.map(measure => "{measure.quote.name} ×{measure.units()}").join(", "),
    is_cut_back: saved is some(it) and not it.is_filled_by(bought),
    cut: figures.cut(),
    gap: figures.gap(),
    running_cost: figures.cost,
    spent: bought.spent(),
    payback_years: report.payback(current.office, bought),
  }
}
