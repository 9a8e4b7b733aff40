// The plan on the sliders and the saved plans, side by side.
import fields { Fields }
import ./amounts { Money, Tons, Years }
import ./plan { Plan, funded }
import ./project { Project }
import ./report { Report }
import ./saved_plan { Order, SavedPlan }

part proofs/comparison

pub data Row is Fields {
  // This is none for the plan on the sliders.
  saved_id: Int?,
  name: Text,
  purchases: Text,
  is_cut_back: Bool,
  cut: Tons,
  gap: Tons,
  running_cost: Int,
  spent: Money,
  // This is none for a plan that doesn't lower the running cost.
  payback_years: Years?,
}

// The row has this plan's figures, by the current energy use, rates and target.
spec fn has_figures_of(row: Row, bought: Plan, current: Project) -> Bool {
  figures = Report(current.office, bought, current.target_cut)
  row.cut == figures.today - figures.remaining
    and row.gap == figures.remaining - figures.target
    and row.running_cost == figures.cost
    and row.spent == bought.spent()
    and row.payback_years == report.payback(current.office, bought)
}

spec fn shows_saved(row: Row, saved: SavedPlan, current: Project) -> Bool {
  bought = saved.opened(current.plan)
  row.saved_id == saved.id
    and row.name == saved.name
    and has_figures_of(row, bought, current)
    and row.is_cut_back == any order in saved.orders { not saved_plan.is_bought(order, bought) }
}

pub fn rows(current: Project) -> List<Row> {
  claim result.size == 1 + current.saved_plans.size
  claim result[0].saved_id is none and has_figures_of(result[0], current.plan, current)
  claim every at, saved in current.saved_plans { shows_saved(result[at + 1], saved, current) }

  // No plan looks better by spending money that isn't there.
  claim every row in result { row.spent <= current.plan.budget }

  var all: List<Row> = [row_for(current, current.plan, none)]
  for saved in current.saved_plans {
    all.push(row_for(current, saved.opened(current.plan), saved))
  }

  all
}

fn row_for(current: Project, bought: Plan, saved: read SavedPlan?) -> Row {
  figures = Report(current.office, bought, current.target_cut)
  funded = bought.measures.filter(measure => measure.units() > 0)
  Row {
    saved_id: saved?.id,
    name: saved?.name else "On the sliders now",
    purchases: funded.map(measure => "{measure.offer.quote.name} ×{measure.units()}").join(", "),
    is_cut_back: saved is some(it) and not it.is_filled_by(bought),
    cut: figures.cut(),
    gap: figures.gap(),
    running_cost: figures.cost,
    spent: bought.spent(),
    payback_years: report.payback(current.office, bought),
  }
}
