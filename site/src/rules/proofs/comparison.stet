// The lemmas that show that dragging and choosing change nothing in a saved plan's row.
part of comparison

// Dragging and choosing leave every quote in its job, so they change none of a saved plan's
// figures.
pub proof fn keeps_saved_figures(
  before: Project,
  after: Project,
  saved: SavedPlan,
  was: Row,
  now: Row,
) {
  require identical(after.office, before.office) and after.target_cut == before.target_cut
  require plan.has_same_offers(after.plan, before.plan)
  require before.saved_plans.has(saved)
  claim if shows_saved(was, saved, before) and shows_saved(now, saved, after) {
    now == Row { ..was, purchases: now.purchases }
  }

  saved_plan.keeps_its_purchases(saved, before.plan, after.plan)
  if saved.opened(before.plan) returns a and saved.opened(after.plan) returns b {
    report.ignores_unfunded(before.office, a, b, before.target_cut)
    fill_the_same_orders(a, b, saved.orders)
    fill_the_same_orders(b, a, saved.orders)
  }
}

proof fn fill_the_same_orders(a: Plan, b: Plan, orders: [Order]) {
  require funded(a.measures) == funded(b.measures)
  claim every order in orders {
    if saved_plan.is_bought(order, a) { saved_plan.is_bought(order, b) }
  }
}
