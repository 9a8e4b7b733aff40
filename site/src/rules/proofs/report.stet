// The lemmas that show that a measure with no money changes no figure.
part of report

// Where the measures that have no money stand makes no difference to the figures.
pub proof fn ignores_unfunded(office: Office, a: Plan, b: Plan, target_cut: Percent) {
  require office.uses.all_distinct(use => use.id) and funded(a.measures) == funded(b.measures)
  claim a.spent() == b.spent()
  claim if Report(office, a, target_cut) returns of_a
      and Report(office, b, target_cut) returns of_b {
    of_a.remaining == of_b.remaining and of_a.cost == of_b.cost
  }

  claim if payback(office, a) returns of_a and payback(office, b) returns of_b { of_a == of_b }

  sequence.ignores_unfunded(office, a, b)
  prove a.spent() == funded(a.measures).sum(measure => measure.spent())
  prove b.spent() == funded(b.measures).sum(measure => measure.spent())
  if sequence.run(office, a) returns of_a and sequence.run(office, b) returns of_b {
    unfunded_cost_nothing(of_a.steps)
    unfunded_cost_nothing(of_b.steps)
    prove all_bills(office, of_a) == all_bills(office, of_b)
  }
}

proof fn unfunded_cost_nothing(steps: [Step]) {
  require every step in steps { step.measure.money > 0 or step.supplied == 0 }
  claim steps.sum(step => upkeep(step) + clean_power_bill(step))
    == sequence.funded_steps(steps).sum(step => upkeep(step) + clean_power_bill(step))
}
