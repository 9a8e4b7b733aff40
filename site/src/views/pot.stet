// The target, the budget, and where the money has gone.
import widgets/toasts
import ../rules/amounts { Funds, Money }
import ../rules/plan { Plan }
import ../state
import ./number_field { NumberField }
import ./scale
import ./wording

pub view Pot() {
  <section class="card pot" aria-label="Target and budget">
    // allow(form-timing): this form has just one field.
    <form
      on.change={form.submit()}
      on.submit={
        state.set_target(form)
        form.reset()
      }
    >
      <NumberField
        name="cut"
        label="Target cut"
        shown={wording.plain(state.current.target_cut)}
        unit="%"
      />
    </form>
    // This waits for the whole number, since a "1" on the way to "150000" would empty the plan.
    // allow(form-timing): this form has just one field.
    <form
      on.change={form.submit()}
      on.submit={
        set_budget(form)
        form.reset()
      }
    >
      <NumberField
        name="budget"
        label="Budget"
        shown={wording.plain(state.current.plan.budget)}
        unit={wording.currency_code()}
      />
    </form>
    <Spending plan={state.current.plan}/>
  </section>
}

fn set_budget(budget: Funds) {
  if budget < state.current.plan.spent() {
    toasts.show("The last measures were cut back to fit the smaller budget.")
  }

  state.set_budget(budget)
}

view Spending(plan: Plan) {
  fn width(sum: Money) -> F64 { scale.percent(sum.units, plan.budget.units) }

  <div class="spending">
    <p>
      <b>"{wording.money(plan.spent())} spent"</b>
      <b>"{wording.money(plan.unspent())} unspent"</b>
    </p>
    <div class="shares" aria-hidden="true">
      for measure in plan.measures if measure.units() > 0 {
        <i
          class="stage-{measure.quote.stage().name}"
          style.width="{width(measure.spent())}%"
          data-tip="{measure.quote.name}: {wording.money(measure.spent())}"
        ></i>
      }
      if plan.leftovers() > 0 {
        <i class="leftover" style.width="{width(plan.leftovers())}%"></i>
      }
    </div>
    <ul class="legend">
      <li>
        <i class="swatch leftover"></i>
        "{wording.money(plan.leftovers())} assigned, but too small for another unit"
      </li>
      <li><i class="swatch"></i>"{wording.money(plan.unassigned())} not yet assigned"</li>
    </ul>
  </div>
}
