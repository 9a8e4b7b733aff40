// The target, the budget, and where the money has gone.
import ../rules/amounts { Money }
import ../rules/plan { Plan }
import ../state
import ./saved_field { SavedField }
import ./scale
import ./wording

pub view Pot() {
  <section class="card pot" aria-label="Target and budget">
    <SavedField field={:target}/>
    <SavedField field={:budget}/>
    <Spending plan={state.current.plan}/>
  </section>
}

view Spending(plan: Plan) {
  fn width(sum: Money) -> F64 { scale.percent(sum.units, plan.budget.units) }

  <div class="spending">
    <p>
      <b>"{wording.money(plan.spent())} spent"</b>
      <b>"{wording.money(plan.unspent())} unspent"</b>
    </p>
    <div class="shares" aria-hidden="true">
      for measure in plan.measures if measure.units() > 0 key measure.offer.id {
        <i
          class="stage-{measure.offer.quote.stage().name}"
          style.width="{width(measure.spent())}%"
          data-tip="{measure.offer.quote.name}: {wording.money(measure.spent())}"
        ></i>
      }
      if plan.leftovers() > 0 {
        <i class="leftover" style.width="{width(plan.leftovers())}%"></i>
      }
    </div>
    <ul class="legend">
      <li>
        <i class="swatch leftover"></i>
        "{wording.money(plan.leftovers())} assigned, but too small for another unit"
      </li>
      <li><i class="swatch"></i>"{wording.money(plan.unassigned())} not yet assigned"</li>
    </ul>
  </div>
}
