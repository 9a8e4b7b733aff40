// Shows each use's energy divided among the measures that save it, so that a person can see that
// none is saved twice.
import ../rules/office { Fuel }
import ../rules/quote { Measure }
import ../state
import ./scale
import ./wording

data Part { measure: Measure, amount: Int }

pub view Ledger() {
  live outcome = state.figures.outcome

  <div class="card stack">
    <hgroup>
      <h2>"Who saves what"</h2>
      <p>"Each unit of energy is credited to one measure at most."</p>
    </hgroup>
    <div class="accounts">
      for at, use in state.current.office.uses {
        <Account
          title={use.name}
          fuel={use.fuel}
          whole={use.amount}
          parts={@outcome.steps.map(step => Part {
            measure: step.measure,
            amount: step.saved_from(at),
          })}
          rest="Still used {wording.energy(@outcome.left[at].amount, use.fuel)}"
        />
      }
      <Account
        title="All electricity, after saving and switching"
        fuel={:electricity}
        whole={@outcome.from_grid() + @outcome.supplied}
        parts={@outcome.steps.map(step => Part { measure: step.measure, amount: step.supplied })}
        rest="From the grid {wording.energy(@outcome.from_grid(), :electricity)}"
      />
    </div>
  </div>
}

view Account(title: Str, fuel: Fuel, whole: Int, parts: [Part], rest: Str) {
  live credited = parts.filter(part => part.amount > 0)

  <div class="account">
    <p><b>{title}</b><span class="muted">{wording.energy(whole, fuel)}</span></p>
    <div class="shares" aria-hidden="true">
      for part in @credited key part.measure.offer.id {
        <i
          class="stage-{part.measure.offer.quote.stage().name}"
          style.width="{scale.percent(part.amount, whole)}%"
          data-tip={part.measure.offer.quote.name}
        ></i>
      }
    </div>
    <ul class="legend">
      for part in @credited key part.measure.offer.id {
        <li>
          <i class="swatch stage-{part.measure.offer.quote.stage().name}"></i>
          "{part.measure.offer.quote.name} {wording.energy(part.amount, fuel)}"
        </li>
      }
      <li><i class="swatch"></i>{rest}</li>
    </ul>
  </div>
}
