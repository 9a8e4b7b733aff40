// One job: its money, what that buys and cuts, and its rivals.
import icons { Icon }
import ../rules/amounts { Money }
import ../rules/quote { Measure, Offer }
import ../rules/report { Stair }
import ../rules/sequence { Step }
import ../state
import ./money_slider { MoneySlider }
import ./rivals { Rivals }
import ./saved_field { SavedField }
import ./wording

pub view MeasureRow(stair: Stair, on.edit: Offer, on.add_rival) {
  live measure = stair.step.measure
  live id = @measure.offer.id
  live quote = @measure.offer.quote
  live plan = state.current.plan
  live reach = if @plan.position_of(@id) is some(at) { @plan.reach(at) } else { 0 }

  <div class="measure" data-measure={@id}>
    <div class="line">
      <h4 id="measure-{@id}" tabindex="-1">{@quote.name}</h4>
      <span class="buys">
        "{@measure.units()} of {@quote.max_units} at {wording.money(@quote.price)}"
      </span>
      <button
        class="icon ghost small"
        aria-label="Edit {@quote.name}"
        data-tip="Edit the quote"
        on.click={on.edit(@measure.offer)}
      >
        <Icon name={icons.pencil}/>
      </button>
      <b class="cut" class.muted={stair.cut() == 0} class.danger={stair.cut() < 0}>
        {wording.change(stair.cut())}
      </b>
    </div>
    <div class="line">
      <MoneySlider
        measure={@measure}
        reach={@reach}
        budget={() => @plan.budget}
        on.step={state.slide(@id, value)}
        on.drag={state.drag(@id, value)}
        on.release={state.end_drag()}
      />
      <SavedField field={:money(@id)} gives_way/>
    </div>
    <Notes stair={stair} reach={@reach}/>
    <Rivals chosen={@measure} on.edit={on.edit(value)} on.add={on.add_rival()}/>
  </div>
}

view Notes(stair: Stair, reach: Money) {
  live measure = stair.step.measure
  live missing = @measure.offer.quote.price - reach

  <p class="notes">
    if @measure.leftover() > 0 {
      <span class="warning">"{wording.money(@measure.leftover())} unspent"</span>
    }
    if @missing > 0 {
      <span>"A unit costs {wording.money(@missing)} more than is free"</span>
    } else if @measure.money == 0 {
      <span>"Slide to give it some money"</span>
    }
    if stair.cut() < 0 { <span class="danger">"Adds carbon on this grid"</span> }
    if stair.cost_per_ton(state.current.office) is some(cost) {
      <span>"{wording.whole_money(cost)} per yearly ton"</span>
    }
    if stair.overlap > 0 {
      <span>"{wording.tons(stair.overlap)} lost to overlap"</span>
    } else if spare_percent(stair.step) > 0 {
      <span>"{spare_percent(stair.step)}% not needed"</span>
    }
  </p>
}

// How much of the equipment that's bought has no energy left to work on.
fn spare_percent(step: Step) -> Int {
  (used, per_unit) = match step.measure.offer.quote.effect {
    :use_less(_) => return 0
    :switch_fuel(switch) => (step.saved, switch.replaces)
    :clean_supply(supply) => (step.supplied, supply.supplies)
  }

  capacity = per_unit * step.measure.units()
  if capacity == 0 { 0 } else { (capacity - used) * 100 / capacity }
}
