// The measures, in their three stages.
import icons { Icon }
import extra/sortable { Sortable }
import ../rules/quote { Stage }
import ../state
import ./measure_row { MeasureRow }
import ./quote_dialog { Purpose, QuoteDialog }
import ./wording

// What the quote dialog is open for.
data Editing { stage: Stage, purpose: Purpose }

pub view Measures() {
  var editing: Editing? = none

  <section class="card measures" aria-label="Measures">
    for stage in Stage.all {
      <StageList stage={stage} on.edit={@editing = Editing { stage, purpose: value }}/>
    }
  </section>
  if @editing is some(editing) {
    <QuoteDialog stage={editing.stage} purpose={editing.purpose} on.close={@editing = none}/>
  }
}

view StageList(stage: Stage, on.edit: Purpose) {
  live stairs =
    state.figures.stairs.filter(stair => stair.step.measure.offer.quote.stage() == stage)

  <section class="stage stage-{stage.name}">
    <header>
      <h3><span class="order">"{Int(stage) + 1}"</span>{wording.stage_title(stage)}</h3>
      <button
        class="ghost small"
        aria-label="Add a quote: {wording.stage_title(stage)}"
        on.click={on.edit(:new_quote)}
      >
        <Icon name={icons.plus}/>"Add a quote"
      </button>
    </header>
    if @stairs.is_empty() {
      <p class="hint">{quote_dialog.examples(stage)}</p>
    } else {
      <Sortable
        items={@stairs}
        id={stair => stair.step.measure.offer.id}
        name={stair => stair.step.measure.offer.quote.name}
        label={wording.stage_title(stage)}
        by_handle_only
        on.move={state.reorder(value.id, value.before)}
      >
        view row(stair) {
          <MeasureRow
            stair={stair}
            on.edit={on.edit(:change(value))}
            on.add_rival={on.edit(:rival_of(stair.step.measure.offer))}
          />
        }
      </Sortable>
    }
  </section>
}
