// The measures, in their three stages.
import ../rules/quote { Stage }
import ../state
import ./measure_row { MeasureRow }
import ./wording

pub view Measures() {
  <section class="card measures" aria-label="Measures">
    for stage in Stage.all { <StageList stage={stage}/> }
  </section>
}

view StageList(stage: Stage) {
  live stairs = state.figures.stairs.filter(stair => stair.step.measure.quote.stage() == stage)

  <section class="stage stage-{stage.name}">
    <header>
      <h3><span class="order">"{Int(stage) + 1}"</span>{wording.stage_title(stage)}</h3>
    </header>
    for stair in @stairs key stair.step.measure.id { <MeasureRow stair={stair}/> }
  </section>
}
