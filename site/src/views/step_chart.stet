// The stepped chart, from today's emissions down through each measure to what remains.
import locale
import ../rules/amounts { Tons }
import ../rules/quote { Stage }
import ../rules/report { Report, Stair }
import ./scale
import ./wording

// With more measures than this, columns would be too narrow for their names.
const most_across = 8

pub view StepChart(figures: Report) {
  live top = figures.stairs.map(stair => max(peak(stair), figures.today)).max() else figures.today

  <div class="chart">
    <div
      class="drawing"
      class.across={figures.stairs.size <= most_across}
      style.--target="{height(figures.target, @top)}%"
    >
      <Axis top={@top}/>
      <ol aria-label="Yearly emissions, step by step">
        <Total name="Today" level={figures.today} top={@top}/>
        for stair in figures.stairs key stair.step.measure.offer.id {
          <Drop stair={stair} top={@top}/>
        }
        <Total name="With this plan" level={figures.remaining} top={@top}/>
      </ol>
    </div>
  </div>
  <ul class="legend">
    for stage in Stage.all {
      <li><i class="swatch stage-{stage.name}"></i>{wording.stage_title(stage)}</li>
    }
    <li><i class="swatch overlap"></i>"Overlap, already saved by an earlier step"</li>
    <li class="target-key"><i class="swatch"></i>"Target {wording.tons(figures.target)}"</li>
  </ul>
}

fn height(level: Tons, top: Tons) -> F64 { scale.percent(level.units, top.units) }

// The highest point that's drawn for a stair.
fn peak(stair: Stair) -> Tons { max(stair.from, stair.to) + stair.overlap }

view Axis(top: Tons) {
  live gap = Tons.units(scale.round_step(top.units, 3))

  <div class="axis" aria-hidden="true">
    for line in 0..=top.units / @gap.units {
      <span style.bottom="{height(@gap * line, top)}%">{locale.compact(@gap * line)}</span>
    }
  </div>
}

view Total(name: Str, level: Tons, top: Tons) {
  <li
    class="total"
    style.--low="0%"
    style.--high="{height(level, top)}%"
    style.--peak="{height(level, top)}%"
  >
    <span class="name">{name}</span>
    <div class="plot"><div class="bar"></div><b>{wording.tons(level)}</b></div>
  </li>
}

view Drop(stair: Stair, top: Tons) {
  <li
    class="stage-{stair.step.measure.offer.quote.stage().name}"
    class.rises={stair.cut() < 0}
    class.idle={stair.step.measure.units() == 0}
    style.--low="{height(min(stair.from, stair.to), top)}%"
    style.--high="{height(max(stair.from, stair.to), top)}%"
    style.--peak="{height(peak(stair), top)}%"
  >
    <span class="name">{stair.step.measure.offer.quote.name}</span>
    <div class="plot">
      if stair.overlap > 0 { <div class="overlap"></div> }
      <div class="bar"></div>
      <b>{wording.change(stair.cut())}</b>
    </div>
  </li>
}
