// A slider for one measure's money, with buttons and keys that go by whole units.
import icons { Icon }
import ../rules/amounts { Money }
import ../rules/quote { Measure }
import ./scale
import ./wording

// More marks than this would run together.
const most_marks = 40

// `reach` is the most money that the measure can be given.
pub view MoneySlider(
  measure: Measure,
  budget: Money,
  reach: Money,
  on.step: Money,
  on.drag: Money,
  on.release,
) {
  live name = measure.quote.name
  live price = measure.quote.price
  live end = min(measure.quote.full_cost(), budget)
  live one_more = measure.spent() + @price
  live one_fewer = if measure.leftover() > 0 {
    measure.spent()
  } else {
    max(measure.money - @price, 0)
  }

  fn add_unit() {
    if @one_more <= reach { on.step(@one_more) }
  }

  <div class="slider">
    <button
      class="icon small"
      aria-label="Less for {@name}"
      disabled={measure.money == 0}
      on.click={on.step(@one_fewer)}
    >
      <Icon name={icons.minus}/>
    </button>
    <input
      type="range"
      aria-label="Slide money to {@name}"
      aria-valuetext="{wording.money(measure.money)}, which buys {measure.units()}"
      min="0"
      max={@end.to_int(:up)}
      value={measure.money.to_int(:up)}
      class.marked={@end <= @price * most_marks}
      style.--unit="{scale.percent(@price.units, @end.units)}%"
      style.--spent="{scale.percent(measure.spent().units, @end.units)}%"
      style.--money="{scale.percent(measure.money.units, @end.units)}%"
      style.--reach="{scale.percent(reach.units, @end.units)}%"
      on.input={on.drag(round_sum(value, @end))}
      on.change={on.release()}
      on.pointerup={on.release()}
      on.keydown.right.prevent={add_unit()}
      on.keydown.up.prevent={add_unit()}
      on.keydown.left.prevent={on.step(@one_fewer)}
      on.keydown.down.prevent={on.step(@one_fewer)}
    />
    <button
      class="icon small"
      aria-label="One more of {@name}"
      disabled={@one_more > reach}
      on.click={add_unit()}
    >
      <Icon name={icons.plus}/>
    </button>
  </div>
}

// A drag moves by round sums, but can always get to the very end.
fn round_sum(position: Int, end: Money) -> Money {
  last = end.to_int(:up)
  step = scale.round_step(last, 150)
  if position >= last { end } else { Money.units((position + step / 2) / step * step * 100) }
}

expect round_sum(12_345, 64_000) == 12_400 and round_sum(2600, 2599.96) == 2599.96
