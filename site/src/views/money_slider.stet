// A slider for one measure's money, with buttons and keys that go by whole units.
import browser
import icons { Icon }
import ../rules/amounts { Money }
import ../rules/quote { Measure }
import ./gesture { gesture_on }
import ./scale
import ./wording

// More marks than this would run together.
const most_marks = 40

const thumb_rems = 1.15

// `reach` is the most money that the measure can be given. `budget` is a function because a press
// may save a new budget, and a handler's parameters keep the values that it began with.
pub view MoneySlider(
  measure: Measure,
  reach: Money,
  budget: fn() -> Money,
  on.step: Money,
  on.drag: Money,
  on.release,
) {
  var track: HTMLElement? = none

  live name = measure.offer.quote.name
  live price = measure.offer.quote.price
  live end = min(measure.offer.quote.full_cost(), budget())
  live one_more = measure.spent() + @price
  live one_fewer = if measure.leftover() > 0 {
    measure.spent()
  } else {
    max(measure.money - @price, 0)
  }

  live press =
    gesture_on(@track, on.accept: move_thumb(position_under(value, @end)), on.release: on.release())

  fn add_unit() {
    if @one_more <= reach { on.step(@one_more) }
  }

  fn move_thumb(position: Int) { on.drag(round_sum(position, @end)) }

  // If the input had both this handler and one for pointerdown, it would capture the mouse.
  <div
    class="slider"
    style.--thumb="{thumb_rems}rem"
    on.pointermove={await @press.hear(:pointer_move(event))}
  >
    <button
      class="icon small"
      aria-label="Less for {@name}"
      disabled={measure.money == 0}
      on.click={on.step(@one_fewer)}
    >
      <Icon name={icons.minus}/>
    </button>
    <input
      type="range"
      aria-label="Slide money to {@name}"
      aria-valuetext="{wording.money(measure.money)}, which buys {measure.units()}"
      min="0"
      max={@end.to_int(:up)}
      value={measure.money.to_int(:up)}
      class.marked={@end <= @price * most_marks}
      style.--unit="{scale.percent(@price.units, @end.units)}%"
      style.--spent="{scale.percent(measure.spent().units, @end.units)}%"
      style.--money="{scale.percent(measure.money.units, @end.units)}%"
      style.--reach="{scale.percent(reach.units, @end.units)}%"
      on.mount={@track = element}
      on.input={if @press.is_meant { move_thumb(value) }}
      on.change={on.release()}
      on.pointerdown={await @press.hear(:pointer_down(event))}
      on.touchstart={await @press.hear(:touch_start(event))}
      on.pointerup={await @press.hear(:pointer_up(event))}
      on.touchend={await @press.hear(:touch_end)}
      on.touchcancel={await @press.hear(:touch_end)}
      on.keydown.right.prevent={add_unit()}
      on.keydown.up.prevent={add_unit()}
      on.keydown.left.prevent={on.step(@one_fewer)}
      on.keydown.down.prevent={on.step(@one_fewer)}
    />
    <button
      class="icon small"
      aria-label="One more of {@name}"
      disabled={@one_more > reach}
      on.click={add_unit()}
    >
      <Icon name={icons.plus}/>
    </button>
  </div>
}

// The track is as long as the path of the thumb's center.
fn position_under(pointer: PointerEvent, end: Money) -> Int {
  font_size = window.get_computed_style(document.element("html")).get_property_value("font-size")
  rem = font_size.replace("px", "").to_float() else panic("a computed size is in pixels")
  thumb = thumb_rems * rem
  last = end.to_int(:up)
  ((pointer.x - thumb / 2.0) / (pointer.width - thumb) * F64(last)).round().to_int_clamped(0, last)
}

// A drag moves by round sums, but can always get to the very end.
fn round_sum(position: Int, end: Money) -> Money {
  last = end.to_int(:up)
  step = scale.round_step(last, 150)
  if position >= last { end } else { Money.units((position + step / 2) / step * step * 100) }
}

expect round_sum(12_345, 64_000) == 12_400 and round_sum(2600, 2599.96) == 2599.96
