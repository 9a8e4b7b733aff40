// A slider for one measure's money, with buttons and keys that go by whole units.
import browser
import icons { Icon }
import ../rules/amounts { Money }
import ../rules/quote { Measure }
import ./scale
import ./wording

// More marks than this would run together.
const most_marks = 40

// A browser has chosen whether to scroll by the time that a finger has gone this many pixels.
const deciding_distance = 16.0

// The browser moves the thumb as soon as a finger lands, even one that goes on to scroll. So that
// position is only held, until the finger goes sideways or is lifted.
type Finger = undecided(landing: PointerEvent, held: Int?) | scrolling

// `reach` is the most money that the measure can be given.
pub view MoneySlider(
  measure: Measure,
  budget: Money,
  reach: Money,
  on.step: Money,
  on.drag: Money,
  on.release,
) {
  var finger: Finger? = none

  live name = measure.quote.name
  live price = measure.quote.price
  live end = min(measure.quote.full_cost(), budget)
  live one_more = measure.spent() + @price
  live one_fewer = if measure.leftover() > 0 {
    measure.spent()
  } else {
    max(measure.money - @price, 0)
  }

  fn add_unit() {
    if @one_more <= reach { on.step(@one_more) }
  }

  fn press(pointer: PointerEvent) {
    if pointer.touch or pointer.pen {
      @finger = :undecided(pointer, none)
      return
    }

    // The browser moves the thumb before the focus, and a waiting entry has to be saved first.
    document.active_element?.as<HTMLElement>()?.blur()
    @finger = none
  }

  fn move_thumb(position: Int) {
    match @finger {
      none => on.drag(round_sum(position, @end))
      some(:undecided(landing, _)) => @finger = :undecided(landing, position)
      some(:scrolling) => {}
    }
  }

  fn accept_finger() {
    some(:undecided(_, held)) = @finger else return
    @finger = none
    if held is some(position) { move_thumb(position) }
  }

  fn accept_if_sideways(now: PointerEvent) {
    some(:undecided(landing, _)) = @finger else return
    (across, down) = (now.client_x - landing.client_x, now.client_y - landing.client_y)
    if across.abs() > max(down.abs(), deciding_distance) { accept_finger() }
  }

  fn release() {
    @finger = none
    on.release()
  }

  // If the input had both this handler and one for pointerdown, it would capture the mouse.
  <div class="slider" on.pointermove={accept_if_sideways(event)}>
    <button
      class="icon small"
      aria-label="Less for {@name}"
      disabled={measure.money == 0}
      on.click={on.step(@one_fewer)}
    >
      <Icon name={icons.minus}/>
    </button>
    <input
      type="range"
      aria-label="Slide money to {@name}"
      aria-valuetext="{wording.money(measure.money)}, which buys {measure.units()}"
      min="0"
      max={@end.to_int(:up)}
      value={measure.money.to_int(:up)}
      class.marked={@end <= @price * most_marks}
      style.--unit="{scale.percent(@price.units, @end.units)}%"
      style.--spent="{scale.percent(measure.spent().units, @end.units)}%"
      style.--money="{scale.percent(measure.money.units, @end.units)}%"
      style.--reach="{scale.percent(reach.units, @end.units)}%"
      on.input={move_thumb(value)}
      on.change={on.release()}
      on.pointerdown={press(event)}
      // A touch has no pointerdown while another finger scrolls, and isn't cancelable while the
      // page glides.
      on.touchstart={
        is_gliding = browser.event_of(event.handle)?.cancelable == false
        if @finger is none or is_gliding { @finger = :scrolling }
      }
      // A finger that scrolls has no pointerup, and may move the thumb until its touch ends.
      on.pointerup={
        accept_finger()
        release()
      }
      on.touchend={release()}
      on.touchcancel={release()}
      on.keydown.right.prevent={add_unit()}
      on.keydown.up.prevent={add_unit()}
      on.keydown.left.prevent={on.step(@one_fewer)}
      on.keydown.down.prevent={on.step(@one_fewer)}
    />
    <button
      class="icon small"
      aria-label="One more of {@name}"
      disabled={@one_more > reach}
      on.click={add_unit()}
    >
      <Icon name={icons.plus}/>
    </button>
  </div>
}

// A drag moves by round sums, but can always get to the very end.
fn round_sum(position: Int, end: Money) -> Money {
  last = end.to_int(:up)
  step = scale.round_step(last, 150)
  if position >= last { end } else { Money.units((position + step / 2) / step * step * 100) }
}

expect round_sum(12_345, 64_000) == 12_400 and round_sum(2600, 2599.96) == 2599.96
