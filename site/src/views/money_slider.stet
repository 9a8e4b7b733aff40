// A slider for one measure's money, with buttons and keys that go by whole units.
import browser
import icons { Icon }
import ../rules/amounts { Money }
import ../rules/quote { Measure }
import ../state
import ./saved_field { move_on_to }
import ./scale
import ./wording

// More marks than this would run together.
const most_marks = 40

// A browser has chosen whether to scroll by the time that a finger has gone this many pixels.
const deciding_distance = 16.0

const thumb_rems = 1.15

// The browser moves the thumb as soon as a finger lands, even one that goes on to scroll. So it's
// ignored until the finger goes sideways or is lifted.
type Finger = undecided(landing: PointerEvent) | scrolling

// `reach` is the most money that the measure can be given.
pub view MoneySlider(measure: Measure, reach: Money, on.step: Money, on.drag: Money, on.release) {
  var finger: Finger? = none
  var track: HTMLElement? = none

  live name = measure.offer.quote.name
  live price = measure.offer.quote.price

  // This is read after a wait, when a parameter would still have the old budget.
  live end = min(measure.offer.quote.full_cost(), state.current.plan.budget)
  live one_more = measure.spent() + @price
  live one_fewer = if measure.leftover() > 0 {
    measure.spent()
  } else {
    max(measure.money - @price, 0)
  }

  fn add_unit() {
    if @one_more <= reach { on.step(@one_more) }
  }

  fn take_focus() {
    if @track is some(track) { await move_on_to(track) }
  }

  fn press(pointer: PointerEvent) {
    if pointer.touch or pointer.pen {
      @finger = :undecided(pointer)
      return
    }

    // The browser moves the thumb before the focus, and a waiting entry has to be saved first.
    @finger = none
    await take_focus()
  }

  fn move_thumb(position: Int) {
    if @finger is none { on.drag(round_sum(position, @end)) }
  }

  // The browser doesn't move the focus for a finger, so an entry may still be waiting. Saving it
  // can change the track's range or move the thumb, so the position is only worked out afterward.
  fn accept_finger(pointer: PointerEvent) {
    @finger = none
    await take_focus()
    move_thumb(position_under(pointer, @end))
  }

  fn accept_if_sideways(now: PointerEvent) {
    some(:undecided(landing)) = @finger else return
    (across, down) = (now.client_x - landing.client_x, now.client_y - landing.client_y)
    if across.abs() > max(down.abs(), deciding_distance) { await accept_finger(landing) }
  }

  fn release() {
    @finger = none
    on.release()
  }

  // If the input had both this handler and one for pointerdown, it would capture the mouse.
  <div
    class="slider"
    style.--thumb="{thumb_rems}rem"
    on.pointermove={await accept_if_sideways(event)}
  >
    <button
      class="icon small"
      aria-label="Less for {@name}"
      disabled={measure.money == 0}
      on.click={on.step(@one_fewer)}
    >
      <Icon name={icons.minus}/>
    </button>
    <input
      type="range"
      aria-label="Slide money to {@name}"
      aria-valuetext="{wording.money(measure.money)}, which buys {measure.units()}"
      min="0"
      max={@end.to_int(:up)}
      value={measure.money.to_int(:up)}
      class.marked={@end <= @price * most_marks}
      style.--unit="{scale.percent(@price.units, @end.units)}%"
      style.--spent="{scale.percent(measure.spent().units, @end.units)}%"
      style.--money="{scale.percent(measure.money.units, @end.units)}%"
      style.--reach="{scale.percent(reach.units, @end.units)}%"
      on.mount={@track = element}
      on.input={move_thumb(value)}
      on.change={on.release()}
      on.pointerdown={await press(event)}
      // A touch has no pointerdown while another finger scrolls, and isn't cancelable while the
      // page glides.
      on.touchstart={
        is_gliding = browser.event_of(event.handle)?.cancelable == false
        if @finger is none or is_gliding { @finger = :scrolling }
      }
      // A finger that scrolls has no pointerup, and may move the thumb until its touch ends.
      on.pointerup={
        // A finger may roll a little in a tap, but a pen means every move.
        if @finger is some(:undecided(landing)) {
          await accept_finger(if event.pen { event } else { landing })
        }

        release()
      }
      on.touchend={release()}
      on.touchcancel={release()}
      on.keydown.right.prevent={add_unit()}
      on.keydown.up.prevent={add_unit()}
      on.keydown.left.prevent={on.step(@one_fewer)}
      on.keydown.down.prevent={on.step(@one_fewer)}
    />
    <button
      class="icon small"
      aria-label="One more of {@name}"
      disabled={@one_more > reach}
      on.click={add_unit()}
    >
      <Icon name={icons.plus}/>
    </button>
  </div>
}

// The track is as long as the path of the thumb's center.
fn position_under(pointer: PointerEvent, end: Money) -> Int {
  font_size = window.get_computed_style(document.element("html")).get_property_value("font-size")
  rem = font_size.replace("px", "").to_float() else panic("a computed size is in pixels")
  thumb = thumb_rems * rem
  last = end.to_int(:up)
  ((pointer.x - thumb / 2.0) / (pointer.width - thumb) * F64(last)).round().to_int_clamped(0, last)
}

// A drag moves by round sums, but can always get to the very end.
fn round_sum(position: Int, end: Money) -> Money {
  last = end.to_int(:up)
  step = scale.round_step(last, 150)
  if position >= last { end } else { Money.units((position + step / 2) / step * step * 100) }
}

expect round_sum(12_345, 64_000) == 12_400 and round_sum(2600, 2599.96) == 2599.96
