// Tells a tap, a drag and a scroll on a slider apart. The browser moves the thumb as soon as a
// finger lands, even one that goes on to scroll. So a finger is ignored until it goes sideways or
// is lifted.
import browser
import ./saved_field { move_on_to }

// A browser has chosen whether to scroll by the time that a finger has gone this many pixels.
const deciding_distance = 16.0

// A finger or a pen that's being ignored.
type Finger = undecided(landing: PointerEvent) | scrolling

// What the browser says of a press, in the order in which it may come.
pub type Signal =
  | pointer_down(PointerEvent)
  | touch_start(BasicEvent)
  | pointer_move(PointerEvent)
  | pointer_up(PointerEvent)
  | touch_end

// `on.accept` gives the place of a finger that has turned out to be a tap or a drag.
pub helper gesture_on(track: HTMLElement?, on.accept: PointerEvent, on.release) {
  var ignored: Finger? = none

  // Whether the person meant the thumb to go where the browser puts it.
  pub live is_meant = @ignored is none

  pub fn hear(signal: Signal) {
    match (signal, @ignored) {
      (:pointer_down(pointer), _) if pointer.touch or pointer.pen => @ignored = :undecided(pointer)
      // A mouse is always meant.
      (:pointer_down(_), _) => await take_over()
      // A touch has no pointerdown while another finger scrolls.
      (:touch_start(_), none) => @ignored = :scrolling
      (:touch_start(touch), _) if stops_a_glide(touch) => @ignored = :scrolling
      // It's a drag, and the browser moves the thumb from here on.
      (:pointer_move(now), some(:undecided(landing))) if is_sideways(landing, now) =>
        await accept(landing)
      // It's a tap. A finger may roll a little in one, but a pen means every move.
      (:pointer_up(now), some(:undecided(landing))) => {
        await accept(if now.pen { now } else { landing })
        release()
      }
      // A finger that scrolls has no pointerup, and may move the thumb until its touch ends.
      (:pointer_up(_) | :touch_end, _) => release()
      (:touch_start(_) | :pointer_move(_), _) => {}
    }
  }

  // A waiting entry has to be saved before any money moves. But the browser moves the thumb before
  // the focus, and for a finger it doesn't move the focus at all.
  fn take_over() {
    @ignored = none
    if track is some(control) { await move_on_to(control) }
  }

  // Saving an entry can change the track's range or move the thumb, so that comes first.
  fn accept(place: PointerEvent) {
    await take_over()
    if @is_meant { on.accept(place) }
  }

  fn release() {
    @ignored = none
    on.release()
  }
}

fn is_sideways(landing: PointerEvent, now: PointerEvent) -> Bool {
  (across, down) = (now.client_x - landing.client_x, now.client_y - landing.client_y)
  across.abs() > max(down.abs(), deciding_distance)
}

// A touch isn't cancelable while the page glides.
fn stops_a_glide(touch: BasicEvent) -> Bool { browser.event_of(touch.handle)?.cancelable == false }
