// A finger that lands on the globe or the slider may only mean to scroll. So the course that it
// points at is held back until it lifts as a tap, or sets off sideways.
import browser
import ../session
import ./double_press

// In pixels. This is just past where Chromium decides whether to scroll.
const tap_reach = 16.0

// A page that's gliding after a flick scrolls again well within this time.
const glide_gap = 200ms

// It's `steering` for the mouse and the keys too.
type Gesture = steering | undecided(x: F64, y: F64, course: Int?) | not_steering

var gesture = Gesture.steering
var glided_at: MonotonicTime? = none

pub fn steer_to(degrees: Int) {
  match @gesture {
    :steering => session.steer_to(degrees)
    :undecided(x, y, _) => @gesture = :undecided(x, y, degrees)
    :not_steering => {}
  }
}

pub fn listen() {
  window.on_pointerdown(event => land(event), capture: true)
  window.on_pointermove(event => slide(event), capture: true)
  window.on_pointerup(event => if event.is_primary { start_steering() }, capture: true)

  // The browser cancels the pointer as it starts to scroll, but the slider still hears the finger.
  window.on_pointercancel(event => if can_scroll(event) { @gesture = :not_steering }, capture: true)
  window.on_touchend(event => lift(event), capture: true)
  window.on_touchcancel(event => lift(event), capture: true)

  // No end is heard of a touch on a row that's collected meanwhile, and the keys mustn't wait for
  // one.
  window.on_keydown(_ => @gesture = :steering, capture: true)

  window.on_scroll(_ => @glided_at = Clock.monotonic())
  window.on_scrollend(_ => @glided_at = none)
}

fn can_scroll(event: browser.PointerEvent) -> Bool { event.pointer_type is "touch" | "pen" }

fn land(event: browser.PointerEvent) {
  is_stopping_a_glide = @glided_at is some(time) and Clock.monotonic() - time < glide_gap
  @gesture = if not can_scroll(event) {
    :steering
  } else if is_stopping_a_glide or double_press.is_dropping or not event.is_primary {
    :not_steering
  } else {
    :undecided(event.client_x, event.client_y, none)
  }
}

fn slide(event: browser.PointerEvent) {
  :undecided(x, y, _) = @gesture else return
  (across, along) = ((event.client_x - x).abs(), (event.client_y - y).abs())
  if across.hypot(along) <= tap_reach { return }
  if across > along { start_steering() } else { @gesture = :not_steering }
}

fn start_steering() {
  if @gesture is :undecided(_, _, some(degrees)) { session.steer_to(degrees) }
  @gesture = :steering
}

fn lift(event: TouchEvent) {
  if event.touches.is_empty() { @gesture = :steering }
}
