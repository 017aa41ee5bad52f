// Whether a press on the globe or the slider steers. The mouse and the keys steer at once. A finger
// may only mean to scroll, so the course that it points at is held back until it lifts as a tap, or
// sets off sideways. The second half of a double press never steers.
import browser
import ../drawing/camera { Camera }
import ../session
import ./double_press

// In pixels. This is just past where Chromium decides whether to scroll.
const tap_reach = 16.0

// A page that's gliding after a flick scrolls again well within this time.
const glide_gap = 200ms

// A pen counts as a finger. One that's `ignored` is scrolling, or for some other reason gives no
// order.
type Finger = lifted | undecided(x: F64, y: F64, course: Int?) | steering | ignored

var finger = Finger.lifted
var glided_at: MonotonicTime? = none
var is_holding_globe = false

// The slider or the globe is being pointed at this latitude, by whatever means.
pub fn point_at(degrees: Int) {
  match @finger {
    :lifted | :steering => session.steer_to(degrees)
    :undecided(x, y, _) => @finger = :undecided(x, y, degrees)
    :ignored => {}
  }
}

pub fn press_globe(event: PointerEvent) {
  @is_holding_globe = event.button == 0
  move_over_globe(event)
}

pub fn move_over_globe(event: PointerEvent) {
  if not @is_holding_globe { return }
  camera = Camera(event.width, event.height, session.moment.longitude, session.moment.latitude)
  latitude = camera.latitude_under(event.x, event.y) else return
  point_at(latitude.round().to_int_clamped(-90, 90))
}

pub fn release_globe() { @is_holding_globe = false }

// The window hears each event before any control does, even one that's in a dialog.
pub fn listen() {
  window.on_pointerdown(event => land(event), capture: true)
  window.on_mousedown(event => double_press.drop_if_second(event), capture: true)
  window.on_click(event => double_press.end_press(event), capture: true)
  window.on_pointermove(event => slide(event), capture: true)
  window.on_pointerup(event => if event.is_primary { lift() }, capture: true)

  // The browser cancels the pointer as it starts to scroll, but the slider still hears the finger.
  window.on_pointercancel(event => if can_scroll(event) { @finger = :ignored }, capture: true)
  window.on_touchend(event => end_touch(event), capture: true)
  window.on_touchcancel(event => end_touch(event), capture: true)

  // No end is heard of a touch on a row that's collected meanwhile, and the keys mustn't wait for
  // one.
  window.on_keydown(_ => @finger = :lifted, capture: true)

  window.on_scroll(_ => @glided_at = Clock.monotonic())
  window.on_scrollend(_ => @glided_at = none)
}

fn can_scroll(event: browser.PointerEvent) -> Bool { event.pointer_type is "touch" | "pen" }

fn land(event: browser.PointerEvent) {
  is_second_press = double_press.begin_press(event)
  is_stopping_a_glide = @glided_at is some(time) and Clock.monotonic() - time < glide_gap
  @finger = if not can_scroll(event) {
    :lifted
  } else if is_stopping_a_glide or is_second_press or not event.is_primary {
    :ignored
  } else {
    :undecided(event.client_x, event.client_y, none)
  }
}

fn slide(event: browser.PointerEvent) {
  :undecided(x, y, _) = @finger else return
  (across, along) = ((event.client_x - x).abs(), (event.client_y - y).abs())
  if across.hypot(along) <= tap_reach { return }
  if across > along {
    steer_by_held_course()
    @finger = :steering
  } else {
    @finger = :ignored
  }
}

// A finger that lifts while it's still undecided has tapped.
fn lift() {
  steer_by_held_course()
  @finger = :lifted
}

fn steer_by_held_course() {
  if @finger is :undecided(_, _, some(degrees)) { session.steer_to(degrees) }
}

fn end_touch(event: TouchEvent) {
  if event.touches.is_empty() { @finger = :lifted }
}
