// When a press makes its button go away, a second press at that spot does nothing. Stet's own guard
// against that leaves out the globe and the slider. steering.stet listens for the presses, and
// passes them here.
import browser

const guarded_time = 500ms

// In pixels. A hand doesn't land on just the same one twice, and a finger strays the most.
const mouse_reach = 12.0
const finger_reach = 30.0

data Press { button: Element, x: F64, y: F64, time: MonotonicTime }

var first_press: Press? = none
var is_dropping = false

// It may have been removed, covered or moved.
fn Press.has_lost_its_button(self) -> Bool {
  not @button.contains(document.element_from_point(@x, @y))
}

// Returns whether it's such a second press, which no control then hears.
pub fn begin_press(event: browser.PointerEvent) -> Bool {
  reach = if event.pointer_type == "mouse" { mouse_reach } else { finger_reach }
  @is_dropping = @first_press is some(first)
    and Clock.monotonic() - first.time <= guarded_time
    and (event.client_x - first.x).hypot(event.client_y - first.y) <= reach
    and first.has_lost_its_button()
  if not @is_dropping { @first_press = none }
  drop_if_second(event)
  @is_dropping
}

pub fn drop_if_second(event: Event) {
  if not @is_dropping { return }
  event.prevent_default()
  event.stop_propagation()
}

pub fn end_press(event: MouseEvent) {
  // A key's click is at no spot.
  if event.detail == 0 { return }
  if @is_dropping { return drop_if_second(event) }

  // The backdrop of "How to play" counts as a button, since a press on it closes that.
  button = event.target_element?.closest("button, dialog") else return
  @first_press = Press { button, x: event.client_x, y: event.client_y, time: Clock.monotonic() }
  forget_if_button_stays()
}

// If it outlasts its own handler and is then scrolled away, it wasn't the press that made it go.
action forget_if_button_stays() {
  restart if running

  await sleep(0s)
  if @first_press is some(first) and not first.has_lost_its_button() { @first_press = none }
}
