// Steering and scrolling on a touch screen.
import test_tabs { BrowserTab, css }
import ../helpers { open_on_phone, second_lap, standing, text_of, trail_switch }

with test_tabs

fn following_on_phone() -> BrowserTab {
  tab = open_on_phone(second_lap([standing(:mine, 60, 200)]))
  tab.press("t")
  tab
}

fn helm(tab: BrowserTab) -> Text {
  steersman = if tab.is_checked(trail_switch()) { "the pilot" } else { "by hand" }
  "{text_of(tab, "#latitude")}, slider at {tab.value("Course")}, {steersman}"
}

const untouched = "60°N, slider at 60, the pilot"

fn scrolled(tab: BrowserTab) -> F64 { -tab.bounding_box(css("main")).y }

test "a swipe up from the middle of the slider or the globe only scrolls" {
  tab = following_on_phone()
  target = each("Course", css(".globe"))
  box = tab.bounding_box(target)
  tab.finger_down(target, box.width / 2.0, box.height / 2.0)
  tab.finger_move(target, box.width / 2.0, box.height / 2.0 - 200.0)
  tab.finger_up()
  expect helm(tab) == untouched and scrolled(tab) > 100.0
}

test "a tap on the slider steers" {
  tab = following_on_phone()
  tab.tap("Course")
  expect helm(tab) == "60°N → 0°, slider at 0, by hand"
}

test "dragging the slider's knob steers, before the finger lifts" {
  tab = following_on_phone()
  box = tab.bounding_box("Course")
  tab.finger_down("Course", 0.86 * box.width, box.height / 2.0)
  tab.finger_move("Course", box.width, box.height / 2.0)
  expect helm(tab) == "60°N → 80°N, slider at 80, by hand"
  tab.finger_up()
  expect helm(tab) == "60°N → 80°N, slider at 80, by hand"
}

test "a tap on the globe sets the course that the mouse would" {
  tab = following_on_phone()
  (x, y) = each((183.0, 183.0), (120.0, 290.0))
  tab.point_at(css(".globe"), x, y)
  tab.pointer_down()
  by_mouse = helm(tab)
  tab.pointer_up()
  tab.press("t")
  tab.finger_down(css(".globe"), x, y)
  tab.finger_up()
  expect helm(tab) == by_mouse and by_mouse.ends_with("by hand")
}

// Each is the points that a finger passes, in pixels from where it lands.
fn swipes() -> List<List<(F64, F64)>> {
  [
    [(0.0, -60.0)],
    [(0.0, 60.0)],
    [(-40.0, -50.0)],
    [(10.0, 0.0), (10.0, -60.0)],
    [(0.0, -40.0), (90.0, -40.0)],
    [(0.0, -60.0), (0.0, 0.0)],
  ]
}

test "wherever a swipe up or down starts, and however it wanders, it scrolls and gives no order" {
  set_time_limit(120s)
  tab = following_on_phone()
  target = each(css(".globe"), "Course", "Halt and dig", "Plant mine", "Build home")
  saved = tab.stored(:local, "journey")
  for path in swipes() {
    // This leaves room to scroll either way.
    tab.scroll_by(css("main"), 0.0, tab.bounding_box(target).y - 80.0)
    start = tab.bounding_box(target)
    (x, y) = (0.4 * start.width, 0.5 * start.height)
    tab.finger_down(target, x, y)
    var has_scrolled = false
    for (right, down) in path {
      shift = tab.bounding_box(target).y - start.y
      tab.finger_move(target, x + right, y + down - shift)
      has_scrolled = has_scrolled or tab.bounding_box(target).y != start.y
      expect helm(tab) == untouched
    }

    tab.finger_up()
    expect has_scrolled and helm(tab) == untouched and tab.stored(:local, "journey") == saved
  }
}

test "an interrupted touch gives no order, and nor do two fingers, and the keys steer afterward" {
  set_time_limit(120s)
  tab = following_on_phone()
  target = each("Course", css(".globe"))
  y = tab.bounding_box(target).height / 2.0
  tab.finger_down(target, 150.0, y)
  if each(true, false) {
    tab.cancel_touch()
  } else {
    tab.finger_down(target, 200.0, y, finger: 2)
    for finger in [1, 2] { tab.finger_up(finger: finger) }
  }

  expect helm(tab) == untouched
  tab.press_in("Course", "end")
  expect helm(tab) == "60°N → 80°N, slider at 80, by hand"
}

test "a drag that starts sideways on the globe steers" {
  tab = following_on_phone()
  tab.finger_down(css(".globe"), 100.0, 183.0)
  tab.finger_move(css(".globe"), 183.0, 183.0)
  expect helm(tab) == "60°N → 33°N, slider at 33, by hand"
}
