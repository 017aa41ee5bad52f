// Steering and scrolling on a touch screen.
import test_tabs { BrowserTab, css }
import ../helpers { open_on_phone, second_lap, standing, text_of, trail_switch }

with test_tabs

fn following_on_phone() -> BrowserTab {
  tab = open_on_phone(second_lap([standing(:mine, 60, 200)]))
  tab.press("t")
  tab
}

fn helm(tab: BrowserTab) -> Text {
  steersman = if tab.is_checked(trail_switch()) { "the pilot" } else { "by hand" }
  "{text_of(tab, "#latitude")}, slider at {tab.value("Course")}, {steersman}"
}

const untouched = "60°N, slider at 60, the pilot"

fn scrolled(tab: BrowserTab) -> F64 { -tab.bounding_box(css("main")).y }

test "a swipe up from the middle of the slider or the globe only scrolls" {
  tab = following_on_phone()
  target = each("Course", css(".globe"))
  box = tab.bounding_box(target)
  tab.finger_down(target, box.width / 2.0, box.height / 2.0)
  tab.finger_move(target, box.width / 2.0, box.height / 2.0 - 200.0)
  tab.finger_up()
  expect helm(tab) == untouched and scrolled(tab) > 100.0
}

test "a tap on the slider steers" {
  tab = following_on_phone()
  tab.tap("Course")
  expect helm(tab) == "60°N → 0°, slider at 0, by hand"
}

test "dragging the slider's knob steers, before the finger lifts" {
  tab = following_on_phone()
  box = tab.bounding_box("Course")
  tab.finger_down("Course", 0.86 * box.width, box.height / 2.0)
  tab.finger_move("Course", box.width, box.height / 2.0)
  expect helm(tab) == "60°N → 80°N, slider at 80, by hand"
  tab.finger_up()
  expect helm(tab) == "60°N → 80°N, slider at 80, by hand"
}

test "a tap on the globe sets the course that the mouse would" {
  tab = following_on_phone()
  (x, y) = each((183.0, 183.0), (120.0, 290.0))
  tab.point_at(css(".globe"), x, y)
  tab.pointer_down()
  by_mouse = helm(tab)
  tab.pointer_up()
  tab.press("t")
  tab.finger_down(css(".globe"), x, y)
  tab.finger_up()
  expect helm(tab) == by_mouse and by_mouse.ends_with("by hand")
}
