// A second press at a spot whose button has just gone away.
import test_tabs { BrowserTab, css, open_tab, wait }
import ../helpers {
  Setup, deck_and_ore, open_game, open_on_phone, second_lap, standing, trail_switch,
}
import ../rules/town { Town }

with test_tabs

// The pilot is steering for 55°N, and so he asks before a home is built.
fn asked_about_a_home() -> BrowserTab {
  tab = open_game(from: second_lap([standing(:mine, 51, 120)]))
  tab.press("t")
  tab.click("Build home")
  tab
}

fn press_again(tab: BrowserTab) {
  tab.pointer_down()
  tab.pointer_up()
}

test "a double click on Hold off changes nothing, and a later press there steers" {
  tab = asked_about_a_home()
  tab.double_click("Hold off")
  expect deck_and_ore(tab) == "×2 ×2 ×1 ×0, 120" and tab.value("Course") == "55"
  expect tab.is_checked(trail_switch())
  wait(1s)
  press_again(tab)
  expect tab.value("Course") != "55" and not tab.is_checked(trail_switch())
}

test "a double click on Build anyway builds one home, and leaves the helm to the pilot" {
  tab = asked_about_a_home()
  tab.double_click("Build anyway")
  expect deck_and_ore(tab) == "×2 ×3 ×1 ×0, 90" and tab.value("Course") == "60"
  expect tab.is_checked(trail_switch())
}

test "double clicks on Set out and Abandon it don't steer, and one on Build engine builds two" {
  tab = open_tab("/")
  tab.set_frame_rate(5)
  tab.resize(1366, 768)
  tab.double_click("Set out")
  expect tab.is_visible("Pause") and tab.value("Course") == "60"
  tab.click("New city")
  tab.double_click("Abandon it")
  expect tab.is_visible("Set out") and tab.value("Course") == "60"
  tab.double_click("Build engine")
  expect deck_and_ore(tab) == "×4 ×2 ×1 ×0, 30" and tab.value("Course") == "60"
}

// The point is measured from the window's corner.
fn press_at(tab: BrowserTab, x: F64, y: F64, is_finger: Bool = false) {
  surface = css(if tab.count(css("dialog")) > 0 { "dialog" } else { "main" })
  box = tab.bounding_box(surface)
  if is_finger {
    tab.finger_down(surface, x - box.x, y - box.y)
    tab.finger_up()
  } else {
    tab.point_at(surface, x - box.x, y - box.y)
    press_again(tab)
  }
}

fn middle(tab: BrowserTab, target: Str) -> (F64, F64) {
  box = tab.bounding_box(target)
  (box.x + box.width / 2.0, box.y + box.height / 2.0)
}

// Presses the button, and then a little to one side of that spot, as a hand would. Returns whether
// the second press changed anything.
fn has_second_effect(tab: BrowserTab, button: Str, gap: Duration, is_finger: Bool) -> Bool {
  (x, y) = middle(tab, button)
  press_at(tab, x, y, is_finger: is_finger)
  wait(gap)
  before = (tab.screen(), tab.value("Course"))
  press_at(tab, x + 3.0, y + 2.0, is_finger: is_finger)
  (tab.screen(), tab.value("Course")) != before
}

test "whichever button goes away, the second half of a double click does nothing" {
  set_time_limit(120s)
  asking = second_lap([standing(:mine, 51, 120)])

  // `opener` brings the button up, unless the page starts with it.
  (setup, opener, button) = each<(Setup, Str?, Str)>(
    (asking, "Build home", "Hold off"),
    (asking, "Build home", "Build anyway"),
    (asking, "Scrap engine", "Scrap anyway"),
    (asking, "New city", "Cancel"),
    (asking, "New city", "Abandon it"),
    (asking, "How to play", "Close"),
    (Setup { town: Town { people: 0, ore: 0, food: 0 } }, none, "Found another city"),
    (Setup {}, none, "Set out"),
  )
  tab = open_game(from: setup)
  tab.resize(1366, 768)
  tab.press("t")
  if opener is some(it) { tab.click(it) }
  expect not has_second_effect(tab, button, 0s, false)
}

// The page is scrolled so that the target is level with the answers to the pilot's question.
fn on_phone_with_answers_over(target: Str) -> BrowserTab {
  tab = open_on_phone(second_lap([standing(:mine, 51, 120)]))
  for key in ["t", "h"] { tab.press(key) }
  (_, level) = middle(tab, "Hold off")
  tab.press("escape")
  tab.scroll_by(css("h1"), 0.0, middle(tab, target).1 - level)
  wait(1s)
  tab
}

test "whatever a button leaves behind, a press on that counts only after half a second" {
  set_time_limit(120s)
  tab = on_phone_with_answers_over(
    each(css(".globe"), "Course", "Halt and dig", "Plant mine", "Build engine")
  )

  is_finger = each(false, true)
  for (gap, is_counted) in [(480ms, false), (520ms, true)] {
    tab.press("h")
    expect has_second_effect(tab, "Hold off", gap, is_finger) == is_counted
  }
}

test "a double tap on a building doesn't answer the question that covers it" {
  tab = on_phone_with_answers_over("Build home")
  (_, y) = middle(tab, "Build home")
  for _ in 0..2 { press_at(tab, 290.0, y, is_finger: true) }
  expect deck_and_ore(tab) == "×2 ×2 ×1 ×0, 120" and tab.value("Course") == "55"
  expect tab.is_visible("Build anyway")
  wait(1s)
  press_at(tab, 290.0, y, is_finger: true)
  expect deck_and_ore(tab) == "×2 ×3 ×1 ×0, 90" and tab.value("Course") == "60"
}

test "a second press that's held and dragged does nothing, however long it lasts" {
  tab = asked_about_a_home()
  tab.click("Hold off")
  tab.pointer_down()
  wait(1s)
  tab.point_at(css(".globe"), 250.0, 250.0)
  tab.pointer_up()
  expect tab.value("Course") == "55"
}

test "a quick press elsewhere counts, and so do the keys" {
  tab = asked_about_a_home()
  (x, y) = middle(tab, "Hold off")
  tab.double_click("Hold off")
  tab.press_in("Build engine", "enter")
  tab.press_in("Course", "end")
  expect deck_and_ore(tab) == "×3 ×2 ×1 ×0, 80" and tab.value("Course") == "80"
  press_at(tab, x, y - 25.0)
  expect tab.value("Course") != "80"
}

test "a quick press counts if it's only scrolling that took the first button away" {
  tab = on_phone_with_answers_over("Plant mine")
  (x, y) = middle(tab, "Plant mine")
  press_at(tab, x, y)
  tab.scroll_by(css("main"), 0.0, middle(tab, "Build engine").1 - y)
  press_at(tab, x, y)
  expect deck_and_ore(tab) == "×3 ×2 ×1 ×0, 72"
}

test "a double click beside How to play closes it, and doesn't steer" {
  tab = open_game()
  tab.resize(1920, 1400)
  (x, y) = middle(tab, css(".globe"))
  tab.click("How to play")
  help = tab.bounding_box(css("dialog"))
  for _ in 0..2 { press_at(tab, x, help.y - 5.0) }
  expect tab.count(css("dialog")) == 0 and tab.value("Course") == "60"
}
