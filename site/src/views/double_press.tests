// A second press at a spot whose button has just gone away.
import test_tabs { BrowserTab, css, open_tab, wait }
import ../helpers { open_game, second_lap, standing, text_of, trail_switch }

with test_tabs

// The pilot is steering for 55°N, and so he asks before a home is built.
fn asked_about_a_home() -> BrowserTab {
  tab = open_game(from: second_lap([standing(:mine, 51, 120)]))
  tab.press("t")
  tab.click("Build home")
  tab
}

// The engines, homes, workshops and beacons, the ore, and the course.
fn city(tab: BrowserTab) -> Text {
  owned = tab.texts(css(".listing b small")).join(" ")
  "{owned}, {text_of(tab, "#ore .amount")} ore, course {tab.value("Course")}"
}

fn press_again(tab: BrowserTab) {
  tab.pointer_down()
  tab.pointer_up()
}

test "a double click on Hold off changes nothing, and a later press there steers" {
  tab = asked_about_a_home()
  tab.double_click("Hold off")
  expect city(tab) == "×2 ×2 ×1 ×0, 120 ore, course 55" and tab.is_checked(trail_switch())
  wait(1s)
  press_again(tab)
  expect tab.value("Course") != "55" and not tab.is_checked(trail_switch())
}

test "a double click on Build anyway builds one home, and leaves the helm to the pilot" {
  tab = asked_about_a_home()
  tab.double_click("Build anyway")
  expect city(tab) == "×2 ×3 ×1 ×0, 90 ore, course 60" and tab.is_checked(trail_switch())
}

test "double clicks on Set out and Abandon it don't steer, and one on Build engine builds two" {
  tab = open_tab("/")
  tab.set_frame_rate(5)
  tab.resize(1366, 768)
  tab.double_click("Set out")
  expect tab.is_visible("Pause") and tab.value("Course") == "60"
  tab.click("New city")
  tab.double_click("Abandon it")
  expect tab.is_visible("Set out") and tab.value("Course") == "60"
  tab.double_click("Build engine")
  expect city(tab) == "×4 ×2 ×1 ×0, 30 ore, course 60"
}
