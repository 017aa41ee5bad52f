import test_tabs { css, wait }
import ../helpers { open_game, text_of }

with test_tabs

test "the city follows a course, but only while the game is playing" {
  tab = open_game()
  tab.type("Course", "55")
  wait(3s)
  expect text_of(tab, "#latitude, #richness") == "60°N → 55°N | ground 25% rich"
  tab.click("Play")
  wait(3s)
  expect text_of(tab, "#lead, #latitude, #richness") == "level with dusk | 55°N | ground 32% rich"
}

test "hurrying covers three times the ground" {
  tab = open_game()
  tab.type("Course", "78")
  tab.click("Hurry")
  tab.click("Play")
  wait(2s)
  expect text_of(tab, "#latitude").ends_with("→ 78°N")
  wait(1s)
  expect text_of(tab, "#latitude") == "78°N"
}

test "Hurry is marked as pressed just while it's on" {
  tab = open_game()
  for lit in ["Hurry", ""] {
    tab.click("Hurry")
    expect text_of(tab, ".timekeeping [aria-pressed=true]") == lit
  }
}

test "halting loses ground, and full ahead gains it" {
  (throttle, outcome) = each(("Halt and dig", "behind dusk"), ("Full ahead", "ahead of dusk"))
  tab = open_game()
  tab.click(throttle)
  tab.click("Play")
  wait(2s)
  expect text_of(tab, "#lead").ends_with(outcome)
  expect tab.attribute(throttle, "aria-pressed") == "true"
}

test "pressing the globe steers, but hovering and pressing the sky don't" {
  tab = open_game()
  globe = tab.bounding_box(css(".globe"))
  tab.point_at(css(".globe"), 3.0, 3.0)
  tab.pointer_down()
  expect tab.value("Course") == "60"

  // The camera leans 55% of the way to the city's 60 degrees.
  tab.point_at(css(".globe"), globe.width / 2.0, globe.height / 2.0)
  tab.pointer_up()
  tab.point_at(css(".globe"), globe.width / 2.0, globe.height * 0.3)
  expect tab.value("Course") == "33"
}
