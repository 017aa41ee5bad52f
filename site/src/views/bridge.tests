import test_tabs { css, wait }
import ../helpers { Setup, open_game, second_lap, standing, text_of }
import ../rules/helm { Helm }

with test_tabs

test "the city follows a course, but only while the game is playing" {
  tab = open_game()
  tab.type("Course", "55")
  wait(3s)
  expect text_of(tab, "#latitude, #richness") == "60°N → 55°N | ground 25% rich"
  tab.click("Play")
  wait(3s)
  expect text_of(tab, "#lead, #latitude, #richness") == "level with dusk | 55°N | ground 32% rich"
}

test "hurrying covers three times the ground" {
  tab = open_game()
  tab.type("Course", "78")
  tab.click("Hurry")
  tab.click("Play")
  wait(2s)
  expect text_of(tab, "#latitude").ends_with("→ 78°N")
  wait(1s)
  expect text_of(tab, "#latitude") == "78°N"
}

test "Hurry is marked as pressed just while it's on" {
  tab = open_game()
  for lit in ["Hurry", ""] {
    tab.click("Hurry")
    expect text_of(tab, ".timekeeping [aria-pressed=true]") == lit
  }
}

test "halting loses ground, and full ahead gains it" {
  (throttle, outcome) = each(("Halt and dig", "behind dusk"), ("Full ahead", "ahead of dusk"))
  tab = open_game()
  tab.click(throttle)
  tab.click("Play")
  wait(2s)
  expect text_of(tab, "#lead").ends_with(outcome)
  expect tab.attribute(throttle, "aria-pressed") == "true"
}

test "pressing the globe steers, but hovering and pressing the sky don't" {
  tab = open_game()
  globe = tab.bounding_box(css(".globe"))
  tab.point_at(css(".globe"), 3.0, 3.0)
  tab.pointer_down()
  expect tab.value("Course") == "60"

  // The camera leans 55% of the way to the city's 60 degrees.
  tab.point_at(css(".globe"), globe.width / 2.0, globe.height / 2.0)
  tab.pointer_up()
  tab.point_at(css(".globe"), globe.width / 2.0, globe.height * 0.3)
  expect tab.value("Course") == "33"
}

test "a city at 57.6°N is told so, and that it needs 58°, and the keys go by whole degrees" {
  tab = open_game(from: second_lap([standing(:mine, 57.6, 200)]))
  tab.press("t")
  expect text_of(tab, "#latitude") == "60°N → 57.6°N"
  tab.press("p")
  wait(2s)
  expect text_of(tab, "#latitude") == "57.6°N"
  tab.press("h")
  expect tab.has_text(
    css("dialog"),
    "We'd make 21.1 km/h, and dusk makes 21.4 km/h at 57.6°N. "
      + "To keep up, we need more engines or a latitude of 58° or higher.",
  )
  tab.click("Hold off")
  tab.press("up")
  expect text_of(tab, "#latitude") == "57.6°N → 60°N"
}

// The latitude gains and loses its tenth several times a second during a turn.
test "the helm's longest words stay on one line, so that its controls don't jump" {
  set_time_limit(120s)
  tab = open_game(from: Setup { helm: Helm { latitude: 208, course: 576 } })
  expect text_of(tab, "#latitude, #richness") == "20.8°N → 57.6°N | ground 86% rich"
  for width in [320, 720, 900, 1180, 1280] {
    tab.resize(width, 800)
    expect tab.bounding_box(css(".course .spread")).height < 25.0
    expect not tab.overflows_horizontally(css("html, .bridge, .course"))
  }
}
