import test_tabs { css }
import ./helpers { open_game, text_of }

with test_tabs

test "the keys steer, build and plant, and can't get round the pilot" {
  tab = open_game()
  for key in ["up", "up", "down", "m", "m", "w", "1", "h"] { tab.press(key) }
  expect tab.has_text(css("dialog"), "this home is too heavy")

  // Nothing can be bought behind the pilot's question.
  tab.press("e")
  tab.click("Hold off")
  expect tab.value("Course") == "62" and tab.attribute("Full ahead", "aria-pressed") == "true"
  expect text_of(tab, "#ore .amount") == "{120 - 6 - 50}"
}

test "steering stops at the polar ice, and a key can't buy what a button can't" {
  tab = open_game()
  tab.type("Course", "79")
  for key in ["up", "up", "b"] { tab.press(key) }
  expect text_of(tab, "#latitude, #ore .amount") == "60°N → 80°N | 120"
}

test "opening the handbook pauses the game" {
  tab = open_game()
  tab.press("p")
  expect tab.is_visible("Pause")
  tab.click("How to play")
  expect tab.is_visible("Plant a seed bed") and tab.has_text(css("dialog"), "Choose your stops.")
  expect tab.has_text(css("dialog"), "Queue a building.")
  tab.click("Close")
  expect tab.is_visible("Play")
}
