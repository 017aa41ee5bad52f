import test_tabs
import ./helpers { open_game, text_of }

test "the sound starts off, and the game plays on when it's turned on" with test_tabs {
  tab = open_game()
  expect tab.attribute("Sound", "aria-pressed") == "false"
  tab.click("Sound")
  tab.click("Build engine")
  tab.click("Plant mine")
  expect tab.attribute("Sound", "aria-pressed") == "true" and text_of(tab, "#ore .amount") == "74"
}
