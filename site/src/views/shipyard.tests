import test_tabs { BrowserTab, css, wait }
import ../helpers { Setup, deck_of, open_game, second_lap, standing, stop_here, text_of }
import ../rules/deck { Deck }
import ../rules/helm { Helm }
import ../rules/town { Town }

with test_tabs

test "an engine costs what it says, and gives the speed that it promised" {
  tab = open_game()
  expect text_of(tab, "#speeds :is(b, small)")
    == "23.2 km/h | 20.0 km/h | 310 tonnes | 5 of 24 plots"
  expect text_of(tab, "[aria-label='Build engine'] > :not(svg)")
    == "Engine ×2 | 40 ore | Thrust · 60 t | → 29.1 km/h"
  tab.click("Build engine")
  expect text_of(tab, "#speeds :is(b, small)")
    == "29.1 km/h | 20.0 km/h | 370 tonnes | 6 of 24 plots"
  tab.click("Build workshop")
  tab.click("Build home")
  expect text_of(tab, ".stores dd") == "0 | +45 a circuit | 90 | −40 a circuit | 20 | 30 beds"
  expect tab.is_enabled("Build engine") and tab.is_disabled("Build beacon")
  expect text_of(tab, ".unaffordable b") == "Engine ×3 | Home ×3 | Workshop ×2"
}

test "the pilot warns before a home that's too heavy, and nothing is bought unless overruled" {
  tab = open_game()
  tab.click("Build home")
  tab.click("Build home")
  expect tab.has_text(css("dialog"), "We'd make 19.4 km/h, and dusk makes 20.0 km/h at 60°N.")
  tab.click("Hold off")
  tab.click("Build home")
  tab.press("escape")
  expect text_of(tab, "#ore .amount, #speeds b") == "90 | 21.1 km/h | 20.0 km/h"
  tab.click("Build home")
  tab.click("Build anyway")
  expect text_of(tab, "#ore .amount, #speeds b") == "55 | 19.4 km/h | 20.0 km/h"
}

test "the pilot warns of the course ahead too, and the clock waits for the answer" {
  tab = open_game()
  tab.click("Play")
  tab.type("Course", "56")
  tab.click("Build home")
  expect tab.has_text(css("dialog"), "at 56°N")
  wait(10s)
  expect text_of(tab, "#latitude") == "60°N → 56°N"
  tab.click("Hold off")
  wait(3s)
  expect text_of(tab, "#latitude") == "56°N"
}

test "scrapping lightens the city, and the pilot speaks up for an engine" {
  tab = open_game()
  tab.click("Scrap workshop")
  expect text_of(tab, "#ore .amount, #speeds b") == "135 | 27.6 km/h | 20.0 km/h"
  tab.click("Scrap engine")
  tab.click("Scrap anyway")
  expect text_of(tab, "#ore .amount, #speeds b") == "150 | 18.0 km/h | 20.0 km/h"
  expect tab.is_disabled("Scrap engine") and tab.is_disabled("Scrap home")
}

test "the gauge's bar is the city's speed and its mark is dusk's, out of 60 km/h" {
  tab = open_game()
  gauge = tab.bounding_box(css(".gauge"))
  expect tab.bounding_box(css(".gauge div")).width.is_near(gauge.width * 23.2 / 60.0, 1.0)
  expect tab.bounding_box(css(".gauge i")).x.is_near(gauge.x + gauge.width / 3.0, 1.0)
}

test "the gauge shows dusk's speed where the city is, and alarms only if that's the greater" {
  (latitude, speeds, alarms) =
    each((600, "20.0 km/h | 20.0 km/h", 0), (-590, "20.0 km/h | 20.5 km/h", 1))
  tab = open_game(from: Setup {
    helm: Helm { latitude, course: 750 },
    deck: Deck { engines: 2, homes: 2, workshops: 2 },
  })

  expect text_of(tab, "#speeds b") == speeds and tab.count(css("#speeds.alarm")) == alarms
}

test "the beacon and its charge are scrapped only after asking" {
  carried = Deck { engines: 9, homes: 2, workshops: 0, beacons: 1 }
  tab = open_game(from: Setup { deck: carried, charge: 900 })
  tab.click("Scrap beacon")
  tab.click("Cancel")
  expect text_of(tab, ".goals small, #ore .amount") == "✓ done | ✓ done | 50% | 120"
  tab.click("Scrap beacon")
  tab.click("Scrap it")
  expect text_of(tab, ".goals small, #ore .amount") == "25% | 0% | 0% | 420"
}

test "an engine that the pilot speaks up for stays, unless the player overrules" {
  tab = open_game()
  tab.click("Scrap engine")
  expect tab.has_text(css("dialog"), "We'd make 14.4 km/h, and dusk makes 20.0 km/h at 60°N.")
  expect tab.has_text(css("dialog"), "a latitude of 69° or higher")
  tab.click("Hold off")
  expect text_of(tab, "#ore .amount, #speeds b") == "120 | 23.2 km/h | 20.0 km/h"
}

test "the pilot warns of each kind of weight in the south too, and overruling pays in full" {
  set_time_limit(120s)
  (name, speed, ore) =
    each(("home", "27.6", 940), ("workshop", "26.8", 970), ("beacon", "17.6", 400))
  tab = open_game(from: Setup {
    helm: Helm { latitude: -450, course: -450 },
    deck: Deck { engines: 5, homes: 8, workshops: 0 },
    town: Town { people: 80, ore: 1000, food: 500 },
  })

  tab.click("Build {name}")
  expect tab.has_text(css("dialog"), "this {name} is too heavy")
  expect tab.has_text(css("dialog"), "We'd make {speed} km/h, and dusk makes 28.2 km/h at 45°S.")
  expect text_of(tab, "#ore .amount, #speeds b") == "1,000 | 29.0 km/h | 28.2 km/h"
  tab.click("Build anyway")
  expect text_of(tab, "#ore .amount, #speeds b") == "{ore} | {speed} km/h | 28.2 km/h"
}

test "the keyboard can find out why a home can't be scrapped" {
  tab = open_game()
  tab.press_in("Build home", "tab")
  wait(400ms)
  expect text_of(tab, "[role=tooltip]") == "People live there"
  tab.press("enter")
  expect text_of(tab, "#ore .amount, #people small") == "120 | 20 beds"
}

test "one press, or one yes, scraps one engine of three" {
  (latitude, is_warned, dusk) = each((600, false, "20.0"), (450, true, "28.2"))
  tab = open_game(from: Setup {
    helm: Helm { latitude, course: latitude },
    deck: Deck { engines: 3, homes: 2, workshops: 1 },
  })

  tab.click("Scrap engine")
  expect tab.is_visible(css("dialog")) == is_warned
  if is_warned { tab.click("Scrap anyway") }
  expect deck_of(tab) == "×2 ×2 ×1 ×0"
  expect text_of(tab, "#ore .amount, #speeds b") == "140 | 23.2 km/h | {dusk} km/h"
}

test "one press scraps one home, or one workshop, though another could go" {
  (name, left, figures) = each(
    ("home", "×4 ×3 ×2 ×0", "137 | 28.2 km/h | 20.0 km/h"),
    ("workshop", "×4 ×4 ×1 ×0", "145 | 29.3 km/h | 20.0 km/h"),
  )
  tab = open_game(from: Setup { deck: Deck { engines: 4, homes: 4, workshops: 2 } })
  tab.click("Scrap {name}")
  expect deck_of(tab) == left and text_of(tab, "#ore .amount, #speeds b") == figures
}

// A second building is always to be had here, or spared, so a slip that took two isn't refused.
test "whatever is built or scrapped, with or without a question, the deck changes by just that one" {
  set_time_limit(120s)

  // At the equator the pilot warns of all that he can. At 80°N, only scrapping the beacon asks.
  (latitude, questions) = each((0, 10), (800, 2))
  tab = open_game(from: Setup {
    helm: Helm { latitude, course: latitude },
    deck: Deck { engines: 6, homes: 10, workshops: 2 },
    town: Town { people: 80, ore: 9000, food: 90 },
  })

  var asked = 0
  for (building, key, with_one_more) in [
    ("engine", "e", "×7 ×10 ×2 ×0"),
    ("home", "h", "×6 ×11 ×2 ×0"),
    ("workshop", "w", "×6 ×10 ×3 ×0"),
    ("beacon", "b", "×6 ×10 ×2 ×1"),
  ] {
    for is_by_key in [false, true] {
      if is_by_key { tab.press(key) } else { tab.click("Build {building}") }
      if says_yes(tab) { asked += 1 }
      expect deck_of(tab) == with_one_more
      tab.click("Scrap {building}")
      if says_yes(tab) { asked += 1 }
      expect deck_of(tab) == "×6 ×10 ×2 ×0"
    }
  }

  expect asked == questions
}

// Returns whether there was a question to say yes to.
fn says_yes(tab: BrowserTab) -> Bool {
  yes = ["Build anyway", "Scrap anyway", "Scrap it"].first_where(it => tab.is_visible(it))
  tab.click(yes else return false)
  true
}

fn near_the_line() -> Setup {
  second_lap([
    standing(:mine, 65, 40),
    standing(:mine, 51, 120),
    standing(:seed_bed, 52, 200),
    standing(:mine, 54, 280),
  ])
}

test "the pilot says nothing of stops while the switch is off" {
  tab = open_game(from: near_the_line())
  tab.click("Build home")
  expect not tab.is_visible(css("dialog")) and text_of(tab, "#ore .amount") == "90"
}

test "the pilot warns of the stops that a home would cost, and may be overruled" {
  tab = open_game(from: near_the_line())
  figures = ".sighting > :last-child, #ore .amount, #speeds b"
  tab.press("t")
  earlier = text_of(tab, figures)
  expect earlier == "{"✓ on course | ".repeat(4)}120 | 23.2 km/h | 20.0 km/h"
  tab.click("Build home")
  expect text_of(tab, "dialog p") == "We'd be too slow for 2 of our stops."
  tab.click("Hold off")
  expect text_of(tab, figures) == earlier
  for button in ["Build home", "Build anyway"] { tab.click(button) }
  expect text_of(tab, figures)
    == "✓ on course | too slow there | too slow there | ✓ on course | 90 | 21.1 km/h | 20.0 km/h"
}

test "one question gives both warnings, and counts only stops that would newly be lost" {
  var setup = near_the_line()
  setup.trail.add(standing(:mine, 20, 300))
  tab = open_game(from: setup)
  tab.press("t")
  tab.click(stop_here(2))
  tab.click("Scrap engine")
  expect text_of(tab, "dialog p")
    == "We'd make 14.4 km/h, and dusk makes 20.0 km/h at 60°N. To keep up, we need more engines or "
      + "a latitude of 69° or higher. We'd be too slow for 2 of our stops."
  tab.click("Scrap anyway")
  expect deck_of(tab) == "×1 ×2 ×1 ×0" and text_of(tab, "#latitude") == "60°N → 69°N"
}

test "the pilot speaks up for an engine that only the stops need" {
  setup = second_lap([standing(:mine, 65, 40), standing(:mine, 45, 200)])
  tab = open_game(from: Setup { ..setup, deck: Deck { engines: 3, homes: 2, workshops: 1 } })
  tab.press("t")
  tab.click("Scrap engine")
  expect text_of(tab, "dialog p") == "We'd be too slow for 1 of our stops."
}
