import test_tabs { wait }
import ../helpers { Setup, open_game, second_lap, standing, text_of }
import ../rules/deck { Deck }
import ../rules/helm { Helm }
import ../rules/town { Town }

with test_tabs

const at_sixty = Helm { latitude: 600, course: 600 }

test "the pilot speaks of what matters most" {
  (setup, headline) = each(
    (Setup {}, "Sow for the next circuit"),
    (Setup { helm: Helm { ..at_sixty, distance: 21_000 } }, "We're burning!"),
    (
      Setup { helm: Helm { ..at_sixty, distance: 19_000, throttle: :full_ahead } },
      "Daylight ahead!",
    ),
    (Setup { helm: Helm { latitude: 530, course: 530 } }, "We're slower than dusk"),
    (Setup { town: Town { people: 20, ore: 0, food: 0 } }, "We're starving!"),
    (Setup { town: Town { people: 20, ore: 0, food: 79 } }, "Food will run short"),
    (Setup { deck: Deck { engines: 9, homes: 2, workshops: 0, beacons: 1 } }, "To the tropics"),
  )
  expect text_of(open_game(from: setup), ".pilot b") == headline
}

test "the pilot counts down to night, and the clock stops hurrying" {
  tab = open_game()
  tab.click("Hurry")
  expect tab.attribute("Hurry", "aria-pressed") == "true"
  tab.click("Halt and dig")
  expect text_of(tab, ".pilot p") == "5 seconds away. Get the engines going."
  expect tab.attribute("Hurry", "aria-pressed") == "false"
  tab.click("Play")
  wait(5s)
  expect text_of(tab, ".pilot b") == "We're freezing!"
}

test "the pilot doesn't say to hold on when the city will freeze before it catches dusk" {
  // It makes 23.2 km/h against dusk's 22.9, and needs a minute to win back these three degrees.
  tab = open_game(from: Setup {
    helm: Helm { tick: 150, distance: 7000, latitude: 550, course: 550 },
  })

  expect text_of(tab, ".pilot p")
    == "We need speed to spare. Build engines, or steer nearer the pole."
}

test "the pilot counts down the food, beacon or not, until he's let steer for the seed bed" {
  (engines, beacons, next) = each((2, 0, "Food will run short"), (5, 1, "To the tropics"))
  tab = open_game(from: Setup {
    ..second_lap([standing(:seed_bed, 70, 40)]),
    deck: Deck { engines, homes: 2, workshops: 1, beacons },
    town: Town { people: 20, ore: 120, food: 10 },
  })

  expect text_of(tab, ".pilot b") == "Food runs out in 18 seconds"
  tab.press("t")
  expect text_of(tab, ".pilot b, .sighting > :last-child") == "{next} | ✓ on course"
}
