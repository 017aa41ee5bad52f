import test_tabs { wait }
import ../helpers { Setup, open_game, second_lap, standing, text_of }
import ../rules/deck { Deck }
import ../rules/helm { Helm }
import ../rules/town { Town }

with test_tabs

const at_sixty = Helm { latitude: 600, course: 600 }

test "the pilot speaks of what matters most" {
  (setup, headline) = each(
    (Setup {}, "Sow for the next circuit"),
    (Setup { helm: Helm { ..at_sixty, distance: 21_000 } }, "We're burning!"),
    (
      Setup { helm: Helm { ..at_sixty, distance: 19_000, throttle: :full_ahead } },
      "Daylight ahead!",
    ),
    (Setup { helm: Helm { latitude: 530, course: 530 } }, "We're slower than dusk"),
    (Setup { town: Town { people: 20, ore: 0, food: 0 } }, "We're starving!"),
    (Setup { town: Town { people: 20, ore: 0, food: 79 } }, "Food will run short"),
    (Setup { deck: Deck { engines: 9, homes: 2, workshops: 0, beacons: 1 } }, "To the tropics"),
  )
  expect text_of(open_game(from: setup), ".pilot b") == headline
}

test "with a harvest ahead, the pilot says to go on, to raise the beacon, or to make room" {
  (engines, homes, people, food, headline) = each(
    (4, 3, 20, 90, "Steady as she goes"),
    (14, 8, 80, 900, "Ready for the beacon"),
    (15, 8, 80, 900, "The deck is full"),
  )
  tab = open_game(from: Setup {
    ..second_lap([standing(:seed_bed, 60, 200)]),
    deck: Deck { engines, homes, workshops: 1 },
    town: Town { people, ore: 120, food },
  })

  expect text_of(tab, ".pilot b") == headline
}

test "the pilot counts down to night, and the clock stops hurrying" {
  tab = open_game()
  tab.click("Hurry")
  expect tab.attribute("Hurry", "aria-pressed") == "true"
  tab.click("Halt and dig")
  expect text_of(tab, ".pilot p") == "5 seconds away. Get the engines going."
  expect tab.attribute("Hurry", "aria-pressed") == "false"
  tab.click("Play")
  wait(5s)
  expect text_of(tab, ".pilot b") == "We're freezing!"
}

test "the pilot doesn't say to hold on when the city will freeze before it catches dusk" {
  // It makes 23.2 km/h against dusk's 22.9, and needs a minute to win back these three degrees.
  tab = open_game(from: Setup {
    helm: Helm { tick: 150, distance: 7000, latitude: 550, course: 550 },
  })

  expect text_of(tab, ".pilot p")
    == "We need speed to spare. Build engines, or steer nearer the pole."
}

test "the pilot counts down the food, beacon or not, until he's let steer for the seed bed" {
  (engines, beacons, next) = each((2, 0, "Food will run short"), (5, 1, "To the tropics"))
  tab = open_game(from: Setup {
    ..second_lap([standing(:seed_bed, 70, 40)]),
    deck: Deck { engines, homes: 2, workshops: 1, beacons },
    town: Town { people: 20, ore: 120, food: 10 },
  })

  expect text_of(tab, ".pilot b") == "Food runs out in 18 seconds"
  tab.press("t")
  expect text_of(tab, ".pilot b, .sighting > :last-child") == "{next} | ✓ on course"
}

// Night would reach it in the 295th tick.
fn charging(charge: Int) -> Setup {
  Setup {
    helm: Helm { tick: 1800, distance: 350_000, latitude: 200, course: 200 },
    deck: Deck { engines: 14, homes: 8, workshops: 1, beacons: 1 },
    town: Town { people: 80, ore: 120, food: 900 },
    charge,
  }
}

test "the pilot counts down to night only if it would come before the beacon is lit" {
  (charge, headline) = each(
    (1750, "The beacon is charging"),
    (1506, "The beacon is charging"),
    (1505, "Night is coming!"),
  )
  tab = open_game(from: charging(charge))
  expect text_of(tab, ".pilot b") == headline
  expect text_of(tab, ".pilot p").starts_with("12 seconds away.") == (charge == 1505)
}

// The alarm sounds just as Hurry is switched off.
test "Hurry stays on until the beacon is lit, and after" {
  set_time_limit(120s)
  (charge, ticks) = each((1750, 50), (1506, 294))
  tab = open_game(from: charging(charge))
  for button in ["Hurry", "Play"] { tab.click(button) }
  wait(5s)
  expect tab.stored(:local, "quickest-win") == "{1800 + ticks}"
  expect tab.attribute("Hurry", "aria-pressed") == "true"
}

test "Hurry stays on if the city dives for the tropics, and will win before night" {
  near = charging(1750)
  tab = open_game(from: Setup { ..near, helm: Helm { ..near.helm, latitude: 210, course: 400 } })

  tab.click("Hurry")
  tab.type("Course", "20")
  expect tab.attribute("Hurry", "aria-pressed") == "true"
  tab.type("Course", "21")
  expect tab.attribute("Hurry", "aria-pressed") == "false"
}
