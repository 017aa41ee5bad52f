import test_tabs { wait }
import ../helpers { Setup, open_game, text_of }
import ../rules/deck { Deck }
import ../rules/helm { Helm }
import ../rules/town { Town }

with test_tabs

test "the welcome goes once the city sets out" {
  tab = open_game()
  expect text_of(tab, ".goals :is(h2, small)") == "Circuit 1 | 25% | 0% | 0%"
  tab.click("Set out")
  wait(1s)
  expect not tab.is_visible("Set out") and tab.is_visible("Pause")
}

test "lighting the beacon ends the game, and only a quicker win replaces the record" {
  (earlier_record, best) = each(("18000", "7.5"), ("9000", "5.0"))
  tab = open_game(from: Setup {
    helm: Helm { tick: 13_500, distance: 2_700_000, latitude: 200, course: 200 },
    deck: Deck { engines: 15, homes: 8, workshops: 0, beacons: 1 },
    town: Town { people: 80, ore: 500, food: 200 },
    charge: 1780,
  })

  tab.store(:local, "quickest-win", earlier_record)
  expect text_of(tab, ".goals :is(h2, small)") == "Circuit 8 | ✓ done | ✓ done | 98%"
  tab.click("Play")
  wait(2s)
  expect text_of(tab, ".story :is(h2, small)")
    == "The beacon is lit. | Your quickest beacon took {best} circuits."
  expect text_of(tab, ".story p").starts_with("After 7.5 circuits, 80 people carry")
  expect text_of(tab, ".pilot b") == "All stop"
  expect tab.is_disabled("Plant mine") and tab.is_disabled("Scrap beacon")
}

test "a city that halts for good is lost to the night, and sets no record" {
  tab = open_game(from: Setup { town: Town { people: 2, ore: 0, food: 1 } })
  tab.click("Halt and dig")
  tab.click("Play")
  wait(7s)
  expect text_of(tab, ".story :is(h2, small)") == "Night took the city."
  tab.click("Found another city")
  expect text_of(tab, "#people .amount, #lead") == "level with dusk | 20"
}
