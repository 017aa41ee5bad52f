// Queuing a building, as the player sees it.
import json
import test_tabs { BrowserTab, css, open_tab, wait }
import ../helpers {
  Setup, deck_and_ore, deck_of, open_game, ore_of, planting_switch, play_for, second_lap, standing,
  stop_here, text_of, trail_of, trail_switch,
}
import ../rules/deck { Building, Deck }
import ../rules/ground { Deposit, Place }
import ../rules/helm { Helm }
import ../rules/outposts { Outpost }
import ../rules/town { Town }

with test_tabs

// It makes 33.4 km/h, and digs 1 ore every 2.4 seconds.
fn with_ore(ore: Int, outposts: [Outpost] = []) -> Setup {
  Setup {
    ..second_lap(outposts),
    deck: Deck { engines: 4, homes: 2, workshops: 1 },
    town: Town { people: 20, ore, food: 90 },
  }
}

// Each button that stands out as queued, and what it says.
fn queued(tab: BrowserTab) -> Text { text_of(tab, ".queued b, #queue-status") }

fn top_speed(tab: BrowserTab) -> Text { tab.texts(css("#speeds b"))[0] }

test "a queued home counts down its ore, and is bought once" {
  set_time_limit(120s)
  tab = open_game(from: with_ore(28))
  tab.click("Build home")
  expect queued(tab) == "Home ×2 | Queued · 2 ore to go" and ore_of(tab) == "28"
  expect tab.attribute("Build home", "aria-describedby") == "queue-status"
  tab.click("Play")
  wait(4s)
  expect queued(tab) == "Home ×2 | Queued · 1 ore to go"
  wait(2s)
  expect deck_and_ore(tab) == "×4 ×3 ×1 ×0, 0"
    and top_speed(tab) == "31.3 km/h"
    and queued(tab) == ""

  // Hurrying makes this 90 seconds of play, by when there's ore for another.
  tab.click("Hurry")
  wait(28s)
  expect deck_of(tab) == "×4 ×3 ×1 ×0" and (ore_of(tab).to_int() else 0) >= 35
}

test "a home that's cancelled or replaced isn't bought" {
  set_time_limit(120s)
  (key, left) = each(("h", ""), ("w", "Workshop ×1 | Queued · 22 ore to go"))
  tab = open_game(from: with_ore(28))
  tab.press("h")
  tab.press(key)
  expect queued(tab) == left
  play_for(tab, 6s)
  expect deck_and_ore(tab) == "×4 ×2 ×1 ×0, 30"
}

test "a key that's held down queues a home, and leaves it queued" {
  tab = open_game(from: with_ore(28))
  tab.key_down("h")
  for _ in 0..3 {
    tab.key_repeat("h")
    expect queued(tab) == "Home ×2 | Queued · 2 ore to go"
  }
}

test "no ore is set aside, and another purchase keeps the queue" {
  tab = open_game(from: with_ore(45))
  tab.press("e")
  expect queued(tab) == "Engine ×4 | Queued · 15 ore to go"
  tab.press("h")
  expect deck_and_ore(tab) == "×4 ×3 ×1 ×0, 15"
    and queued(tab) == "Engine ×4 | Queued · 45 ore to go"
  tab.click("Plant mine")
  expect ore_of(tab) == "9" and queued(tab) == "Engine ×4 | Queued · 51 ore to go"
}

test "nothing is bought while paused, and a press cancels it though there's ore enough" {
  tab = open_game(from: with_ore(50))
  tab.press("e")
  tab.click("Scrap workshop")
  wait(5s)
  expect deck_and_ore(tab) == "×4 ×2 ×0 ×0, 65" and queued(tab) == "Engine ×4 | Queued"
  (is_cancelled, after, speed) =
    each((false, "×5 ×2 ×0 ×0, 5", "40.9 km/h"), (true, "×4 ×2 ×0 ×0, 65", "37.8 km/h"))
  if is_cancelled { tab.click("Build engine") }
  play_for(tab, 1s)
  expect deck_and_ore(tab) == after and top_speed(tab) == speed and queued(tab) == ""
}

test "the queue has a tick's ore before the planting switch does" {
  spring = Deposit { favors: :seed_bed, place: Place { longitude: 0, latitude: 600 } }
  tab = open_game(from: Setup {
    ..with_ore(0, outposts: [standing(:wreck, 60, 2)]),
    deposits: [spring],
  })

  tab.click(planting_switch())
  (is_queued, after, seed_beds) = each((true, "×4 ×3 ×1 ×0, 0", 0), (false, "×4 ×2 ×1 ×0, 24", 1))
  if is_queued { tab.press("h") }
  play_for(tab, 1s)
  expect deck_and_ore(tab) == after and tab.count(css(".sighting")) == seed_beds
  expect text_of(tab, ".sighting").starts_with("Seed bed") == not is_queued
}

// It has one plot left.
fn near_the_beacon(people: Int) -> Setup {
  Setup {
    ..second_lap([Outpost { ..standing(:wreck, 60, 10), crop: 100 }]),
    deck: Deck { engines: 14, homes: 8, workshops: 1 },
    town: Town { people, ore: 590, food: 900 },
  }
}

test "a queued beacon waits for a plot" {
  tab = open_game(from: near_the_beacon(80))
  tab.press("b")
  expect queued(tab) == "Beacon ×0 | Queued · 10 ore to go"
  tab.click("Build home")
  expect queued(tab) == "Beacon ×0 | Queued · No plot is free"
  tab.click("Play")
  wait(3s)
  expect deck_and_ore(tab) == "×14 ×9 ×1 ×0, 635"
  tab.click("Scrap workshop")
  wait(1s)
  expect tab.has_text("Build beacon", "Raised") and top_speed(tab) == "31.6 km/h"
  expect queued(tab) == ""
}

test "one that can't go ahead can be cancelled, but not queued again" {
  tab = open_game(from: near_the_beacon(80))
  for button in ["Build beacon", "Build home", "Build beacon"] { tab.click(button) }
  expect queued(tab) == "" and tab.is_disabled("Build beacon")
  tab.press("b")
  expect queued(tab) == "" and tab.has_text("Build beacon", "No plot is free")
}

test "a beacon that lacks its crew isn't queued, and doesn't replace what is" {
  tab = open_game(from: near_the_beacon(79))
  tab.press("b")
  expect queued(tab) == "" and tab.has_text("Build beacon", "Needs 80 people")
  poor = open_game(from: with_ore(28), browser: "other")
  for key in ["h", "b"] { poor.press(key) }
  expect queued(poor) == "Home ×2 | Queued · 2 ore to go"
}

test "the forecast doesn't foresee a queued engine, and the pilot chooses again after it" {
  tab = open_game(from: Setup {
    ..with_ore(39, outposts: [standing(:mine, 45, 200)]),
    deck: Deck { engines: 2, homes: 2, workshops: 1 },
  })

  for key in ["t", "e"] { tab.press(key) }
  expect tab.value("Course") == "60" and text_of(tab, ".sighting > :last-child") == "too slow there"
  play_for(tab, 3s)
  expect deck_and_ore(tab) == "×3 ×2 ×1 ×0, 0"
  expect tab.value("Course") == "45" and text_of(tab, ".sighting > :last-child") == "✓ on course"
}

test "the queue survives a reload, but an older save and a new city have none" {
  tab = open_game(from: with_ore(28))
  expect queued(tab) == "" and ore_of(tab) == "28"
  tab.press("h")
  tab.reload()
  expect queued(tab) == "Home ×2 | Queued · 2 ore to go"
  for button in ["New city", "Abandon it"] { tab.click(button) }
  expect queued(tab) == "" and ore_of(tab) == "120"
}

test "a queued home that's too heavy waits, with no question, until it's safe or overruled" {
  set_time_limit(120s)
  tab = open_game(from: with_ore(29))
  tab.type("Course", "34")
  tab.press("h")
  expect queued(tab) == "Home ×2 | Queued · 1 ore to go"
  expect text_of(tab, ".queued .alarm") == "→ 31.3 km/h"
  play_for(tab, 3s)
  expect queued(tab) == "Home ×2 | Queued · Too heavy" and text_of(tab, "dialog") == ""
  expect deck_and_ore(tab) == "×4 ×2 ×1 ×0, 30"
  if each(false, true) {
    tab.type("Course", "60")
    expect queued(tab) == "Home ×2 | Queued"
  } else {
    for button in ["Build home", "Build home", "Build anyway"] { tab.click(button) }
  }

  play_for(tab, 600ms)
  expect deck_and_ore(tab) == "×4 ×3 ×1 ×0, 0" and queued(tab) == ""
}

test "a queued home waits while it would cost a stop" {
  set_time_limit(120s)
  tab = open_game(from: with_ore(29, outposts: [standing(:mine, 60, 90), standing(:mine, 30, 300)]))
  for key in ["t", "h"] { tab.press(key) }
  play_for(tab, 3s)
  expect queued(tab) == "Home ×2 | Queued · Would cost a stop" and ore_of(tab) == "30"
  tab.click(stop_here(2))
  play_for(tab, 600ms)
  expect deck_and_ore(tab) == "×4 ×3 ×1 ×0, 0" and queued(tab) == ""
}

test "nothing is bought with the ore of the tick that ends the game" {
  wreck = Outpost { ..standing(:wreck, 0, 1), crop: 500 }
  tab = open_game(from: Setup {
    ..second_lap([wreck], latitude: 0),
    deck: Deck { engines: 18, homes: 2, workshops: 0, beacons: 1 },
    charge: 1795,
  })

  tab.press("e")
  play_for(tab, 1s)
  expect deck_and_ore(tab) == "×18 ×2 ×0 ×1, 620"
  expect queued(tab) == "Engine ×18 | Queued · The journey is over"
  tab.click("Build engine")
  expect queued(tab) == "" and tab.is_disabled("Build engine")
}

// The wreck's ore comes in after a fifth of a second, and would pay for two homes.
fn near_a_wreck() -> Setup {
  with_ore(28, outposts: [Outpost { ..standing(:wreck, 60, 1), crop: 50 }])
}

test "a queued home is bought once, though two tabs race for it and both then reload" {
  set_time_limit(120s)
  tabs = [open_game(from: near_a_wreck()), open_tab("/")]
  tabs[1].set_frame_rate(5)
  tabs[0].press("h")
  expect queued(tabs[1]) == "Home ×2 | Queued · 2 ore to go"
  for tab in tabs { tab.click("Play") }
  wait(1500ms)
  for tab in tabs { tab.reload() }
  play_for(tabs[1], 600ms)
  expect tabs.all(tab => deck_and_ore(tab) == "×4 ×3 ×1 ×0, 48" and queued(tab) == "")
}

test "a home that's cancelled in another tab stays cancelled, even if this one didn't hear" {
  tab = open_game(from: near_a_wreck())
  tab.press("h")
  cancelled = json.encode(Setup { ..near_a_wreck(), town: Town { people: 20, ore: 27, food: 90 } })
  tab.click("Play")
  tab.store(:local, "journey", cancelled, is_heard: each(true, false))
  wait(1200ms)
  expect deck_and_ore(tab) == "×4 ×2 ×1 ×0, 27" and queued(tab) == ""
}

// It's 23 degrees behind dusk, and makes 33.4 km/h against dusk's 31.0.
fn escaping_the_night(ore: Int) -> Setup {
  Setup {
    ..with_ore(ore),
    helm: Helm { tick: 1800, distance: 337_000, latitude: 390, course: 390 },
  }
}

fn people(tab: BrowserTab) -> Text { text_of(tab, "#people .amount") }

test "a queued home waits for twilight, and the city gets out alive" {
  set_time_limit(120s)
  tab = open_game(from: escaping_the_night(28))
  tab.press("h")
  expect queued(tab) == "Home ×2 | Queued · 2 ore to go"
  tab.press("p")
  wait(6s)
  expect deck_and_ore(tab) == "×4 ×2 ×1 ×0, 33" and people(tab) == "14"
  expect queued(tab) == "Home ×2 | Queued · Waits for twilight"
  wait(2s)
  expect deck_of(tab) == "×4 ×3 ×1 ×0" and people(tab) == "13" and queued(tab) == ""
  wait(22s)
  expect deck_and_ore(tab) == "×4 ×3 ×1 ×0, 22" and people(tab) == "21"
}

test "in the night, a queued engine doesn't wait, and nor does a home that's bought by hand" {
  tab = open_game(from: escaping_the_night(59))
  if each(true, false) {
    tab.press("e")
    play_for(tab, 2s)
    expect deck_and_ore(tab) == "×5 ×2 ×1 ×0, 0" and top_speed(tab) == "36.7 km/h"
  } else {
    tab.press("h")
    expect deck_and_ore(tab) == "×4 ×3 ×1 ×0, 29" and text_of(tab, "dialog") == ""
  }

  expect text_of(tab, ".pilot b") == "We're freezing!"
}

test "in the night, a home that's too heavy as well says that instead" {
  tab = open_game(from: escaping_the_night(29))
  tab.press("h")
  play_for(tab, 2s)
  expect queued(tab) == "Home ×2 | Queued · Waits for twilight"
  tab.type("Course", "37")
  expect queued(tab) == "Home ×2 | Queued · Too heavy"
}

test "whatever a queued building says, it fits a screen that's 320 pixels wide" {
  set_time_limit(120s)
  stops = [standing(:mine, 60, 90), standing(:mine, 30, 300)]
  full_deck = Deck { engines: 14, homes: 9, workshops: 1 }
  (building, setup, reason) = each(
    (Building.home, escaping_the_night(33), "Waits for twilight"),
    (Building.home, with_ore(30, outposts: stops), "Would cost a stop"),
    (
      Building.workshop,
      Setup { ..with_ore(50), helm: Helm { latitude: 0, course: 0 } },
      "Too heavy",
    ),
    (Building.beacon, near_the_beacon(80), "10 ore to go"),
    (Building.beacon, near_the_beacon(79), "Needs 80 people"),
    (Building.beacon, Setup { ..near_the_beacon(80), deck: full_deck }, "No plot is free"),
    (Building.beacon, near_the_beacon(0), "The journey is over"),
  )
  tab = open_game(from: Setup { ..setup, queued: building })
  tab.resize(320, 664)
  tab.press("t")
  expect text_of(tab, "#queue-status") == "Queued · {reason}"
  expect not tab.overflows_horizontally(css("html, .shipyard, .queued, #queue-status"))
}

// The next three are limits that README.md owns up to.
test "steering by hand releases a queued home that would cost a stop" {
  tab = open_game(from: with_ore(29, outposts: [standing(:mine, 60, 90), standing(:mine, 30, 300)]))
  for key in ["t", "h"] { tab.press(key) }
  play_for(tab, 3s)
  expect queued(tab) == "Home ×2 | Queued · Would cost a stop" and ore_of(tab) == "30"
  tab.press("up")
  play_for(tab, 1s)
  expect not tab.is_checked(trail_switch()) and text_of(tab, "#latitude") == "62°N"
  expect deck_and_ore(tab) == "×4 ×3 ×1 ×0, 0" and queued(tab) == ""
}

test "a press that comes too late to cancel a queued home buys another" {
  tab = open_game(from: with_ore(28, outposts: [Outpost { ..standing(:wreck, 60, 2), crop: 100 }]))
  tab.press("h")
  play_for(tab, 1s)
  expect deck_and_ore(tab) == "×4 ×3 ×1 ×0, 98" and queued(tab) == ""
  tab.press("h")
  expect deck_and_ore(tab) == "×4 ×4 ×1 ×0, 63"
}

// The mine is 200 degrees ahead of the city, and beyond its red line.
fn following_through_the_night() -> BrowserTab {
  mine = standing(:mine, 23, 200 - 23)
  tab = open_game(from: Setup { ..escaping_the_night(59), trail: trail_of([mine]) })
  tab.press("t")
  tab
}

test "in the night, the pilot spends a queued engine's speed on a stop, and the city freezes" {
  set_time_limit(120s)
  tab = following_through_the_night()
  tab.press("e")
  expect text_of(tab, ".sighting small, #latitude") == "23°N, 200° ahead | too slow there | 39°N"
  play_for(tab, 2s)
  expect deck_and_ore(tab) == "×5 ×2 ×1 ×0, 0"
    and people(tab) == "18"
    and tab.value("Course") == "23"
  expect text_of(tab, ".pilot p")
    == "We need speed to spare. Build engines, or steer nearer the pole."
  play_for(tab, 28s)
  expect text_of(tab, ".story h2") == "Night took the city."
}

test "with no engine queued, that city holds its latitude and lives" {
  set_time_limit(120s)
  tab = following_through_the_night()
  play_for(tab, 30s)
  expect text_of(tab, "#latitude") == "39°N" and people(tab) == "20" and ore_of(tab) == "83"
}
