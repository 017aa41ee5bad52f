import json
import test_tabs { BrowserTab, css, open_tab, wait }
import ./helpers { Setup, open_game, stop_here, text_of, trail_of }
import ./rules/outposts { Outpost }
import ./rules/town { Town }

with test_tabs

test "a reload brings the city back, paused" {
  tab = open_game()
  tab.click("Play")
  tab.click("Build engine")
  tab.reload()
  expect text_of(tab, "#ore .amount, #speeds b") == "80 | 29.1 km/h | 20.0 km/h"
  expect tab.is_visible("Play")
}

test "a saved game is used unless it breaks a rule" {
  (people, ore) = each((20, "777"), (21, "120"))
  tab = open_game(from: Setup { town: Town { people, ore: 777, food: 0 } })
  expect text_of(tab, "#ore .amount") == ore
}

test "a second tab follows the first, and drops a question that's out of date" {
  first = open_game()
  second = open_tab("/")
  second.click("Scrap engine")
  expect second.is_visible("Scrap anyway")
  first.click("Build engine")
  wait(3s)
  expect not second.is_visible("Scrap anyway")
  expect text_of(first, "#ore .amount") == "80" and text_of(second, "#ore .amount") == "80"
}

test "a city is abandoned only after asking" {
  tab = open_game()
  tab.click("Build engine")
  tab.click("New city")
  tab.click("Cancel")
  expect text_of(tab, "#ore .amount") == "80"
  tab.click("New city")
  tab.click("Abandon it")
  expect text_of(tab, "#ore .amount") == "120"
}

test "nothing moves behind a question, whatever keys are pressed" {
  set_time_limit(120s)
  (button, refusal) =
    each(("Build workshop", "Hold off"), ("Scrap engine", "Hold off"), ("New city", "Cancel"))
  tab = open_game()
  tab.click("Play")
  tab.type("Course", "56")
  tab.click(button)
  for key in ["down", "t", "e", "h", "m", "3"] { tab.press(key) }
  wait(3s)
  expect text_of(tab, "#latitude, #ore .amount") == "60°N → 56°N | 120"
  tab.click(refusal)
  wait(3s)
  expect text_of(tab, "#latitude") == "56°N"
}

test "a wreck pays once, though two tabs race for it and both then reload" {
  set_time_limit(120s)
  wreck = Outpost { kind: :wreck, latitude: 600, due: 1000, planted_at: 0, crop: 50 }
  tabs = [
    open_game(from: Setup { town: Town { people: 1, ore: 7, food: 0 }, trail: trail_of([wreck]) }),
    open_tab("/"),
  ]
  for tab in tabs { tab.set_frame_rate(5) }
  for tab in tabs { tab.click("Play") }

  // Each has collected it before either saves. The first to save then pauses the other.
  wait(800ms)
  expect tabs.all(tab => tab.is_visible("Pause") and text_of(tab, "#ore .amount") == "57")
  wait(700ms)
  expect tabs.count(tab => tab.is_visible("Pause")) == 1
  for tab in tabs { tab.reload() }
  tabs[1].click("Play")
  wait(1200ms)
  expect tabs.map(tab => text_of(tab, "#ore .amount, .sighting")) == ["57", "57"]
}

test "a warning can't be overruled once another tab has changed the city" {
  set_time_limit(120s)
  first = open_game(from: Setup { helm: helm.Helm { latitude: 600, course: 560 } })
  second = open_tab("/")
  second.set_frame_rate(5)
  second.click("Build home")
  expect second.is_visible("Build anyway")
  first.click("Build engine")
  wait(2s)
  expect not second.is_visible("Build anyway")
  expect text_of(second, "#ore .amount, #speeds b") == "80 | 29.1 km/h | 20.0 km/h"
}

// A tab that's frozen, or in the back/forward cache, doesn't hear what the others save.
test "a tab that missed another's save follows it, and doesn't save an old city over it" {
  tab = open_game()
  wait(1s)
  later = Setup { town: Town { people: 20, ore: 777, food: 90 } }
  tab.store(:local, "journey", json.encode(later), is_heard: false)
  tab.click("Build engine")
  wait(2s)
  expect text_of(tab, "#ore .amount") == "777"
  tab.reload()
  expect text_of(tab, "#ore .amount") == "777"
}

const about_to_win = Setup {
  helm: helm.Helm { tick: 13_500, distance: 2_700_000, latitude: 200, course: 200 },
  deck: deck.Deck { engines: 15, homes: 8, workshops: 0, beacons: 1 },
  charge: 1795,
}

test "a tab that missed a quicker win doesn't save a slower one over it" {
  tab = open_game(from: about_to_win)
  tab.store(:local, "quickest-win", "9000", is_heard: false)
  tab.click("Play")
  wait(1s)
  expect text_of(tab, ".story small") == "Your quickest beacon took 5.0 circuits."
  expect tab.stored(:local, "quickest-win") == "9000"
}

// These are all the kinds of order that change what's saved.
type Order = steer | follow | mark | halt | plant | build | enqueue | overrule | scrap | abandon

fn give(tab: BrowserTab, order: Order) {
  match order {
    :steer => tab.press("up")
    :follow => tab.press("t")
    :mark => tab.click(stop_here(1))
    :halt => tab.click("Halt and dig")
    :plant => tab.click("Plant mine")
    :build => tab.click("Build engine")
    :enqueue => tab.click("Build workshop")
    :overrule => for button in ["Build home", "Build anyway"] { tab.click(button) }
    :scrap => tab.click("Scrap workshop")
    :abandon => for button in ["New city", "Abandon it"] { tab.click(button) }
  }
}

// The pilot would warn this city against another home, and it can't afford a workshop.
const turning = Setup {
  town: Town { people: 20, ore: 45, food: 90 },
  helm: helm.Helm { latitude: 600, course: 560 },
  trail: trail_of([Outpost { kind: :wreck, latitude: 0, due: 90_000, planted_at: 0, crop: 50 }]),
}

test "whatever is done in a tab that missed a save, that save is kept" {
  set_time_limit(120s)
  tab = open_game(from: turning)
  later = Setup { town: Town { people: 20, ore: 777, food: 90 } }
  tab.store(:local, "journey", json.encode(later), is_heard: false)
  if each(false, true) { give(tab, each(Order.all)) } else { tab.click("Play") }
  wait(1200ms)
  tab.reload()
  expect text_of(tab, "#latitude, #ore .amount") == "60°N | 777"
}

test "a purchase that couldn't be saved is saved once there's room" {
  tab = open_game()
  tab.set_storage_full(true)
  tab.click("Build engine")
  wait(1200ms)
  tab.set_storage_full(false)
  tab.reload()
  expect text_of(tab, "#ore .amount") == "80"
}

test "storage that was full for a while ends up with all that it would have had" {
  set_time_limit(120s)
  tabs = ["roomy", "cramped"].map(browser => open_game(from: about_to_win, browser: browser))
  tabs[1].set_storage_full(true)
  for tab in tabs {
    tab.click("Plant on every spring, and lodes that pay")
    tab.click("Play")
  }

  wait(1200ms)
  tabs[1].set_storage_full(false)
  wait(1s)
  keys = tabs[0].stored_keys(:local)
  expect keys.size >= 3
  expect keys.filter(key => tabs[1].stored(:local, key) != tabs[0].stored(:local, key)) == []
}

test "an engine that's bought in one window stays bought, though another was playing" {
  set_time_limit(120s)
  first = open_game()
  first.click("Play")
  wait(500ms)
  second = open_tab("/")
  second.set_frame_rate(5)
  second.click("Build engine")
  wait(1200ms)
  for tab in [first, second] { expect text_of(tab, "#speeds b") == "29.1 km/h | 20.0 km/h" }
  expect first.is_visible("Play")
}

test "every order reaches the other tabs at once, so that their next save can't undo it" {
  set_time_limit(120s)
  first = open_game(from: turning)
  second = open_tab("/")
  figures = "#latitude, #ore .amount, #speeds b, .segmented [aria-pressed=true], .sighting"
    + ", .ahead label:has(:checked), .queued"
  earlier = text_of(first, figures)
  give(second, each(Order.all))
  expect text_of(second, figures) != earlier
  expect text_of(first, figures) == text_of(second, figures)
}

test "a question about abandoning one city can't be used to abandon another" {
  tab = open_game()
  tab.click("New city")
  expect tab.is_visible("Abandon it")
  tab.store(:local, "journey", json.encode(about_to_win))
  expect not tab.is_visible("Abandon it")
}

test "whichever button asks a question, another tab's save withdraws it" {
  set_time_limit(120s)
  heavy = Setup {
    ..turning,
    town: Town { ..turning.town, ore: 120 },
    deck: deck.Deck { engines: 5, homes: 3, workshops: 1, beacons: 1 },
  }

  tab = open_game(from: heavy)
  var buttons: List<Text> = ["New city"], asked = 0
  for it in deck.Building.all { buttons += ["Build {it.name}", "Scrap {it.name}"] }
  for index, button in buttons {
    if tab.is_disabled(button) { continue }
    tab.click(button)
    asked += tab.count(css("dialog"))
    tab.store(:local, "journey", json.encode(Setup { ..heavy, charge: index + 1 }))
    expect text_of(tab, "dialog") == ""
  }

  expect asked == 5
}

test "a save with an outpost behind the city isn't used" {
  wreck = Outpost { kind: :wreck, latitude: 600, due: -90_000, planted_at: 0, crop: 50 }
  tab = open_game(from: Setup { trail: trail_of([wreck]) })
  tab.click("Play")
  wait(600ms)
  expect text_of(tab, "#ore .amount") == "120"
}

test "a save with a number that's too large to play gives way to a new game" {
  tab = open_game(from: Setup { helm: helm.Helm { tick: Int.max_value(), latitude: 0, course: 0 } })
  expect text_of(tab, "#lead, #latitude") == "level with dusk | 60°N"
}
