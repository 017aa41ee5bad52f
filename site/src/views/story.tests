import json
import test_tabs { BrowserTab, open_tab, role, wait }
import ../helpers {
  Setup, far_mines, open_game, open_save, planting_switch, play_for, second_lap, text_of,
  with_each_number_as,
}
import ../rules/deck { Deck }
import ../rules/ground { Deposit, Place }
import ../rules/helm { Helm }
import ../rules/town { Town }

with test_tabs

test "the welcome goes once the city sets out" {
  tab = open_game()
  expect text_of(tab, ".goals :is(h2, small)") == "Circuit 1 | 25% | 0% | 0%"
  tab.click("Set out")
  wait(1s)
  expect not tab.is_visible("Set out") and tab.is_visible("Pause")
}

test "lighting the beacon ends the game, and only a quicker win replaces the record" {
  (earlier_record, best) = each(("18000", "7.5"), ("9000", "5.0"))
  tab = open_game(from: Setup {
    helm: Helm { tick: 13_500, distance: 2_700_000, latitude: 200, course: 200 },
    deck: Deck { engines: 15, homes: 8, workshops: 0, beacons: 1 },
    town: Town { people: 80, ore: 500, food: 200 },
    charge: 1780,
  })

  tab.store(:local, "quickest-win", earlier_record)
  expect text_of(tab, ".goals :is(h2, small)") == "Circuit 8 | ✓ done | ✓ done | 98%"
  tab.click("Play")
  wait(2s)
  expect text_of(tab, ".story :is(h2, small)")
    == "The beacon is lit. | Your quickest beacon took {best} circuits."
  expect text_of(tab, ".story p").starts_with("After 7.5 circuits, 80 people carry")
  expect text_of(tab, ".pilot b") == "All stop"
  expect tab.is_disabled("Plant mine") and tab.is_disabled("Scrap beacon")
}

test "a city that halts for good is lost to the night, and sets no record" {
  tab = open_game(from: Setup { town: Town { people: 2, ore: 0, food: 1 } })
  tab.click("Halt and dig")
  tab.click("Play")
  wait(7s)
  expect text_of(tab, ".story :is(h2, small)") == "Night took the city."
  tab.click("Found another city")
  expect text_of(tab, "#people .amount, #lead") == "level with dusk | 20"
}

const second_circuit = Setup {
  helm: Helm { tick: 2000, distance: 400_000, latitude: 600, course: 600 },
  town: Town { people: 20, ore: 777, food: 90 },
}

fn cut_off() -> Text { json.encode(second_circuit).first_bytes(60) }

fn with_town(town: Town) -> Text { json.encode(Setup { ..second_circuit, town }) }

// The welcome says so, in a way that a screen reader announces, or else the page doesn't say it.
fn tells_of_loss(tab: BrowserTab) -> Bool {
  message = "Your saved city couldn't be read, so this is a new one."
  is_shown = tab.screen().contains(message)
  expect is_shown == (text_of(tab, ".story [role=alert]") == message)
  is_shown
}

test "a save that can't be resumed is owned up to, until the city sets out" {
  set_time_limit(120s)
  tab = open_save(
    each(
      cut_off(),
      with_town(Town { people: 21, ore: 777, food: 90 }),
      with_town(Town { people: 20, ore: 2_000_000_000_000_000, food: 90 }),
    )
  )

  expect text_of(tab, ".goals h2, #ore .amount") == "Circuit 1 | 120" and tells_of_loss(tab)
  expect tab.is_focused("Set out")
  expect tab.attribute("Set out", "aria-describedby") == tab.attribute(role(:alert), "id")
  wait(3s)
  expect tells_of_loss(tab)
  tab.click("Set out")
  expect not tells_of_loss(tab)
  tab.click("New city")
  tab.click("Abandon it")
  expect tab.is_visible("Set out") and not tells_of_loss(tab)
}

test "the message doesn't come back if the city is paused again before its first tick" {
  tab = open_save(cut_off())
  expect tells_of_loss(tab)
  for _ in 0..2 { tab.press("p") }
  expect tab.is_visible("Set out") and not tells_of_loss(tab)
}

test "nothing is said of a lost city on a first visit, on its reload, or for a sound save" {
  tab = open_save(none)
  expect tab.is_visible("Set out") and not tells_of_loss(tab)
  wait(3s)
  tab.reload()
  expect tab.is_visible("Set out") and not tells_of_loss(tab)
  resumed = open_game(from: second_circuit, browser: "another")
  expect text_of(resumed, ".goals h2, #ore .amount") == "Circuit 2 | 777"
  expect not tells_of_loss(resumed)
}

fn damaged_saves() -> List<Text> {
  saved = json.encode(Setup {
    ..second_circuit,
    helm: Helm { tick: 5, distance: 1000, latitude: 650, course: 650 },
    trail: far_mines(1),
    deposits: [Deposit { favors: :mine, place: Place { longitude: 0, latitude: 0 } }],
  })

  var saves: List<Text> = ["", "null", "\{}", "[]", "not a city", saved + saved]
  saves += [saved.replace("keep_pace", "astern"), saved.replace("town", "village")]
  saves + with_each_number_as(saved, Int.max_value())
}

test "however a save is damaged, the player is told just when the city is a new one" {
  set_time_limit(120s)
  tab = open_save(each(damaged_saves()))
  expect tells_of_loss(tab) == (text_of(tab, "#latitude, #ore .amount") == "60°N | 120")
}

type Step = give_order | think_again | set_out | set_out_by_key | found_another

fn take_step(tab: BrowserTab, step: Step) {
  match step {
    :give_order => tab.click("Build engine")
    :think_again => for button in ["New city", "Cancel"] { tab.click(button) }
    :set_out => tab.click("Play")
    :set_out_by_key => tab.press("p")
    :found_another => for button in ["New city", "Abandon it"] { tab.click(button) }
  }
}

test "in two tabs that opened on one damaged save, the message goes at the same steps" {
  set_time_limit(120s)
  tabs = [open_save(cut_off()), open_tab("/")]
  tabs[1].set_frame_rate(5)

  // Each has started a city of its own. The first saves its one, and the second takes that up.
  wait(1200ms)
  expect tabs.all(tells_of_loss)
  step = each(Step.all)
  take_step(tabs[each(0, 1)], step)
  wait(1200ms)
  expect tabs.count(tells_of_loss) == (if step is :give_order | :think_again { 2 } else { 0 })
}

test "a damaged save takes neither the quickest win nor the switch's setting with it" {
  tab = open_game()
  tab.click(planting_switch())
  tab.store(:local, "quickest-win", "9000")
  tab.store(:local, "journey", cut_off(), is_heard: false)
  tab.reload()
  wait(1200ms)
  expect tells_of_loss(tab)
  expect tab.is_checked(planting_switch()) and tab.stored(:local, "quickest-win") == "9000"
}

fn pilot_says(tab: BrowserTab) -> Text { text_of(tab, ".pilot :is(b, p)") }

test "a city that runs into the day is warned, burns, and leaves a wreck" {
  near_day = second_lap([])
  tab = open_game(from: Setup {
    ..near_day,
    helm: Helm { ..near_day.helm, distance: 379_000 },
    town: Town { people: 2, ore: 120, food: 90 },
  })

  tab.click("Full ahead")
  expect pilot_says(tab) == "Daylight ahead! | 2 seconds away. Keep pace before we burn."
  play_for(tab, 2s)
  expect text_of(tab, "#people .amount") == "1"
  expect pilot_says(tab) == "We're burning! | Halt, or keep pace, until twilight catches up."
  play_for(tab, 2s)
  expect text_of(tab, ".story :is(h2, p)")
    == "The day burned the city. | It lasted 1.0 circuits. Another city will find the wreck."
  expect text_of(tab, ".pilot b") == "No answer"
}

test "a city with no food starves, and Hurry stays on" {
  tab = open_game(from: Setup { ..second_lap([]), town: Town { people: 2, ore: 120, food: 0 } })
  for button in ["Hurry", "Play"] { tab.click(button) }
  wait(1500ms)
  expect text_of(tab, ".pilot b, #people .amount") == "We're starving! | 1"
  expect tab.attribute("Hurry", "aria-pressed") == "true"
  wait(1500ms)
  expect text_of(tab, ".story h2") == "The city starved."
}
