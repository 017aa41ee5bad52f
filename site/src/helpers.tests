import json { Json }
import test_tabs { BrowserTab, css, open_blank_tab, role, wait }
import ./rules/deck { Building, Deck }
import ./rules/game { Game }
import ./rules/ground { Deposit }
import ./rules/helm { Helm }
import ./rules/outposts { Kind, Outpost, Trail }
import ./rules/planet { Latitude }
import ./rules/town { Town }

// A saved game for a test to start from. By default it's a new city on a bare planet.
pub data Setup is Json {
  helm: Helm = Helm { latitude: 600, course: 600 },
  deck: Deck = Deck { engines: 2, homes: 2, workshops: 1 },
  town: Town = Town { people: 20, ore: 120, food: 90 },
  trail: Trail = Trail(),
  deposits: List<Deposit> = [],
  charge: Int = 0,
  queued: Building? = none,
}

pub fn trail_of(outposts: [Outpost]) -> Trail {
  var trail = Trail()
  for outpost in outposts { trail.add(outpost) }
  trail
}

// It's full, and this many degrees north of the equator and ahead of a city from `second_lap`.
pub fn standing(kind: Kind, north: F64, ahead: Int) -> Outpost {
  latitude = (10.0 * north).round().to_int() else panic("it's a latitude")
  Outpost { kind, latitude, due: 360_000 + 1000 * ahead, planted_at: 0, crop: 30 }
}

// The city starts its second circuit, level with dusk.
pub fn second_lap(outposts: [Outpost], latitude: Latitude = 600) -> Setup {
  Setup {
    helm: Helm { tick: 1800, distance: 360_000, latitude, course: latitude },
    trail: trail_of(outposts),
  }
}

// Two stops, with a wreck between them.
pub fn three_in_a_row() -> Setup {
  second_lap([standing(:mine, 70, 40), standing(:wreck, 78, 70), standing(:seed_bed, 58, 100)])
}

// Each of these makes the next outpost dearer. They're at 30°S, out of a northern city's way.
pub fn far_mines(count: Size) -> Trail {
  trail_of(List.filled_by(count, index => {
    Outpost { kind: :mine, latitude: -300, due: 5000 * (index + 1), planted_at: 0, crop: 36 }
  }))
}

pub fn game_of(setup: Setup) -> Game { json.decode<Game>(json.encode(setup)) }

pub fn following(setup: Setup) -> Game {
  var city = game_of(setup)
  city.set_following(true)
  city
}

pub fn open_game(from: Setup = Setup {}, browser: Str = "tab") -> BrowserTab {
  open_save(json.encode(from), browser: browser)
}

pub fn open_save(saved: Str?, browser: Str = "tab") -> BrowserTab {
  visit_with_save(open_blank_tab(browser: browser), saved)
}

// Few frames keep the tests quick. The game still plays every tick.
fn visit_with_save(tab: BrowserTab, saved: Str?) -> BrowserTab {
  tab.store(:local, "journey", saved)
  tab.visit("/")
  tab.set_frame_rate(5)
  tab
}

pub fn open_on_phone(from: Setup) -> BrowserTab {
  tab = open_blank_tab()
  tab.add_touch_screen()
  tab.resize(390, 664)
  visit_with_save(tab, json.encode(from))
}

pub fn play_for(tab: BrowserTab, time: Duration) {
  tab.press("p")
  wait(time)
  tab.press("p")
}

pub fn text_of(tab: BrowserTab, selector: Str) -> Text { tab.texts(css(selector)).join(" | ") }

// The engines, homes, workshops and beacons, as the shipyard counts them.
pub fn deck_of(tab: BrowserTab) -> Text { tab.texts(css(".listing b small")).join(" ") }

pub fn ore_of(tab: BrowserTab) -> Text { text_of(tab, "#ore .amount") }

pub fn deck_and_ore(tab: BrowserTab) -> Text { "{deck_of(tab)}, {ore_of(tab)}" }

pub fn planting_switch() -> Text { role(:switch, "Plant on every spring, and lodes that pay") }

pub fn trail_switch() -> Text { role(:switch, "Follow the trail") }

// The "Stop here" of a row in the circuit ahead, counting from 1.
pub fn stop_here(row: Int) -> Text { css(".ahead li:nth-child({row}) input") }

pub fn with_each_number_as(saved: Str, number: Int) -> List<Text> {
  var versions = List<Text>()
  for start in 1..saved.size {
    end = saved.bytes.skip(start, number_bytes)
    if saved[start - 1] == ':' and end > start {
      versions.push("{saved[..start]}{number}{saved[end..]}")
    }
  }

  versions
}

const number_bytes = ascii_set("-0123456789")
