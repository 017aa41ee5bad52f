// What the tests in game/ share.

// A new game on a planet with no deposits or wrecks.
fn bare() -> Game { Game { ..Game(1), trail: Trail(), deposits: [] } }

fn run(edit game: Game, ticks: Int) -> List<Outpost> {
  var collected = List<Outpost>()
  for _ in 0..ticks { collected.append(game.advance()) }
  collected
}

fn with_beacon(latitude: Latitude) -> Game {
  Game {
    ..bare(),
    helm: Helm { latitude, course: latitude },
    deck: Deck { engines: 15, homes: 8, workshops: 0, beacons: 1 },
    town: Town { people: 80, ore: 0, food: 50 },
    charge: 1790,
  }
}

fn load(saved: Str) -> Game? { resumable(json.try_decode<Game>(saved)) }
