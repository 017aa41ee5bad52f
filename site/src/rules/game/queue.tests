// It's 1 ore short of the building, which is queued.
fn saving_for(building: Building, city: Game) -> Game {
  var game = Game { ..city, town: Town { ..city.town, ore: city.deck.price(building) - 1 } }
  expect game.queue_or_cancel(building) and game.queued == building
  game
}

test "a queued building is bought once, as soon as there's ore for it" {
  var game = saving_for(:engine, bare())
  expect not game.build_queued()
  game.town.ore = 40
  expect game.build_queued() and game.town.ore == 0 and game.queued is none
  game.town.ore = 9000
  expect not game.build_queued() and game.deck.engines == 3
}

test "a building isn't queued if it lacks nothing, or lacks more than ore" {
  var game = bare()
  expect not game.queue_or_cancel(each(Building.engine, Building.beacon)) and game == bare()
}

test "a queued building waits for as long as the pilot would warn of it" {
  var game = saving_for(:home, bare())
  game.town.ore = 30
  game.steer(560)
  expect not game.build_queued() and game.queued == :home and game.town.ore == 30
  game.steer(600)
  expect game.build_queued() and game.deck.homes == 3
}

test "a home that waits out the night is bought in the first tick of twilight, and day is no bar" {
  var game = saving_for(:home, Game {
    ..bare(),
    helm: Helm { tick: 1800, distance: 337_000, latitude: 390, course: 390 },
    deck: Deck { engines: 4, homes: 2, workshops: 1 },
  })

  while game.helm.zone() == :night {
    expect not game.build_queued()
    _ = game.advance()
  }

  expect game.helm.tick == 1800 + 8 * 25 and game.town.people == 13 and game.build_queued()
  var burning = saving_for(:home, bare())
  burning.town.ore = 30
  burning.helm.distance = 21_000
  expect burning.build_queued()
}

test "nothing is bought once the game is over, but the queue can be cancelled" {
  var game = with_beacon(0)
  game.deck.engines = 14
  game = saving_for(:engine, game)
  game.town.ore = 9000
  _ = run(edit game, 10)
  expect game.is_won() and not game.build_queued()
  expect game.queue_or_cancel(:engine) and game.queued is none
  expect not game.queue_or_cancel(:engine)
}

test "the queue is saved by name, and a save from before it has none" {
  game = saving_for(:workshop, bare())
  saved = json.encode(game)
  expect load(saved) == game
  expect load(saved.replace(`,"queued":"workshop"`, "")) == Game { ..game, queued: none }
}
