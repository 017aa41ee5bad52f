import ../warning { Shortfall }

test "the second home would be too heavy, and is built only despite a warning" {
  var game = bare()
  game.build(:home)
  expect game.build(:home) fails Warning {
    shortfall: some(Shortfall { speed: 194, latitude: 600 }),
    stops_lost: 0,
  }

  expect game.deck.homes == 3 and game.town.ore == 90
  game.build_despite_warning(:home)
  expect game.deck.homes == 4 and game.town.ore == 55
}

test "an engine is sold without a warning to a city that will still be too slow" {
  var game = Game { ..bare(), helm: Helm { latitude: 0, course: 0 } }
  game.build(:engine)
  expect game.deck.top_speed() == 291
}

test "ignoring the pilot doesn't get round the price, the plots or the beacon's crew" {
  var game = bare()
  game.town.ore = 39
  expect game.build_despite_warning(:engine) fails DeckRefusal.too_poor
  game.town.ore = 9000
  expect game.build_despite_warning(:beacon) fails DeckRefusal.too_few_people
  for _ in 0..19 { game.build(:engine) }
  expect game.build_despite_warning(:home) fails DeckRefusal.deck_full
}

test "a beacon that's built despite the pilot costs its whole price, and there's only one" {
  var game = Game {
    ..bare(),
    deck: Deck { engines: 5, homes: 8, workshops: 0 },
    town: Town { people: 80, ore: 1250, food: 50 },
  }

  expect game.build(:beacon) fails Warning {
    shortfall: some(Shortfall { speed: 176, latitude: 600 }),
    stops_lost: 0,
  }

  game.build_despite_warning(:beacon)
  expect game.town.ore == 650 and game.deck.weight() == 1020
  expect game.build_despite_warning(:beacon) fails DeckRefusal.already_built
}
