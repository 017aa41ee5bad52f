import ../warning { Shortfall }

test "scrap gives ore back, but the last engine and a full home have to stay" {
  var game = bare()
  expect game.scrapping_warning(:engine)
    == Warning { shortfall: Shortfall { speed: 144, latitude: 600 } }
  game.scrap(:engine)
  game.scrap(:workshop)
  expect game.town.ore == 120 + 15 + 15
  expect game.scrap(:engine) fails DeckRefusal.last_engine
  expect game.scrap(:home) fails DeckRefusal.lived_in
  expect game.scrap(:workshop) fails DeckRefusal.none_built
}

test "scrapping the beacon loses its charge" {
  var game = with_beacon(0)
  game.scrap(:beacon)
  expect game.charge == 0
}
