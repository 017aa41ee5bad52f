// A new game on a planet with no deposits or wrecks.
fn bare() -> Game { Game { ..Game(1), trail: Trail(), deposits: [] } }

fn run(edit game: Game, ticks: Int) -> List<Outpost> {
  var collected = List<Outpost>()
  for _ in 0..ticks { collected.append(game.advance()) }
  collected
}

test "a mine pays after exactly one circuit, and only once" {
  var game = bare()
  game.plant(:mine)
  expect game.town.ore == 114
  expect run(edit game, 1799) == []
  expect run(edit game, 1).size == 1

  // The people dug 30, and the mine held a quarter of the equator's 48.
  expect game.town.ore == 114 + 30 + 12
  expect run(edit game, 1800) == [] and game.town.ore == 156 + 30
}

test "a spring triples a seed bed, and does nothing for a mine" {
  spring = Deposit { favors: :seed_bed, place: Place { longitude: 0, latitude: 580 } }
  var game = Game { ..bare(), deposits: [spring] }
  expect game.crop_here(:seed_bed) == 24 and game.crop_here(:mine) == 12
  game.plant(:seed_bed)
  _ = run(edit game, 1800)
  expect game.town.food == 90 - 40 + 24
}

test "outposts need room and ore" {
  var game = bare()
  game.plant(:mine)
  expect game.plant(:seed_bed) fails PlantingRefusal.crowded
  _ = run(edit game, 150)
  expect game.planting_refusal(:seed_bed) is none and game.outpost_price() == 8
  game.town.ore = 7
  expect game.plant(:seed_bed) fails PlantingRefusal.too_poor
}

test "a city that halts digs three times as much, and then freezes" {
  var game = bare()
  game.set_throttle(:halt)
  expect game.digging() == 90
  _ = run(edit game, 100)
  expect game.town.people == 20
  _ = run(edit game, 500)
  expect game.is_over() and game.plant(:mine) fails PlantingRefusal.game_over
}
