test "a spring triples a seed bed, and does nothing for a mine" {
  spring = Deposit { favors: :seed_bed, place: Place { longitude: 0, latitude: 580 } }
  var game = Game { ..bare(), deposits: [spring] }
  expect game.crop_here(:seed_bed) == 24 and game.crop_here(:mine) == 12
  game.plant(:seed_bed)
  _ = run(edit game, 1800)
  expect game.town.food == 90 - 40 + 24
}

test "a city that's turning plants where it is, and not where it's going" {
  var game = bare()
  game.steer(-300)
  game.plant(:seed_bed)
  expect game.trail.standing
    == [Outpost { kind: :seed_bed, latitude: 600, due: 360_000, planted_at: 0, crop: 8 }]
}

test "outposts need room and ore" {
  var game = bare()
  game.plant(:mine)
  expect game.plant(:seed_bed) fails PlantingRefusal.crowded
  _ = run(edit game, 150)
  expect game.planting_refusal(:seed_bed) is none and game.outpost_price() == 8
  game.town.ore = 7
  expect game.plant(:seed_bed) fails PlantingRefusal.too_poor
}
