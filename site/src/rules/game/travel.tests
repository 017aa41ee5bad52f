test "full ahead gives a fast city its own top speed, whatever it has in store" {
  // These make 45 and 48 km/h. Dusk makes 40 at the equator, and covers 20 degrees meanwhile.
  (engines, homes, workshops, distance) = each((7, 2, 0, 22_500), (14, 1, 2, 24_000))
  var game = Game {
    ..bare(),
    helm: Helm { latitude: 0, course: 0, throttle: :full_ahead },
    deck: Deck { engines, homes, workshops },
    town: Town { people: 10, ore: each(0, 90_000), food: 90 },
  }

  _ = run(edit game, 100)
  expect game.helm.distance == distance
}

test "a mine pays after exactly one circuit, and only once" {
  var game = bare()
  game.plant(:mine)
  expect game.town.ore == 114
  expect run(edit game, 1799) == []
  expect run(edit game, 1).size == 1

  // The people dug 30, and the mine held a quarter of the equator's 48.
  expect game.town.ore == 114 + 30 + 12
  expect run(edit game, 1800) == [] and game.town.ore == 156 + 30
}

test "a mine, a half ripe seed bed and a wreck that are met together each pay what they hold" {
  latitude = each(-600, 600)
  var game = Game {
    ..bare(),
    helm: Helm { tick: 1799, distance: 359_800, latitude, course: latitude },
  }

  mine = Outpost { kind: :mine, latitude, due: 360_000, planted_at: 0, crop: 36 }
  game.trail.add(mine)
  game.trail.add(Outpost { ..mine, kind: :seed_bed, latitude: latitude + 50, planted_at: 1050 })
  game.trail.add(Outpost { ..mine, kind: :wreck, latitude: latitude - 50, crop: 100 })
  expect run(edit game, 2).size == 3 and game.trail.standing == []
  expect game.town.ore == 120 + 36 + 100 and game.town.food == 90 + 18
}

test "a city that halts digs three times as much, and then freezes" {
  var game = bare()
  game.set_throttle(:halt)
  expect game.digging() == 90
  _ = run(edit game, 100)
  expect game.town.people == 20
  _ = run(edit game, 500)
  expect game.is_over() and game.plant(:mine) fails PlantingRefusal.game_over
}

test "a city that stays at full ahead outruns dusk, and burns" {
  var game = bare()
  game.set_throttle(:full_ahead)

  // It gains 32 thousandths of a degree in each tick, and twilight is 20 degrees deep.
  _ = run(edit game, 625)
  expect game.helm.zone() == :twilight and game.town.people == 20
  _ = run(edit game, 25)
  expect game.helm.zone() == :day and game.town.people == 19
}

test "the beacon charges only in the tropics, and only in twilight" {
  var outside = with_beacon(201), benighted = with_beacon(200)
  benighted.helm.tick = 101
  _ = run(edit outside, 20)
  _ = run(edit benighted, 20)
  expect outside.charge == 1790 and benighted.charge == 1790
}

test "a full charge wins, and stops the clock" {
  var game = with_beacon(-200)
  _ = run(edit game, 20)
  expect game.is_won() and game.helm.tick == 10
}
