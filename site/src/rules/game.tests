import ../helpers { with_each_number_as }
import ./warning { Shortfall }

// A new game on a planet with no deposits or wrecks.
fn bare() -> Game { Game { ..Game(1), trail: Trail(), deposits: [] } }

fn run(edit game: Game, ticks: Int) -> List<Outpost> {
  var collected = List<Outpost>()
  for _ in 0..ticks { collected.append(game.advance()) }
  collected
}

test "full ahead gives a fast city its own top speed, whatever it has in store" {
  // These make 45 and 48 km/h. Dusk makes 40 at the equator, and covers 20 degrees meanwhile.
  (engines, homes, workshops, distance) = each((7, 2, 0, 22_500), (14, 1, 2, 24_000))
  var game = Game {
    ..bare(),
    helm: Helm { latitude: 0, course: 0, throttle: :full_ahead },
    deck: Deck { engines, homes, workshops },
    town: Town { people: 10, ore: each(0, 90_000), food: 90 },
  }

  _ = run(edit game, 100)
  expect game.helm.distance == distance
}

test "a mine pays after exactly one circuit, and only once" {
  var game = bare()
  game.plant(:mine)
  expect game.town.ore == 114
  expect run(edit game, 1799) == []
  expect run(edit game, 1).size == 1

  // The people dug 30, and the mine held a quarter of the equator's 48.
  expect game.town.ore == 114 + 30 + 12
  expect run(edit game, 1800) == [] and game.town.ore == 156 + 30
}

test "a mine, a half ripe seed bed and a wreck that are met together each pay what they hold" {
  latitude = each(-600, 600)
  var game = Game {
    ..bare(),
    helm: Helm { tick: 1799, distance: 359_800, latitude, course: latitude },
  }

  mine = Outpost { kind: :mine, latitude, due: 360_000, planted_at: 0, crop: 36 }
  game.trail.add(mine)
  game.trail.add(Outpost { ..mine, kind: :seed_bed, latitude: latitude + 50, planted_at: 1050 })
  game.trail.add(Outpost { ..mine, kind: :wreck, latitude: latitude - 50, crop: 100 })
  expect run(edit game, 2).size == 3 and game.trail.standing == []
  expect game.town.ore == 120 + 36 + 100 and game.town.food == 90 + 18
}

test "a spring triples a seed bed, and does nothing for a mine" {
  spring = Deposit { favors: :seed_bed, place: Place { longitude: 0, latitude: 580 } }
  var game = Game { ..bare(), deposits: [spring] }
  expect game.crop_here(:seed_bed) == 24 and game.crop_here(:mine) == 12
  game.plant(:seed_bed)
  _ = run(edit game, 1800)
  expect game.town.food == 90 - 40 + 24
}

test "a city that's turning plants where it is, and not where it's going" {
  var game = bare()
  game.steer(-300)
  game.plant(:seed_bed)
  expect game.trail.standing
    == [Outpost { kind: :seed_bed, latitude: 600, due: 360_000, planted_at: 0, crop: 8 }]
}

test "outposts need room and ore" {
  var game = bare()
  game.plant(:mine)
  expect game.plant(:seed_bed) fails PlantingRefusal.crowded
  _ = run(edit game, 150)
  expect game.planting_refusal(:seed_bed) is none and game.outpost_price() == 8
  game.town.ore = 7
  expect game.plant(:seed_bed) fails PlantingRefusal.too_poor
}

test "a city that halts digs three times as much, and then freezes" {
  var game = bare()
  game.set_throttle(:halt)
  expect game.digging() == 90
  _ = run(edit game, 100)
  expect game.town.people == 20
  _ = run(edit game, 500)
  expect game.is_over() and game.plant(:mine) fails PlantingRefusal.game_over
}

test "a city that stays at full ahead outruns dusk, and burns" {
  var game = bare()
  game.set_throttle(:full_ahead)

  // It gains 32 thousandths of a degree in each tick, and twilight is 20 degrees deep.
  _ = run(edit game, 625)
  expect game.helm.zone() == :twilight and game.town.people == 20
  _ = run(edit game, 25)
  expect game.helm.zone() == :day and game.town.people == 19
}

test "the second home would be too heavy, and is built only despite a warning" {
  var game = bare()
  game.build(:home)
  expect game.build(:home) fails Warning {
    shortfall: some(Shortfall { speed: 194, latitude: 600 }),
    stops_lost: 0,
  }

  expect game.deck.homes == 3 and game.town.ore == 90
  game.build_despite_warning(:home)
  expect game.deck.homes == 4 and game.town.ore == 55
}

test "an engine is sold without a warning to a city that will still be too slow" {
  var game = Game { ..bare(), helm: Helm { latitude: 0, course: 0 } }
  game.build(:engine)
  expect game.deck.top_speed() == 291
}

test "ignoring the pilot doesn't get round the price, the plots or the beacon's crew" {
  var game = bare()
  game.town.ore = 39
  expect game.build_despite_warning(:engine) fails DeckRefusal.too_poor
  game.town.ore = 9000
  expect game.build_despite_warning(:beacon) fails DeckRefusal.too_few_people
  for _ in 0..19 { game.build(:engine) }
  expect game.build_despite_warning(:home) fails DeckRefusal.deck_full
}

test "a beacon that's built despite the pilot costs its whole price, and there's only one" {
  var game = Game {
    ..bare(),
    deck: Deck { engines: 5, homes: 8, workshops: 0 },
    town: Town { people: 80, ore: 1250, food: 50 },
  }

  expect game.build(:beacon) fails Warning {
    shortfall: some(Shortfall { speed: 176, latitude: 600 }),
    stops_lost: 0,
  }

  game.build_despite_warning(:beacon)
  expect game.town.ore == 650 and game.deck.weight() == 1020
  expect game.build_despite_warning(:beacon) fails DeckRefusal.already_built
}

test "scrap gives ore back, but the last engine and a full home have to stay" {
  var game = bare()
  expect game.scrapping_warning(:engine)
    == Warning { shortfall: Shortfall { speed: 144, latitude: 600 } }
  game.scrap(:engine)
  game.scrap(:workshop)
  expect game.town.ore == 120 + 15 + 15
  expect game.scrap(:engine) fails DeckRefusal.last_engine
  expect game.scrap(:home) fails DeckRefusal.lived_in
  expect game.scrap(:workshop) fails DeckRefusal.none_built
}

fn with_beacon(latitude: Latitude) -> Game {
  Game {
    ..bare(),
    helm: Helm { latitude, course: latitude },
    deck: Deck { engines: 15, homes: 8, workshops: 0, beacons: 1 },
    town: Town { people: 80, ore: 0, food: 50 },
    charge: 1790,
  }
}

test "the beacon charges only in the tropics, and only in twilight" {
  var outside = with_beacon(201), benighted = with_beacon(200)
  benighted.helm.tick = 101
  _ = run(edit outside, 20)
  _ = run(edit benighted, 20)
  expect outside.charge == 1790 and benighted.charge == 1790
}

test "a full charge wins, and stops the clock" {
  var game = with_beacon(-200)
  _ = run(edit game, 20)
  expect game.is_won() and game.helm.tick == 10
}

test "scrapping the beacon loses its charge" {
  var game = with_beacon(0)
  game.scrap(:beacon)
  expect game.charge == 0
}

test "whichever number in a save is made huge, a game that loads can be played" {
  var city = Game(1)
  city.plant(:mine)
  _ = run(edit city, 299)
  saved = json.encode(city)
  expect load(saved) == city

  huge = each(Int.max_value(), Int.min_value(), Int.max_value() / 200, 1_000_000_000_000_000)
  for damaged in with_each_number_as(saved, huge) {
    var loaded = load(damaged) else continue
    loaded.plant(:seed_bed) catch _ {}
    expect run(edit loaded, 2).size <= 1
  }
}

fn load(saved: Str) -> Game? { resumable(json.try_decode<Game>(saved)) }

// It's 1 ore short of the building, which is queued.
fn saving_for(building: Building, city: Game) -> Game {
  var game = Game { ..city, town: Town { ..city.town, ore: city.deck.price(building) - 1 } }
  expect game.queue_or_cancel(building) and game.queued == building
  game
}

test "a queued building is bought once, as soon as there's ore for it" {
  var game = saving_for(:engine, bare())
  expect not game.build_queued()
  game.town.ore = 40
  expect game.build_queued() and game.town.ore == 0 and game.queued is none
  game.town.ore = 9000
  expect not game.build_queued() and game.deck.engines == 3
}

test "a building isn't queued if it lacks nothing, or lacks more than ore" {
  var game = bare()
  expect not game.queue_or_cancel(each(Building.engine, Building.beacon)) and game == bare()
}

test "a queued building waits for as long as the pilot would warn of it" {
  var game = saving_for(:home, bare())
  game.town.ore = 30
  game.steer(560)
  expect not game.build_queued() and game.queued == :home and game.town.ore == 30
  game.steer(600)
  expect game.build_queued() and game.deck.homes == 3
}

test "a home that waits out the night is bought in the first tick of twilight, and day is no bar" {
  var game = saving_for(:home, Game {
    ..bare(),
    helm: Helm { tick: 1800, distance: 337_000, latitude: 390, course: 390 },
    deck: Deck { engines: 4, homes: 2, workshops: 1 },
  })

  while game.helm.zone() == :night {
    expect not game.build_queued()
    _ = game.advance()
  }

  expect game.helm.tick == 1800 + 8 * 25 and game.town.people == 13 and game.build_queued()
  var burning = saving_for(:home, bare())
  burning.town.ore = 30
  burning.helm.distance = 21_000
  expect burning.build_queued()
}

test "nothing is bought once the game is over, but the queue can be cancelled" {
  var game = with_beacon(0)
  game.deck.engines = 14
  game = saving_for(:engine, game)
  game.town.ore = 9000
  _ = run(edit game, 10)
  expect game.is_won() and not game.build_queued()
  expect game.queue_or_cancel(:engine) and game.queued is none
  expect not game.queue_or_cancel(:engine)
}

test "the queue is saved by name, and a save from before it has none" {
  game = saving_for(:workshop, bare())
  saved = json.encode(game)
  expect load(saved) == game
  expect load(saved.replace(`,"queued":"workshop"`, "")) == Game { ..game, queued: none }
}
