import ./helpers { Setup, far_mines, following, game_of, second_lap, standing }
import ./rules/deck { Building, Deck }
import ./rules/ground { Deposit, Place }
import ./rules/helm { Helm }
import ./rules/outposts { Kind }
import ./rules/town { Town }

test "a freezing city is told to hold on just when that brings it out alive within 15 seconds" {
  (engines, people, degrees_behind) = (each(2, 3, 6), each(2, 20), each(21, 23, 30))
  for latitude in -800..=800 by 10 {
    var city = game_of(Setup {
      helm: Helm { tick: 5 * degrees_behind, latitude, course: latitude },
      deck: Deck { engines, homes: 2, workshops: 1 },
      town: Town { people, ore: 0, food: 90 },
    })

    is_reassured = for_game(city).detail.starts_with("Hold on")
    for _ in 0..375 {
      if city.helm.zone() == :night { _ = city.advance() }
    }

    expect is_reassured == (city.helm.zone() == :twilight and city.town.people > 0)
  }
}

test "a city that's told to hold on, and holds its course, gets out alive whatever it has queued" {
  (building, engines, degrees_behind) = (each(Building.all), each(6, 12), each(21, 23, 30))
  deck = Deck { engines, homes: 8, workshops: 1 }
  for latitude in 0..=800 by 10 {
    var city = game_of(Setup {
      helm: Helm { tick: 5 * degrees_behind, latitude, course: latitude },
      deck,
      town: Town { people: 80, ore: deck.price(building) - 1, food: 90 },
    })

    expect city.queue_or_cancel(building)
    if not for_game(city).detail.starts_with("Hold on") { continue }
    for _ in 0..375 {
      _ = city.advance()
      if city.helm.zone() != :night { break }
      _ = city.build_queued()
    }

    expect city.helm.zone() == :twilight and city.town.people > 0
  }
}

test "a lode is pointed out just when its mine gives back more than it took, and a spring always" {
  (kind, headline) =
    each((Kind.mine, "A lode, right under us"), (Kind.seed_bed, "A spring, right under us"))
  planted = each(0, 1, 6, 15, 16, 40, 69)
  for latitude in 0..=800 by 5 {
    bare = Setup {
      helm: Helm { latitude, course: latitude },
      deck: Deck { engines: 7, homes: 2, workshops: 0 },
      town: Town { people: 20, ore: 500, food: 90 },
      trail: far_mines(planted),
    }

    deposit = Deposit { favors: kind, place: Place { longitude: 0, latitude } }
    var city = game_of(Setup { ..bare, deposits: [deposit] })
    said = for_game(city)
    city.plant(kind)
    if kind == :seed_bed or city.town.ore + city.trail.standing[planted].crop > 500 {
      expect said.headline == headline
    } else {
      expect said == for_game(game_of(bare))
    }
  }
}

// There's a seed bed ahead, which the city misses unless it turns.
fn with_food(food: Int) -> Setup {
  Setup { ..second_lap([standing(:seed_bed, 70, 40)]), town: Town { people: 20, ore: 120, food } }
}

fn words_for(city: Game) -> Text {
  said = for_game(city)
  said.headline + said.countdown
}

test "the pilot counts down the last minute of food, rounding up" {
  (food, said) = each(
    (1, "Food runs out in 2 seconds"),
    (10, "Food runs out in 18 seconds"),
    (33, "Food runs out in 60 seconds"),
    (34, "Food will run short"),
  )
  expect words_for(game_of(with_food(food))) == said
}

test "food that runs out in the minute's last tick is counted down, and not a tick later" {
  (hunger, said) = each((1200, "Food runs out in 60 seconds"), (1199, "Food will run short"))
  town = Town { people: 20, ore: 0, food: 34, hunger }
  expect words_for(game_of(Setup { town })) == said
}

test "the countdown allows for a harvest, but only one that comes in time" {
  expect words_for(following(with_food(10))) == "Food will run short"
  expect words_for(following(with_food(4))) == "Food runs out in 8 seconds"

  // The 30 that's collected after 8 seconds lasts for 54 more.
  var city = following(with_food(5))
  for _ in 0..100 { _ = city.advance() }
  expect words_for(city) == "Food runs out in 59 seconds"
}

test "the countdown allows for births" {
  // Two are born, and the food is gone in tick 1,033. It would last 20 people 45 seconds.
  roomy = Setup { ..with_food(25), deck: Deck { engines: 3, homes: 3, workshops: 1 } }
  expect words_for(game_of(roomy)) == "Food runs out in 42 seconds"
}

test "a city with the beacon is counted down too, unless it will have won by then" {
  deck = Deck { engines: 15, homes: 2, workshops: 1, beacons: 1 }
  (charge, said) = each((0, "Food runs out in 18 seconds"), (1700, "The beacon is charging"))
  helm = Helm { latitude: 200, course: 200 }
  expect words_for(game_of(Setup { ..with_food(10), helm, trail: far_mines(0), deck, charge }))
    == said
}

test "danger and a deposit underfoot come before the countdown, and other advice after it" {
  hungry = with_food(10)
  spring = Deposit { favors: :seed_bed, place: Place { longitude: 0, latitude: 600 } }
  (setup, said) = each(
    (Setup { ..hungry, helm: Helm { ..hungry.helm, throttle: :halt } }, "Night is coming!"),
    (Setup { ..hungry, deposits: [spring] }, "A spring, right under us"),
    (
      Setup { ..hungry, helm: Helm { ..hungry.helm, latitude: 530, course: 530 } },
      "Food runs out in 18 seconds",
    ),
  )
  expect words_for(game_of(setup)) == said
}
