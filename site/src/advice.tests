import ./helpers { Setup, far_mines, game_of }
import ./rules/deck { Deck }
import ./rules/ground { Deposit, Place }
import ./rules/helm { Helm }
import ./rules/outposts { Kind }
import ./rules/town { Town }

test "a freezing city is told to hold on just when that brings it out alive within 15 seconds" {
  (engines, people, degrees_behind) = (each(2, 3, 6), each(2, 20), each(21, 23, 30))
  for latitude in -800..=800 by 10 {
    var city = game_of(Setup {
      helm: Helm { tick: 5 * degrees_behind, latitude, course: latitude },
      deck: Deck { engines, homes: 2, workshops: 1 },
      town: Town { people, ore: 0, food: 90 },
    })

    is_reassured = for_game(city).detail.starts_with("Hold on")
    for _ in 0..375 {
      if city.helm.zone() == :night { _ = city.advance() }
    }

    expect is_reassured == (city.helm.zone() == :twilight and city.town.people > 0)
  }
}

test "a lode is pointed out just when its mine gives back more than it took, and a spring always" {
  (kind, headline) =
    each((Kind.mine, "A lode, right under us"), (Kind.seed_bed, "A spring, right under us"))
  standing = each(0, 1, 6, 15, 16, 40, 69)
  for latitude in 0..=800 by 5 {
    bare = Setup {
      helm: Helm { latitude, course: latitude },
      deck: Deck { engines: 7, homes: 2, workshops: 0 },
      town: Town { people: 20, ore: 500, food: 90 },
      trail: far_mines(standing),
    }

    deposit = Deposit { favors: kind, place: Place { longitude: 0, latitude } }
    var city = game_of(Setup { ..bare, deposits: [deposit] })
    said = for_game(city)
    city.plant(kind)
    if kind == :seed_bed or city.town.ore + city.trail.standing[standing].crop > 500 {
      expect said.headline == headline
    } else {
      expect said == for_game(game_of(bare))
    }
  }
}
