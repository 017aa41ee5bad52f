import ./helpers { Setup, game_of }
import ./rules/deck { Deck }
import ./rules/helm { Helm }
import ./rules/town { Town }

test "a freezing city is told to hold on just when that brings it out alive within 15 seconds" {
  (engines, people, degrees_behind) = (each(2, 3, 6), each(2, 20), each(21, 23, 30))
  for latitude in -800..=800 by 10 {
    var city = game_of(Setup {
      helm: Helm { tick: 5 * degrees_behind, latitude, course: latitude },
      deck: Deck { engines, homes: 2, workshops: 1 },
      town: Town { people, ore: 0, food: 90 },
    })

    is_reassured = for_game(city).detail.starts_with("Hold on")
    for _ in 0..375 {
      if city.helm.zone() == :night { _ = city.advance() }
    }

    expect is_reassured == (city.helm.zone() == :twilight and city.town.people > 0)
  }
}
