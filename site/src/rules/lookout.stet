// What the city will run into if its orders aren't changed.
import ./game { Game }
import ./helm { Helm }
import ./outposts { Outpost }
import ./planet { Zone, ticks_per_second }

const ticks_foreseen = 15 * ticks_per_second

pub data Sighting { outpost: Outpost, degrees_ahead: Int, is_on_course: Bool }
pub data Peril { zone: Zone, seconds: Int }

pub fn path_ahead(game: Game) -> List<Helm> {
  game.helm.forecast(game.deck.top_speed(), ticks_foreseen)
}

// When the city will next be outside twilight, if that's soon.
pub fn peril(game: Game) -> Peril? {
  exposed = try path_ahead(game).first_where(it => it.zone() != :twilight)
  Peril {
    zone: exposed.zone(),
    seconds: (exposed.tick - game.helm.tick).ceil_div(ticks_per_second),
  }
}

// Whether the city will soon be in twilight, with anyone left alive.
pub fn will_reach_twilight(game: Game) -> Bool {
  var future = copy game
  for _ in 0..ticks_foreseen {
    _ = future.advance()
    if future.town.people == 0 { return false }
    if future.helm.zone() == :twilight { return true }
  }

  false
}

// Every outpost and wreck, nearest first.
pub fn sightings(game: Game) -> List<Sighting> {
  // The city turns by a tenth of a degree in each tick, but only once it's rolling.
  var rolling = game.helm
  if rolling.throttle == :halt { rolling.throttle = :keep_pace }
  turn = rolling.forecast(game.deck.top_speed(), (game.helm.course - game.helm.latitude).abs())
  game.trail.standing.sorted_by(it => it.due).map(outpost => {
    latitude = turn.first_where(it => it.distance >= outpost.due)?.latitude else game.helm.course
    Sighting {
      outpost,
      degrees_ahead: (outpost.due - game.helm.distance).ceil_div(planet.degree),
      is_on_course: outpost.is_reached(outpost.due, latitude),
    }
  })
}
