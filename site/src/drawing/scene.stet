// All that the pictures need to know about one moment.
import ../rules/game { Game }
import ../rules/helm { Helm }
import ../rules/outposts { Outpost }
import ../rules/planet
import ./color { blend }

pub data Harvest { outpost: Outpost, tick: Int }

// The city's position is in degrees, and lies between two ticks so that it moves smoothly.
pub data Scene {
  game: Game,
  harvests: List<Harvest>,
  longitude: F64,
  latitude: F64,
  lead: F64,
  seconds: F64,
}

// `share` is how far the city has come from `earlier`, which is the helm of the tick before.
pub fn Scene.new(game: Game, harvests: [Harvest], earlier: Helm, share: F64) -> Scene {
  now = game.helm
  Scene {
    game,
    harvests,
    longitude: blend(degrees_west(earlier.distance), degrees_west(now.distance), share),
    latitude: blend(degrees_north(earlier.latitude), degrees_north(now.latitude), share),
    lead: blend(degrees_west(earlier.lead()), degrees_west(now.lead()), share),
    seconds: blend(seconds_at(earlier.tick), seconds_at(now.tick), share),
  }
}

// The longitude of the line of dusk.
pub fn Scene.dusk(self) -> F64 { @longitude - @lead }

pub fn degrees_west(longitude: Int) -> F64 { F64(longitude) / F64(planet.degree) }

pub fn degrees_north(latitude: Int) -> F64 { F64(latitude) / 10.0 }

pub fn seconds_at(tick: Int) -> F64 { F64(tick) / F64(planet.ticks_per_second) }
