// What the city will run into if its orders aren't changed.
import ./game { Game }
import ./helm { Helm }
import ./outposts { Outpost }
import ./pilot
import ./planet { Zone, ticks_per_second }

const ticks_foreseen = 15 * ticks_per_second

const ticks_of_food_foreseen = 60 * ticks_per_second
const ticks_between_marks = 8

// What will become of an outpost when the city next passes it.
pub type Prospect = on_course | off_course | too_slow | too_sharp

pub data Sighting { outpost: Outpost, stored: Int, degrees_ahead: Int, prospect: Prospect }

// There's a sighting for every outpost and wreck, nearest first.
pub data Forecast { sightings: List<Sighting>, track: List<Helm> }

pub data Peril { zone: Zone, seconds: Int }

// Where the city will be after each of the next ticks.
pub fn path_ahead(game: Game) -> List<Helm> {
  speed = game.deck.top_speed()
  var helm = game.helm, trail = copy game.trail, path = List<Helm>()
  for _ in 0..ticks_foreseen {
    _ = pilot.roll(edit helm, edit trail, speed, game.is_following)
    path.push(helm)
  }

  path
}

// When the city will next be outside twilight, if that's soon and the game lasts so long.
pub fn peril(game: Game) -> Peril? {
  var future = copy game
  for ticks in 1..=ticks_foreseen {
    if future.is_over() { return none }
    _ = future.advance()
    zone = future.helm.zone()
    if zone != :twilight {
      return Peril { zone, seconds: ticks.ceil_div(ticks_per_second) }
    }
  }

  none
}

// Whether the city will soon be in twilight, with anyone left alive.
pub fn will_reach_twilight(game: Game) -> Bool {
  var future = copy game
  for _ in 0..ticks_foreseen {
    _ = future.advance()
    if future.town.people == 0 { return false }
    if future.helm.zone() == :twilight { return true }
  }

  false
}

// When the food will run out, if that's within a minute and the game lasts so long.
pub fn seconds_of_food(game: Game) -> Int? {
  var future = rolling(game)
  for ticks in 1..=ticks_of_food_foreseen {
    _ = future.advance()
    if future.town.food == 0 { return ticks.ceil_div(ticks_per_second) }
  }

  none
}

// The whole of the next circuit. It's played out even if the city wouldn't live to finish it.
pub fn forecast(game: Game) -> Forecast {
  city = rolling(game)
  (speed, end) = (city.deck.top_speed(), city.helm.distance + planet.circuit)
  var helm = city.helm, trail = copy city.trail
  var track = List<Helm>(), collected = List<Outpost>()
  while helm.distance < end {
    collected.append(pilot.roll(edit helm, edit trail, speed, city.is_following))
    if helm.tick % ticks_between_marks == 0 or helm.distance >= end { track.push(helm) }
  }

  sightings = city.trail.standing.sorted_by(it => it.due).map(outpost => Sighting {
    outpost,
    stored: outpost.stored(city.helm.tick),
    degrees_ahead: (outpost.due - city.helm.distance).ceil_div(planet.degree),
    prospect: if collected.has(outpost) { :on_course } else { why_missed(city, outpost) },
  })

  Forecast { sightings, track }
}

// A halted city is judged as if it had just been told to keep pace.
fn rolling(game: Game) -> Game {
  var city = copy game
  if city.helm.throttle == :halt { city.set_throttle(:keep_pace) }
  city
}

fn why_missed(city: Game, outpost: Outpost) -> Prospect {
  if not city.is_following or not outpost.is_stop() { return :off_course }
  if pilot.is_too_slow_for(outpost, city.helm, city.deck.top_speed()) {
    :too_slow
  } else {
    :too_sharp
  }
}
