// What the city will run into if its orders aren't changed. The countdowns use `play_until`, which
// stops when the game does. The tracks use `travel_until`, which goes on regardless.
import ./game { Game }
import ./helm { Helm }
import ./outposts { Outpost }
import ./pilot
import ./planet { Zone, ticks_per_second }

const ticks_foreseen = 15 * ticks_per_second

const ticks_of_food_foreseen = 60 * ticks_per_second
const ticks_between_marks = 8

// What will become of an outpost when the city next passes it.
pub type Prospect = on_course | off_course | too_slow | too_sharp

pub data Sighting { outpost: Outpost, stored: Int, degrees_ahead: Int, prospect: Prospect }

// There's a sighting for every outpost and wreck, nearest first.
pub data Forecast { sightings: List<Sighting>, track: List<Helm> }

pub data Peril { zone: Zone, seconds: Int }

// When the city will next be outside twilight, if that's soon.
pub fn peril(game: Game) -> Peril? {
  found = try play_until(game, ticks_foreseen, it => it.helm.zone() != :twilight)
  Peril { zone: found.helm.zone(), seconds: found.seconds }
}

// Whether the city will soon be in twilight, with anyone left alive.
pub fn will_reach_twilight(game: Game) -> Bool {
  found = play_until(game, ticks_foreseen, it => it.helm.zone() == :twilight and it.town.people > 0)
  found is not none
}

// When the food will run out, if that's within a minute.
pub fn seconds_of_food(game: Game) -> Int? {
  play_until(rolling(game), ticks_of_food_foreseen, it => it.town.food == 0)?.seconds
}

data Arrival { seconds: Int, helm: Helm }

// Finds the first of the next ticks after which `has_come` is true. The tick that ends the game
// counts, and nothing comes after it.
fn play_until(take future: Game, most_ticks: Int, has_come: fn(Game) -> Bool) -> Arrival? {
  for ticks in 1..=most_ticks {
    if future.is_over() { return none }
    _ = future.advance()
    if has_come(future) {
      return Arrival { seconds: ticks.ceil_div(ticks_per_second), helm: future.helm }
    }
  }

  none
}

// Where the city will be after each of the next ticks.
pub fn path_ahead(game: Game) -> List<Helm> {
  end = game.helm.tick + ticks_foreseen
  travel_until(game, 1, helm => helm.tick >= end).track
}

// The whole of the next circuit.
pub fn forecast(game: Game) -> Forecast {
  city = rolling(game)
  end = city.helm.distance + planet.circuit
  journey = travel_until(city, ticks_between_marks, helm => helm.distance >= end)
  sightings = city.trail.standing.sorted_by(it => it.due).map(outpost => Sighting {
    outpost,
    stored: outpost.stored(city.helm.tick),
    degrees_ahead: (outpost.due - city.helm.distance).ceil_div(planet.degree),
    prospect: if journey.collected.has(outpost) { :on_course } else { why_missed(city, outpost) },
  })

  Forecast { sightings, track: journey.track }
}

data Journey { track: List<Helm>, collected: List<Outpost> }

// Plays only the city's travel, so it arrives even if it wouldn't live to. The track has a mark in
// every `ticks_apart`, and one at its end.
fn travel_until(game: Game, ticks_apart: Int, has_arrived: fn(Helm) -> Bool) -> Journey {
  speed = game.deck.top_speed()
  var helm = game.helm, trail = copy game.trail
  var track = List<Helm>(), collected = List<Outpost>()
  while not has_arrived(helm) {
    collected.append(pilot.roll(edit helm, edit trail, speed, game.is_following))
    if helm.tick % ticks_apart == 0 or has_arrived(helm) { track.push(helm) }
  }

  Journey { track, collected }
}

// The city at the throttle that it's judged by. Setting that has the pilot choose again, so it's
// set only if it differs.
fn rolling(game: Game) -> Game {
  var city = copy game
  throttle = city.helm.rolling_throttle()
  if throttle != city.helm.throttle { city.set_throttle(throttle) }
  city
}

fn why_missed(city: Game, outpost: Outpost) -> Prospect {
  if not city.is_following or not outpost.is_stop() { return :off_course }
  if pilot.is_too_slow_for(outpost, city.helm, city.deck.top_speed()) {
    :too_slow
  } else {
    :too_sharp
  }
}
