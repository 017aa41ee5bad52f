// The planet's measures, and what follows from latitude. The rules use whole numbers throughout, so
// that they can be proved, and so that a game plays out the same way on every machine.

pub const ticks_per_second = 25

// Longitude is counted westward, which is the way that dusk moves, in thousandths of a degree.
pub const degree = 1000
pub const circuit = 360 * degree

// Dusk covers this much longitude in each tick, at every latitude.
pub const dusk_step = 200
pub const ticks_per_circuit = circuit / dusk_step

// Twilight stretches this far to either side of the line of dusk.
pub const twilight_reach = 20 * degree

// Latitude is in tenths of a degree, and north is positive. Beyond these limits there's only ice.
pub const max_latitude = 800
pub type Latitude = Int where -max_latitude <= it <= max_latitude

// Speeds are in tenths of a kilometer an hour.
pub const equator_speed = 400

const half_turn_squared = 1800 * 1800

pub type Zone = day | twilight | night

// `lead` is how far west of the line of dusk a place is.
pub fn zone_at(lead: Int) -> Zone {
  claim (result == :day) == (lead > 20_000) and (result == :night) == (lead < -20_000)

  if lead > twilight_reach { :day } else if lead < -twilight_reach { :night } else { :twilight }
}

// How fast dusk crosses the ground, which is the equator's speed times the cosine of the latitude.
// The cosine is Bhaskara's fraction, which needs no floats and is never off by more than 0.002.
pub fn dusk_speed(latitude: Latitude) -> Int {
  claim 70 <= result <= equator_speed

  squared = latitude * latitude
  equator_speed * (half_turn_squared - 4 * squared) / (half_turn_squared + squared)
}

// How much the ground gives, as a percentage of what it gives at the equator.
pub fn richness(latitude: Latitude) -> Int {
  claim 3 <= result <= 100

  speed = dusk_speed(latitude)
  100 * speed * speed / (equator_speed * equator_speed)
}

pub proof fn the_equator_is_fast_and_rich(nearer: Latitude, further: Latitude) {
  require nearer.abs() <= further.abs()
  claim dusk_speed(nearer) >= dusk_speed(further)
  claim richness(nearer) >= richness(further)

  prove nearer * nearer <= further * further
  prove dusk_speed(further) * (half_turn_squared + nearer * nearer)
    <= equator_speed * (half_turn_squared - 4 * nearer * nearer)
}

// The whole degree nearest the equator at which this speed keeps up with dusk, if there is one.
pub fn lowest_safe_latitude(speed: Int) -> Latitude? {
  for latitude in 0..=max_latitude by 10 {
    if dusk_speed(latitude) <= speed { return latitude }
  }

  none
}

// How far the dashed red lines are from the equator. It's 0 for a city that needs none, and the
// edge of the ice for one that's too slow everywhere.
pub fn red_line(speed: Int) -> Latitude {
  claim result >= 0 and result % 10 == 0 and (result == 800 or dusk_speed(result) <= speed)
  claim every nearer in 0..result { nearer % 10 != 0 or dusk_speed(nearer) > speed }

  lowest_safe_latitude(speed) else max_latitude
}
