// Where the city is, where it's been told to go, and how it moves in one tick.
import json { Json }
import ./planet { Latitude, Zone, dusk_speed, dusk_step }

pub type Throttle = full_ahead | keep_pace | halt

// `distance` is all the longitude that the city has covered, so it goes on growing with each
// circuit. `course` is the latitude that it's steering for.
pub data Helm is Json {
  tick: Int = 0,
  distance: Int = 0,
  latitude: Latitude,
  course: Latitude,
  throttle: Throttle = :keep_pace,
} where tick >= 0 and distance >= 0

// How far the city is ahead of dusk, toward the day. It's negative when the city is behind.
pub fn Helm.lead(self) -> Int { @distance - @tick * dusk_step }

pub fn Helm.zone(self) -> Zone { planet.zone_at(@lead()) }

// Claims use these three in place of those above. Spec functions spell out their own numbers, so
// that one slip can't change both the code and what it's judged by.
pub spec fn lead_of(helm: Helm) -> Int { helm.distance - 200 * helm.tick }

pub spec fn is_in_twilight(helm: Helm) -> Bool { -20_000 <= lead_of(helm) <= 20_000 }

pub spec fn is_in_night(helm: Helm) -> Bool { lead_of(helm) < -20_000 }

// What lies ahead of a halted city is judged as if it kept pace.
pub fn Helm.rolling_throttle(self) -> Throttle {
  if @throttle == :halt { :keep_pace } else { @throttle }
}

// The latitude at which dusk is fastest, between here and the end of the course.
pub fn Helm.fastest_latitude(self) -> Latitude {
  (south, north) = (min(@latitude, @course), max(@latitude, @course))
  if south > 0 { south } else if north < 0 { north } else { 0 }
}

// The longitude that a speed covers in one tick.
pub fn stride(speed: Int, latitude: Latitude) -> Int {
  require 0 <= speed < 600
  claim (result >= dusk_step) == (speed >= dusk_speed(latitude))
  claim 0 <= result < 2 * planet.degree

  dusk_step * speed / dusk_speed(latitude)
}

pub fn Helm.advance(edit self, top_speed: Int) {
  require 0 <= top_speed < 600
  spec is_fast_enough = top_speed >= dusk_speed(old @latitude)
  claim @tick == old @tick + 1

  // The city never turns back, and never outruns its engines.
  claim 0 <= @distance - old @distance <= stride(top_speed, old @latitude)
  claim (@latitude - old @latitude).abs() <= 1
  claim obeys_throttle(old self, self, top_speed) and follows_course(old self, self)
  claim @course == old @course

  // A city that's slower than dusk loses ground. One that's fast enough, and keeps pace, stays
  // safe.
  claim if not is_fast_enough { lead_of(self) < lead_of(old self) }
  claim if is_fast_enough and @throttle == :keep_pace and is_in_twilight(old self) {
    is_in_twilight(self)
  }

  longest = stride(top_speed, @latitude)
  @distance += match @throttle {
    :full_ahead => longest
    :keep_pace => min(longest, @pacing_stride())
    :halt => 0
  }

  @tick += 1
  if @throttle != :halt { @latitude += (@course - @latitude).clamp(-1, 1) }
}

// The longitude that a city covers in a tick at its top speed. Dusk covers 200 at its own.
pub spec fn flat_out(top_speed: Int, latitude: Latitude) -> Int {
  200 * top_speed / dusk_speed(latitude)
}

// Exactly how far each throttle takes the city in a tick.
pub spec fn obeys_throttle(before: Helm, after: Helm, top_speed: Int) -> Bool {
  (lead, most) = (lead_of(before), flat_out(top_speed, before.latitude))
  covered = match before.throttle {
    :full_ahead => most
    :keep_pace if lead < 0 => min(most, 200 - lead)
    :keep_pace if lead <= 20_000 => min(most, 200)
    :keep_pace => min(most, 50)
    :halt => 0
  }

  after.distance == before.distance + covered and after.throttle == before.throttle
}

// Unless it's halted, the city turns a tenth of a degree toward its course in a tick.
pub spec fn follows_course(before: Helm, after: Helm) -> Bool {
  is_turning = before.throttle != :halt and before.course != before.latitude
  turn = if not is_turning { 0 } else if before.course > before.latitude { 1 } else { -1 }
  after.latitude == before.latitude + turn
}

pub spec fn is_unmoved(before: Helm, after: Helm) -> Bool {
  (after.tick, after.distance, after.latitude) == (before.tick, before.distance, before.latitude)
}

// To keep pace, the pilot makes up lost ground, holds on to a lead, and eases off in daylight.
fn Helm.pacing_stride(self) -> Int {
  if @zone() == :day { dusk_step / 4 } else { dusk_step + max(0, -@lead()) }
}
