// How the pilot chooses a course while the city follows the trail.
import ./helm { Helm }
import ./outposts { Outpost, Trail }
import ./planet { Latitude, dusk_speed, max_latitude }

// The latitudes that the pilot may steer for, including both ends.
data Allowed { south: Latitude, north: Latitude } where south <= north

fn Allowed.new(city: Latitude, top_speed: Int) -> Allowed {
  claim every latitude: Latitude {
    (result.south <= latitude <= result.north) == is_allowed(latitude, city, top_speed)
  }

  line = planet.red_line(top_speed)
  prove every latitude: Latitude {
    is_allowed(latitude, city, top_speed)
      == (line == 0 or (if city < 0 { latitude <= -line } else { latitude >= line }))
  } by {
    if latitude.abs() >= line {
      planet.the_equator_is_fast_and_rich(line, latitude.abs() / 10 * 10)
    }
  }

  if line == 0 { return Allowed { south: -max_latitude, north: max_latitude } }
  if city < 0 { return Allowed { south: -max_latitude, north: -line } }
  Allowed { south: line, north: max_latitude }
}

fn Allowed.nearest(self, latitude: Latitude) -> Latitude {
  claim @south <= result <= @north
  claim every other in @south..=@north { (result - latitude).abs() <= (other - latitude).abs() }

  latitude.clamp(@south, @north)
}

// Claims use this in place of the red line, which lies on a whole degree or at the edge of the ice.
pub fn is_allowed(latitude: Latitude, city: Latitude, top_speed: Int) -> Bool {
  poleward = if city < 0 { -latitude } else { latitude }
  top_speed >= 400
    or poleward == 800
    or (poleward > 0 and top_speed >= dusk_speed(poleward / 10 * 10))
}

// On an allowed course, the only ground that's too fast is what the city is climbing out of.
pub proof fn only_climbs_out(helm: Helm, top_speed: Int, latitude: Latitude) {
  require is_allowed(helm.course, helm.latitude, top_speed)
  require helm.latitude <= latitude <= helm.course or helm.course <= latitude <= helm.latitude
  claim if top_speed < dusk_speed(latitude) {
    top_speed < dusk_speed(helm.latitude)
      and (latitude == helm.latitude or latitude.abs() > helm.latitude.abs())
  }

  if latitude.abs() >= helm.latitude.abs() {
    planet.the_equator_is_fast_and_rich(helm.latitude, latitude)
  } else if top_speed < 400 {
    planet.the_equator_is_fast_and_rich(helm.course.abs() / 10 * 10, latitude)
  }
}

// Whether the city would collect the outpost by turning for `aim` now.
fn would_collect(helm: Helm, top_speed: Int, outpost: Outpost, aim: Latitude) -> Bool {
  claim terminates

  // A turn that never comes within reach needn't be played out.
  closest = outpost.latitude.clamp(min(helm.latitude, aim), max(helm.latitude, aim))
  if not outpost.is_reached(outpost.due, closest) { return false }
  var future = Helm { ..helm, course: aim, throttle: helm.rolling_throttle() }
  while future.distance < outpost.due and future.latitude != aim {
    decreases (future.latitude - aim).abs()

    future.advance(top_speed)
  }

  outpost.is_reached(outpost.due, future.latitude)
}

pub fn course(helm: Helm, top_speed: Int, standing: [Outpost]) -> Latitude {
  claim is_allowed(result, helm.latitude, top_speed)

  // A city that can keep up with dusk where it is can do so all the way there.
  claim if top_speed >= dusk_speed(helm.latitude) {
    every latitude in min(helm.latitude, result)..=max(helm.latitude, result) {
      top_speed >= dusk_speed(latitude)
    }
  }

  // It's the aim of the first stop that can be made, or else the nearest allowed latitude.
  claim if standing.any(it => can_make(it, helm, top_speed)) {
    any stop in standing {
      can_make(stop, helm, top_speed)
        and result == aim_for(stop.latitude, helm, top_speed)
        and every other in standing {
          not can_make(other, helm, top_speed)
            or (stop.due, -stop.latitude) <= (other.due, -other.latitude)
        }
    }
  } else {
    result == aim_for(helm.latitude, helm, top_speed)
  }

  allowed = Allowed(helm.latitude, top_speed)
  var next: Outpost? = none
  for index, it in standing {
    invariant if next is some(best) { standing.has(best) and can_make(best, helm, top_speed) }
    invariant every other in standing[..index] {
      if can_make(other, helm, top_speed) { next is some(best) and not comes_before(other, best) }
    }

    if not it.is_stop() or (next is some(best) and not comes_before(it, best)) { continue }
    if would_collect(helm, top_speed, it, allowed.nearest(it.latitude)) { next = it }
  }

  aim = allowed.nearest(next?.latitude else helm.latitude)
  prove every latitude in min(helm.latitude, aim)..=max(helm.latitude, aim) {
    top_speed >= dusk_speed(latitude) or top_speed < dusk_speed(helm.latitude)
  } by {
    only_climbs_out(Helm { ..helm, course: aim }, top_speed, latitude)
  }

  aim
}

spec fn can_make(stop: Outpost, helm: Helm, top_speed: Int) -> Bool {
  stop.is_stop() and would_collect(helm, top_speed, stop, aim_for(stop.latitude, helm, top_speed))
}

spec fn aim_for(latitude: Latitude, helm: Helm, top_speed: Int) -> Latitude {
  Allowed(helm.latitude, top_speed).nearest(latitude)
}

fn comes_before(stop: Outpost, other: Outpost) -> Bool {
  stop.due < other.due or (stop.due == other.due and stop.latitude > other.latitude)
}

// Its aim is out of reach of it, and the city won't collect it on the way out of slow ground.
pub fn is_too_slow_for(stop: Outpost, helm: Helm, top_speed: Int) -> Bool {
  aim = Allowed(helm.latitude, top_speed).nearest(stop.latitude)
  not stop.is_reached(stop.due, aim) and not would_collect(helm, top_speed, stop, aim)
}

// The pilot chooses again, if he's steering. This can't be a method of Game, which claims that his
// course is allowed: when the red lines have just moved, that's false until he has chosen.
pub fn choose_course(edit helm: Helm, trail: Trail, top_speed: Int, is_following: Bool) {
  if is_following { helm.course = course(helm, top_speed, trail.standing) }
}

// One tick of travel, which returns what was collected. The game and its forecasts all go through
// this, so that they can't disagree.
pub fn roll(
  edit helm: Helm,
  edit trail: Trail,
  top_speed: Int,
  is_following: Bool,
) -> List<Outpost> {
  helm.advance(top_speed)
  if not trail.standing.any(it => it.due <= helm.distance) { return [] }
  collected = trail.collect(helm.distance, helm.latitude)
  choose_course(edit helm, trail, top_speed, is_following)
  collected
}
