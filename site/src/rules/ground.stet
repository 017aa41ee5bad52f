// Places on the planet, and the lodes, springs and wrecks that are scattered over a new one.
import json { Json }
import random
import ./outposts { Kind, Outpost }
import ./planet { Latitude, circuit, degree }

pub const deposit_radius = 6 * degree
const deposit_count = 48
const wreck_count = 9

pub data Place is Json { longitude: Int, latitude: Latitude }

// How far west of this place the other is, by the shorter way round.
pub fn Place.longitude_to(self, other: Place) -> Int {
  (other.longitude - @longitude + circuit / 2).floor_mod(circuit) - circuit / 2
}

// `radius` is measured along the ground, so it takes in more longitude near the poles.
pub fn Place.is_within(self, radius: Int, other: Place) -> Bool {
  west = @longitude_to(other) * planet.dusk_speed(@latitude) / planet.equator_speed
  north = (other.latitude - @latitude) * degree / 10
  west * west + north * north <= radius * radius
}

// A lode favors mines, and a spring favors seed beds.
pub data Deposit is Json { favors: Kind, place: Place }

// Deposits take turns among six belts of latitude, and alternate along each, so that no planet is
// short of either kind anywhere.
pub fn scatter_deposits(seed: Int) -> List<Deposit> {
  belts = [530, -340, 150, -530, 340, -150]
  var rng = random.new(seed), deposits = List<Deposit>()
  for index in 0..deposit_count {
    (round, belt) = (index / belts.size, index % belts.size)
    longitude = 35 * degree + index * circuit / deposit_count + rng.between(-7 * degree, 7 * degree)
    wanted = Place { longitude, latitude: belts[belt] + rng.between(-90, 90) }
    place = clear_place_from(wanted, deposits) else continue
    favors: Kind = if (round + belt / 2) % 2 == 0 { :mine } else { :seed_bed }
    deposits.push(Deposit { favors, place })
  }

  deposits
}

// The first place, going west, where a new deposit would touch none of the others.
fn clear_place_from(start: Place, deposits: [Deposit]) -> Place? {
  for shift in 0..circuit by 3 * degree {
    place = Place { ..start, longitude: start.longitude + shift }
    if not deposits.any(it => it.place.is_within(2 * deposit_radius, place)) { return place }
  }

  none
}

// These are the cities that dusk left behind. The first lies near the player's opening track.
pub fn scatter_wrecks(seed: Int) -> List<Outpost> {
  var rng = random.stream(seed, 1)
  List.filled_by(wreck_count, index => {
    latitude = if index == 0 { 560 } else { rng.between(-350, 480) }
    due = 60 * degree + index * 35 * degree
    Outpost { kind: :wreck, latitude, due, planted_at: 0, crop: 10 + planet.richness(latitude) }
  })
}

pub fn place_of(outpost: Outpost) -> Place {
  Place { longitude: outpost.due, latitude: outpost.latitude }
}
