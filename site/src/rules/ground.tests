test "nearness wraps round the planet" {
  place = Place { longitude: 359_000, latitude: 0 }
  expect place.is_within(6000, Place { longitude: 725_000, latitude: 0 })
  expect not place.is_within(6000, Place { longitude: 725_001, latitude: 0 })
}

test "at 60 degrees, a radius takes in twice the longitude but the same latitude" {
  place = Place { longitude: 0, latitude: 600 }
  expect place.is_within(6000, Place { longitude: 12_000, latitude: 600 })
  expect not place.is_within(6000, Place { longitude: 12_100, latitude: 600 })
  expect not place.is_within(6000, Place { longitude: 0, latitude: 661 })
}

test "nearness is within 3% of a true circle on a local map, all round and in any circuit" {
  (radius, laps) = (each(6000, 12_000), each(-1, 0, 7))
  for latitude in -670..=670 by 67 {
    place = Place { longitude: 359_000, latitude }
    for bearing in 0..360 by 15 {
      expect place.is_within(radius, walk(place, bearing, 0.97 * F64(radius), laps))
      expect not place.is_within(radius, walk(place, bearing, 1.03 * F64(radius), laps))
    }
  }
}

fn walk(start: Place, bearing: Int, length: F64, laps: Int) -> Place {
  angle = F64(bearing).to_radians()
  west = length * angle.sin() / (F64(start.latitude) / 10.0).to_radians().cos()
  north = length * angle.cos() / 100.0
  Place {
    longitude: start.longitude + laps * 360_000 + rounded(west),
    latitude: start.latitude + rounded(north),
  }
}

fn rounded(number: F64) -> Int { number.round().to_int() else panic("it's a small number") }

test "every planet has as many lodes as springs, and none touch" (seed: u32) {
  deposits = scatter_deposits(seed)
  expect deposits.count(deposit => deposit.favors == :mine) == 24 and deposits.size == 48
  for index, deposit in deposits {
    expect not deposits[..index].any(it => it.place.is_within(2 * deposit_radius, deposit.place))
  }
}

test "every wreck can be reached in the first circuit" (seed: u32) {
  expect scatter_wrecks(seed).all(wreck => 0 < wreck.due <= circuit)
}
