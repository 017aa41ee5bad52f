expect dusk_speed(0) == 400 and dusk_speed(600) == 200 and dusk_speed(-600) == 200
expect richness(0) == 100 and richness(600) == 25 and richness(-800) == 3

test "dusk's speed is within 0.2 km/h of the true cosine's" {
  for latitude in -max_latitude..=max_latitude {
    exact = 400.0 * (F64(latitude) / 10.0).to_radians().cos()
    expect (F64(dusk_speed(latitude)) - exact).abs() < 2.0
  }
}

test "the ground's richness is within 2 points of the cosine's square" {
  for latitude in -max_latitude..=max_latitude {
    exact = 100.0 * (F64(latitude) / 10.0).to_radians().cos().powi(2)
    expect (F64(richness(latitude)) - exact).abs() < 2.0
  }
}

test "the edges of twilight belong to it" {
  expect zone_at(20_000) == :twilight and zone_at(20_001) == :day
  expect zone_at(-20_000) == :twilight and zone_at(-20_001) == :night
}

test "a faster city is safe nearer the equator" {
  expect lowest_safe_latitude(400) == 0
  expect lowest_safe_latitude(200) == 600
  expect lowest_safe_latitude(199) == 610
  expect lowest_safe_latitude(69) is none
}
