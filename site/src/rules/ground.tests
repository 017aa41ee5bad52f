test "nearness wraps round the planet" {
  place = Place { longitude: 359_000, latitude: 0 }
  expect place.is_within(6000, Place { longitude: 725_000, latitude: 0 })
  expect not place.is_within(6000, Place { longitude: 725_001, latitude: 0 })
}

test "at 60 degrees, a radius takes in twice the longitude but the same latitude" {
  place = Place { longitude: 0, latitude: 600 }
  expect place.is_within(6000, Place { longitude: 12_000, latitude: 600 })
  expect not place.is_within(6000, Place { longitude: 12_100, latitude: 600 })
  expect not place.is_within(6000, Place { longitude: 0, latitude: 661 })
}

test "every planet has as many lodes as springs, and none touch" (seed: u32) {
  deposits = scatter_deposits(seed)
  expect deposits.count(deposit => deposit.favors == :mine) == 24 and deposits.size == 48
  for index, deposit in deposits {
    expect not deposits[..index].any(it => it.place.is_within(2 * deposit_radius, deposit.place))
  }
}

test "every wreck can be reached in the first circuit" (seed: u32) {
  expect scatter_wrecks(seed).all(wreck => 0 < wreck.due <= circuit)
}
