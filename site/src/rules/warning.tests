// Its top speed is 200, which is just what dusk makes at 60 degrees.
const laden = Deck { engines: 2, homes: 2, workshops: 2 }

fn warning_for(latitude: Latitude, course: Latitude) -> Shortfall? {
  if_slower_than_dusk(laden, Helm { latitude, course })
}

test "matching dusk exactly needs no warning" {
  expect warning_for(600, 600) is none and warning_for(-600, -700) is none
}

test "being too slow here is warned of, even on the way to safety" {
  expect warning_for(590, 700) == Shortfall { speed: 200, latitude: 590 }
}

test "being too slow anywhere on the course is warned of" {
  expect warning_for(700, 500) == Shortfall { speed: 200, latitude: 500 }
  expect warning_for(700, -700) == Shortfall { speed: 200, latitude: 0 }
}
