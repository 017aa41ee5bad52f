// Dusk's speed here is 200.
const at_sixty = Helm { latitude: 600, course: 600 }

fn after(helm: Helm, top_speed: Int, ticks: Int) -> Helm {
  var later = helm
  for _ in 0..ticks { later.advance(top_speed) }
  later
}

test "keeping pace uses no more speed than it needs" {
  helm = after(at_sixty, 300, 1800)
  expect helm.lead() == 0 and helm.distance == planet.circuit
}

test "a city with three quarters of the speed is caught by night after 16 seconds" {
  expect after(at_sixty, 150, 400).zone() == :twilight
  expect after(at_sixty, 150, 401).zone() == :night
}

test "full ahead gains a lead, which keeping pace holds" {
  ahead = after(Helm { ..at_sixty, throttle: :full_ahead }, 300, 100)
  expect ahead.lead() == 10_000
  expect after(Helm { ..ahead, throttle: :keep_pace }, 300, 100).lead() == 10_000
}

test "keeping pace comes back to twilight from either side" {
  expect after(Helm { ..at_sixty, distance: 30_000 }, 300, 100).zone() == :twilight
  expect after(Helm { ..at_sixty, tick: 150 }, 300, 300).lead() == 0
}

test "the city steers to its course and stays there, but can't steer while it's halted" {
  turning = Helm { ..at_sixty, course: 550 }
  expect after(turning, 300, 20).latitude == 580 and after(turning, 300, 99).latitude == 550
  halted = after(Helm { ..turning, throttle: :halt }, 300, 20)
  expect halted.latitude == 600 and halted.distance == 0
}

test "a course across the equator is fastest there" {
  expect Helm { latitude: 300, course: -500 }.fastest_latitude() == 0
  expect Helm { latitude: -300, course: -500 }.fastest_latitude() == -300
  expect Helm { latitude: 600, course: 400 }.fastest_latitude() == 400
}
