import ../helpers { trail_of }

const mine = Outpost { kind: :mine, latitude: 400, due: 361_000, planted_at: 100, crop: 60 }

test "a store fills steadily, and then stays full" {
  expect mine.stored(100) == 0 and mine.stored(850) == 30
  expect mine.stored(1600) == 60 and mine.stored(99_000) == 60
  expect Outpost { ..mine, kind: :wreck }.stored(0) == 60
}

test "an outpost is collected when the city reaches it, and never again" {
  var trail = trail_of([mine])
  expect trail.collect(360_999, 400) == []
  expect trail.collect(361_000, 450) == [mine]
  expect trail.collect(361_000, 450) == [] and trail.collect(721_000, 400) == []
}

test "one that's missed waits a whole circuit, even if the city swerves toward it" {
  var trail = trail_of([mine])
  expect trail.collect(361_100, 349) == []
  expect trail.collect(361_100, 400) == [] and trail.collect(720_999, 400) == []
  expect trail.collect(721_000, 400) == [Outpost { ..mine, due: 721_000 }]
}

test "two at one longitude are both collected, but not their twin across the equator" {
  bed = Outpost { ..mine, kind: :seed_bed, latitude: 420 }
  var trail = trail_of([mine, Outpost { ..mine, latitude: -400 }, bed])
  expect trail.collect(361_150, 400) == [mine, bed]
  expect trail.standing.map(outpost => outpost.latitude) == [-400]
}

test "the reach is five degrees to each side, in both hemispheres and across the equator" {
  (latitude, side) = (each(-750, -400, -20, 0, 20, 750), each(-1, 1))
  near = Outpost { ..mine, latitude: latitude + 50 * side }
  expect near.is_reached(near.due, latitude) and not near.is_reached(near.due, latitude - side)
}

test "a miss changes nothing about an outpost but when it's due" {
  outpost = Outpost { ..mine, kind: each(Kind.mine, :seed_bed, :wreck), latitude: each(-400, 400) }
  var trail = trail_of([outpost])
  expect trail.collect(361_150, 0) == [] and trail.collect(721_000, 0) == []
  expect trail.standing == [Outpost { ..outpost, due: 1_081_000 }]
}
