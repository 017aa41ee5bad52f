test "west is to the left, and north is up" {
  camera = Camera(200.0, 100.0, -10.0, 0.0)
  expect camera.spot(30.0, 0.0).x.is_near(77.0, 0.001)
  expect camera.spot(0.0, 30.0).y.is_near(27.0, 0.001)
  expect camera.spot(100.0, 0.0).depth < 0.0
}

test "the latitude under a spot is the one that was drawn there" {
  camera = Camera(800.0, 600.0, 700.0, each(-40.0, 0.0, 60.0))
  latitude = each(-30.0, 0.0, 45.0)
  spot = camera.spot(each(680.0, 740.0), latitude)
  expect camera.latitude_under(spot.x, spot.y) is some(found) and found.is_near(latitude, 0.001)
  expect camera.latitude_under(0.0, 0.0) is none
}
