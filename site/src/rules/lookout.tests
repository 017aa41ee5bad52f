import ../helpers { Setup, game_of, trail_of }
import ./helm { Throttle }
import ./planet { Latitude }

test "the first wreck is called on course just when the city goes on to collect it" {
  var city = Game(1)
  city.steer(10 * each(40..=70))
  expected = sightings(city)[0].is_on_course
  var collected = 0
  for _ in 0..375 { collected += city.advance().size }
  expect (collected == 1) == expected
}

test "a halted city is told when night will reach it" {
  var city = Game(1)
  expect peril(city) is none
  city.set_throttle(:halt)
  expect peril(city) == Peril { zone: :night, seconds: 5 }
}

test "a wreck isn't on course if the turn toward it would take too long" {
  var city = Game(each(1..=20))

  // This one is 95 degrees ahead, and a city that keeps pace can turn by only half of that.
  wreck = sightings(city)[1].outpost
  for _ in 0..2 { city.build(:engine) }
  city.scrap(:workshop)
  city.steer(wreck.latitude)
  if wreck.latitude < 50 { expect not sightings(city)[1].is_on_course }
  if wreck.latitude >= 100 { expect sightings(city)[1].is_on_course }
}

// A new city lives to cover this much, wherever it is.
type ShortWay = Int where 1 <= it <= 30_000

test "at any throttle, just those outposts are on course that the city goes on to collect" (
  latitude: Latitude,
  course: Latitude,
  throttle: Throttle,
  due: ShortWay,
) {
  wrecks = List.filled_by(33, row => Outpost {
    kind: :wreck,
    latitude: 50 * row - 800,
    due,
    planted_at: 0,
    crop: 1,
  })

  var city = game_of(Setup { helm: Helm { latitude, course, throttle }, trail: trail_of(wrecks) })
  promised = sightings(city).filter(it => it.is_on_course)
  if throttle == :halt { city.set_throttle(:keep_pace) }
  var collected = List<Outpost>()
  while city.helm.distance < due and not city.is_over() { collected.append(city.advance()) }
  expect promised.map(it => it.outpost.latitude) == collected.map(it => it.latitude)
}
