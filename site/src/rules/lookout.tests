import ../helpers { Setup, following, game_of, second_lap, standing, trail_of }
import ./deck { Deck }
import ./helm { Throttle }
import ./planet { Latitude }
import ./town { Town }

test "the first wreck is called on course just when the city goes on to collect it" {
  var city = Game(1)
  city.steer(10 * each(40..=70))
  expected = forecast(city).sightings[0].prospect == :on_course
  var collected = 0
  for _ in 0..375 { collected += city.advance().size }
  expect (collected == 1) == expected
}

test "a halted city is told when night will reach it" {
  var city = Game(1)
  expect peril(city) is none
  city.set_throttle(:halt)
  expect peril(city) == Peril { zone: :night, seconds: 5 }
}

test "a wreck isn't on course if the turn toward it would take too long" {
  var city = Game(each(1..=20))

  // This one is 95 degrees ahead, and a city that keeps pace can turn by only half of that.
  wreck = forecast(city).sightings[1].outpost
  for _ in 0..2 { city.build(:engine) }
  city.scrap(:workshop)
  city.steer(wreck.latitude)
  if wreck.latitude < 50 { expect forecast(city).sightings[1].prospect == :off_course }
  if wreck.latitude >= 100 { expect forecast(city).sightings[1].prospect == :on_course }
}

// A new city lives to cover this much, wherever it is.
type ShortWay = Int where 1 <= it <= 30_000

test "at any throttle, just those outposts are on course that the city goes on to collect" (
  latitude: Latitude,
  course: Latitude,
  throttle: Throttle,
  due: ShortWay,
) {
  wrecks = List.filled_by(33, row => Outpost {
    kind: :wreck,
    latitude: 50 * row - 800,
    due,
    planted_at: 0,
    crop: 1,
  })

  var city = game_of(Setup { helm: Helm { latitude, course, throttle }, trail: trail_of(wrecks) })
  promised = forecast(city).sightings.filter(it => it.prospect == :on_course)
  if throttle == :halt { city.set_throttle(:keep_pace) }
  var collected = List<Outpost>()
  while city.helm.distance < due and not city.is_over() { collected.append(city.advance()) }
  expect promised.map(it => it.outpost.latitude) == collected.map(it => it.latitude)
}

fn prospects(city: Game) -> List<Prospect> { forecast(city).sightings.map(it => it.prospect) }

test "a stop beyond the red line is too slow there, but only off course with the switch off" {
  mines = [standing(:mine, 49, 40), standing(:mine, 50, 80), standing(:mine, -60, 300)]
  var city = following(second_lap(mines))
  expect prospects(city) == [:too_slow, :on_course, :too_slow]
  city.set_following(false)
  expect prospects(city) == [:off_course, :on_course, :off_course]
}

test "a stop that there's no room to turn for is too sharp a turn" {
  var city = following(second_lap([standing(:mine, 75, 20), standing(:mine, 62, 90)]))
  expect prospects(city) == [:on_course, :on_course]
  city.set_throttle(:full_ahead)
  expect prospects(city) == [:too_sharp, :on_course]
  further = following(second_lap([standing(:mine, 76, 20), standing(:mine, 62, 90)]))
  expect prospects(further) == [:too_sharp, :on_course]
  abreast = following(second_lap([standing(:mine, 57, 60), standing(:mine, 70, 60)]))
  expect prospects(abreast) == [:too_sharp, :on_course]
}

test "a stop beyond the red line is on course if the city collects it while climbing out" {
  mines = [standing(:mine, 44, 2), standing(:mine, 44, 30)]
  expect prospects(following(second_lap(mines, latitude: 450))) == [:on_course, :too_slow]
}

test "the countdown to day allows for a turn that the pilot has yet to make" {
  var city = following(second_lap([standing(:mine, 60, 2), standing(:mine, 80, 200)]))
  city.set_throttle(:full_ahead)
  var by_hand = copy city
  by_hand.set_following(false)
  expect peril(by_hand) is none and peril(city) == Peril { zone: :day, seconds: 7 }
  for _ in 0..150 { _ = city.advance() }
  expect city.helm.zone() == :twilight
  for _ in 0..25 { _ = city.advance() }
  expect city.helm.zone() == :day
}

type Tropical = Int where -250 <= it <= 250
type Lead = Int where -20 <= it <= 20
type Engines = Int where 1 <= it <= 22
type Few = Int where 0 <= it <= 6
type TicksToWin = Int where 0 <= it <= 400

// These cities are about to win or to starve, and some have already.
test "there's a countdown just when the city goes on to leave twilight, and it's on time" (
  latitude: Tropical,
  course: Tropical,
  throttle: Throttle,
  degrees_ahead: Lead,
  engines: Engines,
  people: Few,
  is_fed: Bool,
  ticks_to_win: TicksToWin,
) {
  set_time_limit(120s)
  var city = game_of(Setup {
    helm: Helm { tick: 1800, distance: 360_000 + 1000 * degrees_ahead, latitude, course, throttle },
    deck: Deck { engines, homes: 1, workshops: 0, beacons: 1 },
    town: Town { people, ore: 0, food: if is_fed { 90 } else { 0 } },
    charge: 1800 - ticks_to_win,
  })

  foretold = peril(city)
  var seconds = 0
  while seconds < 15 and city.helm.zone() == :twilight {
    seconds += 1
    for _ in 0..25 {
      if city.helm.zone() == :twilight { _ = city.advance() }
    }
  }

  zone = city.helm.zone()
  expect foretold == (if zone == :twilight { none } else { Peril { zone, seconds } })
}

test "nothing is foreseen of a game that's over, but its tracks go on" {
  (people, charge) = each((0, 0), (20, 1800))
  city = game_of(Setup {
    helm: Helm { tick: each(0, 150), latitude: 200, course: 200 },
    deck: Deck { engines: 15, homes: 2, workshops: 0, beacons: 1 },
    town: Town { people, ore: 0, food: 0 },
    charge,
  })

  expect peril(city) is none and seconds_of_food(city) is none and not will_reach_twilight(city)
  expect path_ahead(city).size == 375 and forecast(city).track.last()?.distance == 360_000
}
