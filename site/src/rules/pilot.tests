import json
import ../helpers { Setup, following, game_of, second_lap, standing, three_in_a_row }
import ./deck { Deck }
import ./game { Game }
import ./town { Town }

fn play(edit city: Game, seconds: Int) {
  for _ in 0..25 * seconds { _ = city.advance() }
}

test "the pilot steers from stop to stop, and passes a wreck by" {
  var city = following(three_in_a_row())
  expect city.helm.course == 700
  play(edit city, 9)
  expect city.helm.course == 580
  play(edit city, 12)
  expect (city.helm.latitude, city.town.ore, city.town.food) == (580, 156, 109)
  expect city.trail.standing.map(it => it.kind) == [:wreck]
}

test "a wreck can be made a stop, and with none left the city holds its latitude" {
  var city = following(three_in_a_row())
  city.set_stop(city.trail.standing[1], true)
  play(edit city, 21)
  expect (city.helm.latitude, city.helm.course) == (630, 630) and city.trail.standing == []
  expect (city.town.ore, city.town.food) == (183, 109)
}

test "the pilot goes as far as the red line for a stop, and no further" {
  mines = [standing(:mine, 49, 40), standing(:mine, 50, 80), standing(:mine, -60, 300)]
  var city = following(second_lap(mines))
  expect city.helm.course == 550
  play(edit city, 17)
  expect (city.helm.latitude, city.town.ore) == (550, 158)
  expect city.trail.standing.map(it => it.latitude) == [490, -600]
}

test "a stop is passed over if the turn is too sharp for the throttle, and a halt counts as pace" {
  (north, throttle, aim) = each(
    (75, helm.Throttle.keep_pace, 750),
    (75, :full_ahead, 620),
    (75, :halt, 750),
    (76, :keep_pace, 620),
    (76, :halt, 620),
  )
  var city = following(second_lap([standing(:mine, F64(north), 20), standing(:mine, 62, 90)]))
  city.set_throttle(throttle)
  expect city.helm.course == aim
}

test "of two stops that are equally far ahead, the northern wins in either hemisphere" {
  (side, aim) = each((1, 700), (-1, -570))
  mines = [standing(:mine, F64(57 * side), 60), standing(:mine, F64(70 * side), 60)]
  listed = if each(false, true) { mines.reversed() } else { mines.map(it => it) }
  expect following(second_lap(listed, latitude: 600 * side)).helm.course == aim
}

test "with nothing standing, the pilot climbs out of slow ground on the city's own side" {
  (latitude, course, line) = each((500, 400, 550), (-500, -400, -550))
  var city = game_of(second_lap([], latitude: latitude))
  city.steer(course)
  city.set_following(true)
  expect city.helm.course == line
  play(edit city, 30)
  expect (city.helm.latitude, city.helm.lead(), city.town.people) == (line, 0, 20)
}

test "the equator counts as north, and a city that's too slow everywhere makes for the ice" {
  (latitude, side) = each((0, 1), (-1, -1))
  setup = second_lap([], latitude: latitude)
  expect following(setup).helm.course == 550 * side
  slowest = Deck { engines: 1, homes: 8, workshops: 0, beacons: 1 }
  expect following(Setup { ..setup, deck: slowest }).helm.course == 800 * side
}

test "only a city with no red lines crosses the equator for a stop" {
  // These make 40.0 and 37.0 km/h, and dusk makes 40.0 at the equator.
  (workshops, aim) = each((2, -100), (3, 300))
  setup = second_lap([standing(:mine, -10, 300)], latitude: 300)
  deck = Deck { engines: 7, homes: 1, workshops }
  town = Town { people: 10, ore: 0, food: 90 }
  expect following(Setup { ..setup, deck, town }).helm.course == aim
}

test "building and scrapping move the red line, and the course with it" {
  var city = following(second_lap([standing(:mine, 54, 90)]))
  expect city.helm.course == 550
  city.build(:engine)
  expect city.helm.course == 540
  city.scrap(:engine)
  expect city.helm.course == 550
}

test "an outpost that's just been planted is a stop to steer for" {
  var city = following(second_lap([], latitude: 520))
  city.steer(700)
  play(edit city, 4)
  city.plant(:mine)
  play(edit city, 4)
  city.set_following(true)
  expect (city.helm.latitude, city.helm.course) == (700, 620)
}

test "a save in which the pilot is steering inside the red lines isn't used" {
  saved = json.encode(following(three_in_a_row()))
  expect json.try_decode<Game>(saved.replace(`"course":700`, `"course":550`)) is not none
  expect json.try_decode<Game>(saved.replace(`"course":700`, `"course":549`)) is none
}

test "forty stops that weave from side to side are all collected in one circuit" {
  mines = List.filled_by(
    40,
    index => standing(:mine, F64(64 + (index % 14 - 7).abs() * 2), 9 * (index + 1)),
  )
  var city = following(second_lap(mines, latitude: 780))
  play(edit city, 72)
  expect city.trail.standing == [] and city.helm.lead() == 0
}
